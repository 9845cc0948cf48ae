// The screen on which a part is typed.
import extra/code_view
import widgets/dialog
import ../changes
import ../desk
import ../draft
import ../screens
import ../text/wording
import ./preview { Preview, put_caret_after }
import ./typing_guide { TypingGuide }

const most_problems_shown = 6

pub view NotesScreen() {
  <div class="notes">
    <section class="paper stack">
      <header class="caption"><h2>"Type the part"</h2></header>
      <SourceField/>
      <Problems/>
      if draft.can_apply and desk.open_count < desk.queue.size { <Impact/> }
      <div class="row">
        <button class="primary" disabled={draft.parsed.has_errors()} on.click={apply()}>
          if draft.is_changed { "Apply and review" } else { "Go to the review" }
        </button>
        if draft.is_changed {
          <button class="ghost" on.click={await discard()}>"Discard changes"</button>
        }
      </div>
    </section>
    <div class="stack"><Preview/><TypingGuide naming={draft.parsed.naming}/></div>
  </div>
}

view SourceField() {
  var typed = draft.text
  live marks = draft.parsed.problems.map(problem => {
    code_view.Mark { line: problem.span.line, start: problem.span.start, end: problem.span.end }
  })

  task save_typing {
    restart on @typed

    if @typed != draft.text { draft.set(@typed) }
  }

  // The draft also changes when it's discarded, or edited in another tab.
  task follow_draft {
    restart on draft.text

    @typed = draft.text
  }

  <code_view.CodeField
    id="source"
    aria-label="The part's notes"
    value={edit @typed}
    marks={@marks}
  />
}

fn apply() {
  changes.apply_draft()
  screens.show(:review)
}

fn discard() {
  detail = "The text goes back to the part that's under review."
  if await dialog.confirm(
    "Discard your changes?",
    detail: detail,
    accept: "Discard",
    is_destructive: true,
  ) {
    draft.discard()
  }
}

// Opens the editor with the caret after a note, unless a draft may have moved it.
pub fn edit_note(at: Size) {
  screens.show(:notes)
  if draft.is_changed { Window.focus("source") } else { put_caret_after(at) }
}

view Problems() {
  problems = draft.parsed.problems

  if problems.is_empty() { return }
  <ul class="problems">
    for index, problem in problems[..min(problems.size, most_problems_shown)] key index {
      <li class={if problem.is_error { "danger" } else { "warning" }}>
        "Line {problem.span.line}: {problem.message}"
      </li>
    }
    if problems.size > most_problems_shown {
      <li class="muted">"And {problems.size - most_problems_shown} more."</li>
    }
  </ul>
}

view Impact() {
  impact = draft.impact

  <p class="impact" role="status">
    "This edit keeps {impact.kept.with_noun("verdict", "verdicts")} and reopens "
    if impact.reopened.is_empty() {
      "none."
    } else {
      "{impact.reopened.size}, in {wording.bar_list(draft.parsed, impact.reopened)}."
    }
    if impact.dropped > 0 {
      " It drops {impact.dropped}, where the note is gone, replaced or now needs its sign."
    }
  </p>
}
