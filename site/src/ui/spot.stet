// The card on which one note gets its verdict.
import icons { Icon }
import ../changes
import ../commands { verdict_key }
import ../cursor
import ../desk
import ../rules/approach
import ../rules/melody
import ../rules/pitch { Accidental }
import ../rules/review { Decision }
import ../rules/risks { Risk }
import ../rules/signs { Verdict }
import ../sound
import ../staff/system { Head }
import ../text/wording
import ./notes_screen { edit_note }
import ./parallel_passages { ParallelPassages }
import ./staff { NoteHead, Staff, Tint }

pub table verdict_label(verdict: Verdict) -> Str {
  :add     => "Add reminder"
  :bracket => "Bracket it"
  :omit    => "Leave it out"
}

pub table tint_of(decision: Decision) -> Tint {
  :open        => :open
  :reopened(_) => :reopened
  :settled(_)  => :settled
}

pub view SpotCard(at: Size) {
  if at >= desk.part.notes.size { return }
  <section class="paper spot" id="spot" aria-label="The spot under review">
    <Heading at={at}/>
    <Reasons at={at}/>
    <Excerpt at={at} line_width={660.0} class="excerpt"/>
    <Verdicts sign={desk.part.notes[at].pitch.accidental}/>
    <ParallelPassages at={at}/>
  </section>
}

view Heading(at: Size) {
  <header>
    <h2 aria-live="polite">
      "{wording.place(desk.parsed, at)}: " <i>{wording.note_name(desk.parsed, at)}</i>
    </h2>
    if desk.review.decisions[at] != :open {
      <button class="ghost small" on.click={changes.clear_verdict()}>
        <Icon name={icons.eraser}/>"Clear verdict"
      </button>
    }
    <button
      class="ghost small"
      on.click={sound.play(melody.around(desk.part, desk.music, at, false))}
    >
      <Icon name={icons.play}/>"Listen"
    </button>
    if not desk.review.risks(at).is_empty() {
      <button
        class="ghost small"
        on.click={sound.play(melody.around(desk.part, desk.music, at, true))}
      >
        <Icon name={icons.ear}/>"Hear it misread"
      </button>
    }
    <button class="ghost small" on.click={edit_note(at)}>
      <Icon name={icons.pencil}/>"Edit note"
    </button>
  </header>
}

view Reasons(at: Size) {
  topics = wording.topics(desk.parsed, at)

  <ul class="reasons">
    if desk.review.decisions[at] is :reopened(verdict) {
      <li>
        <b>"Reopened. "</b>
        "The reminder was {wording.outcome(verdict)}, but an edit changed what that rested on."
      </li>
    }
    for index, reason in wording.reasons(desk.parsed, at) key index {
      <li><b>"{topics[index]}. "</b>{reason}</li>
    }
  </ul>
}

view Verdicts(sign: Accidental) {
  <div class="verdicts" role="group" aria-label="Verdict">
    for verdict in Verdict.all {
      <button
        aria-pressed={cursor.verdict == verdict}
        disabled={not cursor.can_decide}
        // The second half of a double click would land on the next spot.
        on.click={if event.click_count < 2 { changes.decide(verdict) }}
      >
        <Specimen sign={sign} verdict={verdict}/>
        {verdict_label(verdict)}
        <kbd class="wide-only" aria-hidden="true">{verdict_key(verdict).upper_ascii()}</kbd>
      </button>
    }
  </div>
}

// The bars that lead to a note, with rings on the note and on whatever makes it risky.
pub view Excerpt(at: Size, line_width: F64, ...div) {
  if at >= desk.part.notes.size { return }

  approaches = approach.all_to(desk.part, desk.music, at)

  <div ...>
    for pass, one in approaches key pass {
      if approaches.size > 1 {
        <small class="muted">
          if pass == 0 { "The first time" } else { "The second time" }
        </small>
      }
      <Staff
        score={desk.score}
        label="The music at {wording.place(desk.parsed, at).lower_ascii()}"
        bars={one.bars}
        landings={one.landings}
        line_width={line_width}
        tints={tints_around(at, one.risks)}
        current={at}
      />
    }
  </div>
}

fn tints_around(at: Size, risks: [Risk]) -> Map<Size, Tint> {
  causes = risks.filter_map(risk => risk.source)
  var tints = Map.of(causes, cause => (cause, Tint.cause))
  if desk.queue.has(at) { tints[at] = tint_of(desk.review.decisions[at]) }
  tints
}

// How the note would look with this verdict.
view Specimen(sign: Accidental, verdict: Verdict) {
  shown: Accidental? = if verdict == :omit { none } else { sign }
  head = Head {
    note: 0,
    x: 0.0,
    y: 0.0,
    value: :quarter,
    sign: shown,
    is_bracketed: verdict == :bracket,
  }

  <svg class="specimen" viewBox="{head.left() - 1.0} -18 {9.0 - head.left()} 36" aria-hidden="true">
    <NoteHead head={head}/>
  </svg>
}

pub view Status(at: Size) {
  decision = desk.review.decisions.get(at) else return

  <Tag decision={decision}/>
}

pub view Tag(decision: Decision) {
  <span class="tag end tint-{tint_of(decision).name}">{wording.status(decision)}</span>
}
