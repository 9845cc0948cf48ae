// The staff beside the editor, which follows the caret.
import browser
import ../draft
import ../staff/layout { Score }
import ./staff { Staff, Tint }

pub view Preview() {
  var before_caret = ""
  live at_caret = draft.parsed.note_ending(@before_caret)
  live score = Score { part: draft.parsed.part, printed: draft.review.printed() }
  live tints = Map.of(draft.impact.reopened, at => (at, Tint.reopened))

  fn follow_caret() {
    document.on_selectionchange(_ => @before_caret = text_before_caret())
  }

  task reveal_note {
    restart on @at_caret

    await next_draw()
    scroll_to_cursor()
  }

  <section class="paper preview" id="preview" on.mount={follow_caret()}>
    <header class="caption"><h2>{draft.parsed.part.title}</h2></header>
    if draft.parsed.part.bars.is_empty() {
      <p class="muted">"The staff appears here as you type."</p>
    } else {
      <Staff
        class="pickable"
        score={@score}
        label="The part as it's typed"
        line_width={760.0}
        tints={@tints}
        current={@at_caret}
        on.pick={put_caret_after(value)}
      />
    }
  </section>
}

// `at` is one of the draft's notes.
pub fn put_caret_after(at: Size) {
  (span, lines) = (draft.parsed.spans[at], draft.text.lines())
  lines_above = lines[..span.line - 1].map(line => "{line}\n").join("")
  Window.focus("source")
  Window.place_caret("source", lines_above + lines[span.line - 1][..span.end])
}

fn text_before_caret() -> Text {
  field = document.element("textarea#source")
  String.slice(field.value, 0, field.selection_start)
}

// Only the preview scrolls. Scrolling the page would take the field away from someone who's typing.
fn scroll_to_cursor() {
  pane = document.element("section#preview")
  cursor = pane.query_selector(".cursor") else return
  (frame, ring) = (pane.get_bounding_client_rect(), cursor.get_bounding_client_rect())
  if ring.top < frame.top + 30.0 or ring.bottom > frame.bottom - 30.0 {
    pane.scroll_top = pane.scroll_top + ring.top - frame.top - frame.height / 2.0
  }
}
