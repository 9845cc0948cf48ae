// The text in the editor. It reaches the review only when it's applied, so that a half-typed note
// never reopens a decision.
import json { Json }
import storage
import ./desk
import ./other_tabs
import ./rules/edits { Edit }
import ./rules/origins
import ./text/parse { parse }

// The text is none while it's the same as the part that's saved.
data Draft { text: Text? = none }
Draft is Json

live saved = storage.slot("draft", Draft {})

pub live text = @saved.value.text else desk.source
pub live is_changed = @text != desk.source
pub live parsed = parse(@text)
pub live can_apply = @is_changed and not @parsed.has_errors()

live change = Edit {
  before: desk.music,
  after: @parsed.music,
  origins: origins.find(desk.part, @parsed.part),
}

// The review as it would be with the draft applied.
pub live review = @change.apply(desk.review.decisions)
pub live impact = @change.impact(desk.review.decisions)

pub fn is_up_to_date() -> Bool {
  other_tabs.is_up_to_date(() => @text, () => @saved.read_again())
}

pub fn set(typed: Str) {
  if not is_up_to_date() { return }

  // If the part couldn't be saved, the draft may be the only copy that will outlast a reload.
  @saved.set(if typed == desk.source and desk.is_saved { Draft {} } else { Draft { text: typed } })
}

pub fn discard() { set(desk.source) }
