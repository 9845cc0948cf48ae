// Every change to the work goes through here. Each can be undone, and none is made in a tab that
// has missed another's save.
import ./cursor
import ./desk
import ./draft
import ./history { Direction, Snapshot }
import ./rules/review { Decision }
import ./rules/signs { Verdict }
import ./work { Work }

pub fn decide(verdict: Verdict) {
  at = cursor.current else return
  if not cursor.can_decide or not record([at], :settled(verdict)) { return }
  if cursor.offered.is_empty() { cursor.go_to_next_open() }
}

pub fn extend() {
  verdict = cursor.verdict else return
  if cursor.ticked.is_empty() or not record(cursor.ticked, :settled(verdict)) { return }
  cursor.move_on()
}

pub fn clear_verdict() {
  if cursor.current is some(at) { record([at], :open) }
}

pub fn record(notes: [Size], decision: Decision) -> ignorable Bool {
  var changed = copy desk.review
  for at in notes { changed.decide(at, decision) }
  replace_work(Work { source: desk.source, decisions: changed.decisions }, cursor.current)
}

pub fn apply_draft() {
  if not draft.can_apply or not draft.is_up_to_date() { return }
  first_reopened = draft.impact.reopened.first()
  work = Work { source: draft.text, decisions: draft.review.decisions }
  if replace_work(work, first_reopened) { draft.discard() }
}

// Changes this part, and shows the note at `at`. Returns false, and changes nothing, if this tab
// was out of date.
fn replace_work(work: Work, at: Size?) -> Bool {
  if not desk.is_up_to_date() { return false }
  if work != desk.work { history.record(take_snapshot()) }
  show(work, at)
  true
}

// Likewise, but it starts on another part, with `text` in the editor.
pub fn replace_part(work: Work, text: Str) -> Bool {
  if not draft.is_up_to_date() or not desk.is_up_to_date() { return false }
  is_other_part = work != desk.work or text != draft.text
  if is_other_part { history.record(take_snapshot(), replaces_part: true) }
  show(work, none)
  if is_other_part { draft.set(text) }
  true
}

pub fn undo() { retrace(:back) }

pub fn redo() { retrace(:forward) }

// A step takes the editor's text along just if it leads to another part.
fn retrace(direction: Direction) {
  if not desk.is_up_to_date() or not history.can_go(direction) { return }
  is_other_part = history.leads_to_other_part(direction)
  if is_other_part and not draft.is_up_to_date() { return }
  there = history.go(direction, take_snapshot())
  show(there.work, there.current)
  if is_other_part { draft.set(there.text) }
}

fn take_snapshot() -> Snapshot {
  Snapshot { work: desk.work, current: cursor.current, text: draft.text }
}

fn show(work: Work, at: Size?) {
  cursor.pick(at)
  desk.save(work)
}
