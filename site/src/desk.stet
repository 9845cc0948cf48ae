// The part that's under review, and all that follows from it.
import json { Json }
import storage
import extra/undo
import ./draft
import ./other_tabs
import ./rules/inconsistencies
import ./rules/parallels
import ./rules/review { Decision, Review }
import ./rules/signs { Verdict, needs_sign }
import ./samples
import ./staff/layout { Score }
import ./text/parse { parse }

// All that has to be saved. There's a decision for each note of the source, in order.
pub data Work { source: Text, decisions: List<Decision> = [] }
Work is Json

// Undo also goes back to the note that was shown. It goes back to the editor's text only if it
// comes to another part.
data Snapshot { work: Work, current: Size?, text: Text, part_number: Int }

// This goes up whenever the part is replaced, even by one with the same notes.
var part_number = 0

var history = undo.History<Snapshot>.new(max_steps: 200)
pub live can_undo = @history.can_undo()
pub live can_redo = @history.can_redo()

live saved =
  storage.slot("work", Work { source: samples.laendler }, on.outside_change: @history.clear())

pub live is_saved = not @saved.has_failed
pub live source = @saved.value.source
pub live parsed = parse(@source)
pub live part = @parsed.part
pub live music = @parsed.music
pub live review = Review.restore(@music, @saved.value.decisions)
pub live queue = @review.queue()
pub live score = Score { part: @part, printed: @review.printed(), spots: Set.of(@queue) }
pub live open_count = @queue.count(at => @review.decisions[at] is not :settled(_))

live parallel_sets = parallels.sets(@part, @music)
pub live inconsistencies = inconsistencies.find(@parallel_sets, @review)

var picked: Size? = none

// The note that's shown. Until one is picked, it's the first that's waiting for a verdict.
pub live current: Size? = if @picked is some(at) and at < @part.notes.size {
  at
} else if @review.next_open(-1) is some(at) {
  at
} else {
  @queue.first()
}

pub live can_decide = @current is some(at) and not needs_sign(@part.notes, at)

pub live current_verdict: Verdict? = if @current is some(at) {
  @review.decisions[at].verdict()
} else {
  none
}

pub live parallels: List<Size> = if @current is some(at) {
  parallels.parallels_of(@parallel_sets, at)
} else {
  []
}

var has_answered_offers = false

// The parallels that the current verdict could be extended to.
pub live offers = @parallels.filter(
  at => not @has_answered_offers
    and @current_verdict is some(verdict)
    and @review.decisions[at] != :settled(verdict)
)

// Only open offers start out ticked, so that no verdict is overwritten by accident.
var own_ticks = Map<Size, Bool>()
pub live ticked = @offers.filter(at => @own_ticks.get(at) else (@review.decisions[at] == :open))

pub fn tick(at: Size, is_ticked: Bool) { @own_ticks[at] = is_ticked }

pub fn pick(at: Size?) {
  @picked = at
  @own_ticks = Map()
  @has_answered_offers = false
}

pub fn go_to_next_open() {
  if @review.next_open(@current else 0) is some(at) { pick(at) }
}

pub fn step_spot(direction: Int) {
  here = @current else return
  next = if direction > 0 {
    @queue.first_where(at => at > here)
  } else {
    @queue.last_where(at => at < here)
  }

  if next is some(at) { pick(at) }
}

pub fn step_note(direction: Int) {
  next = @current.map(at => at + direction) else 0
  if 0 <= next < @part.notes.size { pick(next) }
}

pub fn decide(verdict: Verdict) {
  at = @current else return
  if not @can_decide or not record([at], :settled(verdict)) { return }
  if @offers.is_empty() { go_to_next_open() }
}

pub fn extend() {
  verdict = @current_verdict else return
  if @ticked.is_empty() or not record(@ticked, :settled(verdict)) { return }
  decline_offers()
}

pub fn decline_offers() {
  @has_answered_offers = true
  go_to_next_open()
}

pub fn clear_verdict() {
  if @current is some(at) { record([at], :open) }
}

pub fn record(notes: [Size], decision: Decision) -> ignorable Bool {
  var changed = copy @review
  for at in notes { changed.decide(at, decision) }
  replace_work(Work { source: @source, decisions: changed.decisions }, @current)
}

// Every change to this part goes through here. `at` is the note to show afterward. Returns false,
// and changes nothing, if this tab was out of date.
pub fn replace_work(work: Work, at: Size?) -> Bool {
  if not is_up_to_date() { return false }
  if work != @saved.value { @history.record(take_snapshot()) }
  show(Snapshot { ..take_snapshot(), work, current: at })
  true
}

// Likewise, but it starts on another part, with `text` in the editor.
pub fn replace_part(work: Work, text: Str) -> Bool {
  if not draft.is_up_to_date() or not is_up_to_date() { return false }
  var number = @part_number
  if work != @saved.value or text != draft.text {
    @history.record(take_snapshot())
    number += 1
  }

  show(Snapshot { work, current: none, text, part_number: number })
  true
}

fn is_up_to_date() -> Bool {
  other_tabs.is_up_to_date(() => @saved.value, () => @saved.read_again())
}

fn take_snapshot() -> Snapshot {
  Snapshot { work: @saved.value, current: @current, text: draft.text, part_number: @part_number }
}

fn show(snapshot: Snapshot) {
  pick(snapshot.current)
  @saved.set(snapshot.work)
  if snapshot.part_number != @part_number { draft.set(snapshot.text) }
  @part_number = snapshot.part_number
}

// Another part's text mustn't be saved over a draft that this tab has missed.
fn can_show(snapshot: Snapshot) -> Bool {
  snapshot.part_number == @part_number or draft.is_up_to_date()
}

pub fn undo_step() {
  var snapshot = take_snapshot()
  if not is_up_to_date() or not @history.undo(edit snapshot) { return }
  if can_show(snapshot) { show(snapshot) } else { @history.redo(edit snapshot) }
}

pub fn redo_step() {
  var snapshot = take_snapshot()
  if not is_up_to_date() or not @history.redo(edit snapshot) { return }
  if can_show(snapshot) { show(snapshot) } else { @history.undo(edit snapshot) }
}
