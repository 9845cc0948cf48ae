// The part that's under review, and all that follows from it.
import json { Json }
import storage
import ./rules/review { Decision, Review }
import ./rules/signs { Verdict, needs_sign }
import ./samples
import ./staff/layout { Score }
import ./text/parse { parse }

// All that has to be saved. There's a decision for each note of the source, in order.
pub data Work { source: Text, decisions: List<Decision> = [] }
Work is Json

live saved = storage.slot("work", Work { source: samples.laendler })

pub live source = @saved.value.source
pub live parsed = parse(@source)
pub live part = @parsed.part
pub live review = Review.restore(@part.notes, @saved.value.decisions)
pub live queue = @review.queue()
pub live score = Score { part: @part, printed: @review.printed(), spots: Set.of(@queue) }
pub live open_count = @queue.count(at => @review.decisions[at] is not :settled(_))

var picked: Size? = none

// The note that's shown. Until one is picked, it's the first that's waiting for a verdict.
pub live current: Size? = if @picked is some(at) and at < @part.notes.size {
  at
} else if @review.next_open(-1) is some(at) {
  at
} else {
  @queue.first()
}

pub live can_decide = @current is some(at) and not needs_sign(@part.notes, at)

pub fn pick(at: Size) { @picked = at }

pub fn go_to_next_open() {
  if @review.next_open(@current else 0) is some(at) { pick(at) }
}

pub fn decide(verdict: Verdict) {
  at = @current else return
  if not @can_decide { return }
  record([at], :settled(verdict))
  go_to_next_open()
}

pub fn clear_verdict() {
  if @current is some(at) { record([at], :open) }
}

fn record(notes: [Size], decision: Decision) {
  @picked = @current
  var changed = copy @review
  for at in notes { changed.decide(at, decision) }
  @saved.set(Work { source: @source, decisions: changed.decisions })
}
