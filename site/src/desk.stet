// The part that's under review, and all that follows from it.
import json { Json }
import storage
import ./rules/review { Decision, Review }
import ./samples
import ./staff/layout { Score }
import ./text/parse { parse }

// All that has to be saved. There's a decision for each note of the source, in order.
pub data Work { source: Text, decisions: List<Decision> = [] }
Work is Json

live saved = storage.slot("work", Work { source: samples.laendler })

pub live source = @saved.value.source
pub live parsed = parse(@source)
pub live part = @parsed.part
pub live review = Review.restore(@part.notes, @saved.value.decisions)
pub live queue = @review.queue()
pub live score = Score { part: @part, printed: @review.printed(), spots: Set.of(@queue) }
