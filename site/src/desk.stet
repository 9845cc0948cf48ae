// The work that's saved, and all that follows from it.
import storage
import ./history
import ./other_tabs
import ./rules/inconsistencies
import ./rules/parallels
import ./rules/review { Review }
import ./samples
import ./staff/layout { Score }
import ./text/parse { parse }
import ./work { Work }

live saved =
  storage.slot("work", Work { source: samples.laendler }, on.outside_change: history.clear())

pub live is_saved = not @saved.has_failed
pub live work = @saved.value
pub live source = @work.source
pub live parsed = parse(@source)
pub live part = @parsed.part
pub live music = @parsed.music
pub live review = Review.restore(@music, @work.decisions)
pub live queue = @review.queue()
pub live score = Score { part: @part, printed: @review.printed(), spots: Set.of(@queue) }
pub live open_count = @queue.count(at => @review.decisions[at] is not :settled(_))

pub live parallel_sets = parallels.sets(@part, @music)
pub live inconsistencies = inconsistencies.find(@parallel_sets, @review)

pub fn is_up_to_date() -> Bool {
  other_tabs.is_up_to_date(() => @work, () => @saved.read_again())
}

// Only changes.stet calls this, so that no save escapes Undo or the check for other tabs.
pub fn save(changed: Work) { @saved.set(changed) }
