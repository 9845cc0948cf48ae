// The part that's under review, and all that follows from it.
import storage
import ./history
import ./other_tabs
import ./rules/inconsistencies
import ./rules/parallels
import ./rules/review { Review }
import ./rules/signs { Verdict, needs_sign }
import ./samples
import ./staff/layout { Score }
import ./text/parse { parse }
import ./work { Work }

live saved =
  storage.slot("work", Work { source: samples.laendler }, on.outside_change: history.clear())

pub live is_saved = not @saved.has_failed
pub live work = @saved.value
pub live source = @work.source
pub live parsed = parse(@source)
pub live part = @parsed.part
pub live music = @parsed.music
pub live review = Review.restore(@music, @work.decisions)
pub live queue = @review.queue()
pub live score = Score { part: @part, printed: @review.printed(), spots: Set.of(@queue) }
pub live open_count = @queue.count(at => @review.decisions[at] is not :settled(_))

live parallel_sets = parallels.sets(@part, @music)
pub live inconsistencies = inconsistencies.find(@parallel_sets, @review)

pub fn is_up_to_date() -> Bool {
  other_tabs.is_up_to_date(() => @work, () => @saved.read_again())
}

// Only changes.stet calls this, so that no save escapes Undo or the check for other tabs.
pub fn save(changed: Work) { @saved.set(changed) }

var picked: Size? = none

// The note that's shown. Until one is picked, it's the first that's waiting for a verdict.
pub live current: Size? = if @picked is some(at) and at < @part.notes.size {
  at
} else if @review.next_open(-1) is some(at) {
  at
} else {
  @queue.first()
}

pub live can_decide = @current is some(at) and not needs_sign(@part.notes, at)

pub live current_verdict: Verdict? = if @current is some(at) {
  @review.decisions[at].verdict()
} else {
  none
}

pub live parallels: List<Size> = if @current is some(at) {
  parallels.parallels_of(@parallel_sets, at)
} else {
  []
}

var has_answered_offers = false

// The parallels that the current verdict could be extended to.
pub live offers = @parallels.filter(
  at => not @has_answered_offers
    and @current_verdict is some(verdict)
    and @review.decisions[at] != :settled(verdict)
)

// Only open offers start out ticked, so that no verdict is overwritten by accident.
var own_ticks = Map<Size, Bool>()
pub live ticked = @offers.filter(at => @own_ticks.get(at) else (@review.decisions[at] == :open))

pub fn tick(at: Size, is_ticked: Bool) { @own_ticks[at] = is_ticked }

pub fn pick(at: Size?) {
  @picked = at
  @own_ticks = Map()
  @has_answered_offers = false
}

pub fn go_to_next_open() {
  if @review.next_open(@current else 0) is some(at) { pick(at) }
}

pub fn step_spot(direction: Int) {
  here = @current else return
  next = if direction > 0 {
    @queue.first_where(at => at > here)
  } else {
    @queue.last_where(at => at < here)
  }

  if next is some(at) { pick(at) }
}

pub fn step_note(direction: Int) {
  next = @current.map(at => at + direction) else 0
  if 0 <= next < @part.notes.size { pick(next) }
}

pub fn decline_offers() {
  @has_answered_offers = true
  go_to_next_open()
}
