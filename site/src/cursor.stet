// The note that's under review, and the ways to move to another.
import ./desk
import ./offers
import ./rules/parallels
import ./rules/signs { Verdict, needs_sign }

var picked: Size? = none

// The note that's shown. Until one is picked, it's the first that's waiting for a verdict.
pub live current: Size? = if @picked is some(at) and at < desk.part.notes.size {
  at
} else if desk.review.next_open(-1) is some(at) {
  at
} else {
  desk.queue.first()
}

pub live can_decide = @current is some(at) and not needs_sign(desk.part.notes, at)

pub live verdict: Verdict? = if @current is some(at) {
  desk.review.decisions[at].verdict()
} else {
  none
}

pub live parallels: List<Size> = if @current is some(at) {
  parallels.parallels_of(desk.parallel_sets, at)
} else {
  []
}

pub live offered = offers.among(@parallels, @verdict)
pub live ticked = @offered.filter(at => offers.is_ticked(at))

pub fn pick(at: Size?) {
  @picked = at
  offers.start_over()
}

pub fn go_to_next_open() {
  if desk.review.next_open(@current else 0) is some(at) { pick(at) }
}

// Leaves this spot, after an extension, “Only here” or the N key. Its offers close even if no other
// spot is open.
pub fn move_on() {
  offers.close()
  go_to_next_open()
}

pub fn step_spot(direction: Int) {
  here = @current else return
  next = if direction > 0 {
    desk.queue.first_where(at => at > here)
  } else {
    desk.queue.last_where(at => at < here)
  }

  if next is some(at) { pick(at) }
}

pub fn step_note(direction: Int) {
  next = @current.map(at => at + direction) else 0
  if 0 <= next < desk.part.notes.size { pick(next) }
}
