// Which parallel passages a verdict is offered to, and which of them are ticked. What the engraver
// answers lasts until she picks a note.
import ./desk
import ./rules/signs { Verdict }

var own_ticks = Map<Size, Bool>()
var are_closed = false

// The parallels that a note's verdict could be extended to.
pub fn among(parallels: [Size], given: Verdict?) -> List<Size> {
  verdict = given else return []
  if @are_closed { return [] }
  parallels.filter(at => desk.review.decisions[at] != :settled(verdict))
}

// Only open offers start out ticked, so that no verdict is overwritten by accident.
pub fn is_ticked(at: Size) -> Bool { @own_ticks.get(at) else (desk.review.decisions[at] == :open) }

pub fn tick(at: Size, is_on: Bool) { @own_ticks[at] = is_on }

pub fn close() { @are_closed = true }

pub fn start_over() { (@own_ticks, @are_closed) = (Map(), false) }
