// The steps that Undo and Redo go through. changes.stet records them, and shows where they lead.
import extra/undo
import ./work { Work }

pub type Direction = back | forward

// The work, the note that was shown and the editor's text.
pub data Snapshot { work: Work, current: Size?, text: Text }

// Which of the two steps from a snapshot lead to another part, even one with the same notes.
// They're kept with the snapshot, since a History doesn't show a step until it has been taken.
type Borders { back: Bool = false, forward: Bool = false }

var steps = undo.History<(Snapshot, Borders)>.new(max_steps: 200)
var borders = Borders {}

pub fn record(before: Snapshot, replaces_part: Bool = false) {
  @steps.record((before, Borders { ..@borders, forward: replaces_part }))
  @borders = Borders { back: replaces_part }
}

pub fn clear() {
  @steps.clear()
  @borders = Borders {}
}

pub fn can_go(direction: Direction) -> Bool {
  if direction == :back { @steps.can_undo() } else { @steps.can_redo() }
}

pub fn leads_to_other_part(direction: Direction) -> Bool {
  if direction == :back { @borders.back } else { @borders.forward }
}

// Takes a step, and returns where it leads. The opposite step then leads to `now`.
pub fn go(direction: Direction, take now: Snapshot) -> Snapshot {
  var place = (now, copy @borders)
  if direction == :back { @steps.undo(edit place) } else { @steps.redo(edit place) }
  @borders = place.1
  place.0
}
