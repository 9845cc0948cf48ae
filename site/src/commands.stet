// The keyboard's shortcuts.
import widgets/shortcuts { Command }
import ./changes
import ./cursor
import ./rules/signs { Verdict }
import ./screens

pub type Action =
  | decide(Verdict)
  | extend
  | next_open
  | step_spot(Int)
  | step_note(Int)
  | undo
  | redo
  | help

pub table verdict_key(verdict: Verdict) -> Str {
  :add     => "a"
  :bracket => "b"
  :omit    => "l"
}

const in_review: List<Command<Action>> = [
  Command { id: :decide(:add), label: "Add a reminder", keys: verdict_key(:add) },
  Command { id: :decide(:bracket), label: "Bracket it", keys: verdict_key(:bracket) },
  Command { id: :decide(:omit), label: "Leave it out", keys: verdict_key(:omit) },
  Command { id: :extend, label: "Extend to the ticked parallel passages", keys: "e" },
  Command { id: :next_open, label: "Next open spot", keys: "n" },
  Command { id: :step_spot(1), label: "Next spot", keys: "j" },
  Command { id: :step_spot(-1), label: "Previous spot", keys: "k" },
  Command { id: :step_note(1), label: "Next note", keys: "shift+j" },
  Command { id: :step_note(-1), label: "Previous note", keys: "shift+k" },
]

const everywhere: List<Command<Action>> = [
  Command { id: :undo, label: "Undo", keys: "mod+z" },
  Command { id: :redo, label: "Redo", keys: "mod+shift+z" },
  Command { id: :help, label: "Help", keys: "?" },
]

pub const all = in_review + everywhere

var listener = shortcuts.Listener()

pub fn press(event: KeyEvent) {
  chosen =
    @listener.press(event, if screens.shown == :review { all } else { everywhere }) else return
  match chosen {
    // A key that's held down mustn't decide spots that nobody has seen.
    :decide(verdict) => if not event.repeat { changes.decide(verdict) }
    :extend => changes.extend()
    :next_open => cursor.move_on()
    :step_spot(direction) => cursor.step_spot(direction)
    :step_note(direction) => cursor.step_note(direction)
    :undo => changes.undo()
    :redo => changes.redo()
    :help => screens.set_help_open(true)
  }
}
