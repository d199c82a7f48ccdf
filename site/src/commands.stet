// What the keyboard can do.
import browser
import widgets/shortcuts { Command }
import ./game
import ./mark { Mark }
import ./entry { Entry }
import ./steering { Direction, next_toward }

pub type Action =
  | entry(Entry)
  | mark(Mark)
  | note_limits
  | move(Direction)
  | turn(by: Int)
  | hint
  | undo
  | redo
  | let_go
  | help

// The claim in app.stet can't be proved while this is a constant.
pub live commands: List<Command<Action>> = [
  Command { id: :entry(:exact(1)), label: "Write 1", keys: "1" },
  Command { id: :entry(:exact(2)), label: "Write 2", keys: "2" },
  Command { id: :entry(:exact(3)), label: "Write 3", keys: "3" },
  Command { id: :entry(:exact(4)), label: "Write 4", keys: "4" },
  Command { id: :entry(:at_most(2)), label: "At most 2", keys: "q" },
  Command { id: :entry(:at_most(3)), label: "At most 3", keys: "w" },
  Command { id: :entry(:at_least(2)), label: "At least 2", keys: "e" },
  Command { id: :entry(:at_least(3)), label: "At least 3", keys: "r" },
  Command { id: :entry(:erase), label: "Erase", keys: "backspace" },
  Command { id: :mark(:ducked), label: "Mark as ducked", keys: "d" },
  Command { id: :mark(:stayed), label: "Mark as stayed out", keys: "s" },
  Command { id: :note_limits, label: "Note limits", keys: "l" },
  Command { id: :let_go, label: "Let go of the worm", keys: "escape" },
  Command { id: :move(:left), label: "Worm to the left", keys: "left" },
  Command { id: :move(:right), label: "Worm to the right", keys: "right" },
  Command { id: :move(:up), label: "Worm above", keys: "up" },
  Command { id: :move(:down), label: "Worm below", keys: "down" },
  Command { id: :turn(-1), label: "Previous touch", keys: "p" },
  Command { id: :turn(1), label: "Next touch", keys: "n" },
  Command { id: :undo, label: "Undo", keys: "mod+z" },
  Command { id: :redo, label: "Redo", keys: "mod+shift+z" },
  Command { id: :hint, label: "Hint", keys: "h" },
  Command { id: :help, label: "How to play", keys: "?" },
]

pub var is_help_open = false

pub fn set_help_open(is_open: Bool) { @is_help_open = is_open }

pub fn run(chosen: Action, is_repeat: Bool) {
  match chosen {
    // A second press takes either off, so a key that's held down would make it flicker.
    :entry(_) | :mark(_) if is_repeat => return
    :entry(made) => game.make_entry(made)
    :mark(made) => game.make_mark(made)
    :note_limits => game.note_limits()
    :move(direction) => move_toward(direction)
    :turn(by) => game.turn_touches(by)
    :hint => ask_for_hint()
    :undo => game.step_back()
    :redo => game.step_forward()
    :let_go => game.select(none)
    :help => @is_help_open = true
  }
}

// After Escape, or on a finished reef, a worm may have the focus though none is selected.
fn move_toward(direction: Direction) {
  cells = game.reef.puzzle.worms.map(worm => worm.cell)
  start = if game.selected is none { focused_worm() } else { game.selected }
  next = if start is some(from) { next_toward(cells, from, direction) else from } else { 0 }
  game.select(next)
  focus_on(next)
}

// A worm is selected whenever it gets the focus, even back from a dialog or another window. So the
// focus can't be left on one worm while the hint selects another.
fn ask_for_hint() {
  game.ask_for_hint()
  if focused_worm() is not none and game.selected is some(worm) { focus_on(worm) }
}

fn focus_on(worm: Int) { Window.focus("worm-{worm}") }

fn focused_worm() -> Int? {
  (try (try document.active_element).id.strip_prefix("worm-")).to_int()
}
