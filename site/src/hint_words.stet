// Puts a hint's reasoning into words.
import ./hint { Hint }
import ./names { name_of }
import ./note { Note }
import ./puzzle { Puzzle }
import ./solver { Step }
import ./supposition { supposition_of }
import ./touch { Touch }
import ./words { any_of, describe_conflict, describe_excess, words_for }

pub fn explain(puzzle: Puzzle, notes: [Note], hint: Hint) -> Text {
  name = name_of(hint.worm())
  match hint {
    :mistake(_) => "Your note on {name} is wrong."
    :wrong_mark(_, _) => "Your mark on {name} is wrong for this touch."
    :deduction(touch, step) => "{reason_for(puzzle, notes, puzzle.touches[touch], step)} So {name} is {words_for(step.note)}."
  }
}

fn reason_for(puzzle: Puzzle, notes: [Note], touch: Touch, step: Step) -> Text {
  name = name_of(step.worm)
  named = supposition_of(puzzle.worms, notes, touch, step).named
  match step.conflict {
    :would_duck(worm, startler) => {
      distance = puzzle.worms[startler].cell.distance_to(puzzle.worms[worm].cell)
      "{name} stayed out, though {name_of(startler)} ducked {distance} cells away."
    }
    :would_stay(_) =>
      "{name} ducked, and no worm nearer than {step.note.least} cells could have ducked first."
    :too_many(rock, at_least, counted) => {
      supposed: Text = if step.ruled_out == 4 { "4" } else { "{step.ruled_out} or more" }
      "If {name} were {supposed}, {describe_excess(rock, at_least, counted, named: named)}."
    }
    :too_few(_, _, _) => {
      supposed: Text = if step.ruled_out == 1 { "1" } else { "{step.ruled_out} or less" }
      cut_off = "the alarm couldn't reach {any_of(named)}"
      "If {name} were {supposed}, {cut_off}. Then {describe_conflict(step.conflict)}."
    }
  }
}
