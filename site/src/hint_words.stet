// Puts a hint's reasoning into words.
import ./hint { Hint }
import ./names { name_of }
import ./puzzle { Puzzle }
import ./solver { Step }
import ./words { describe_conflict, words_for }

pub fn explain(puzzle: Puzzle, hint: Hint) -> Text {
  name = name_of(hint.worm())
  match hint {
    :mistake(_) => "Your note on {name} is wrong."
    :wrong_mark(_, _) => "Your mark on {name} is wrong for this touch."
    :deduction(_, step) => "{reason_for(puzzle, step)} So {name} is {words_for(step.note)}."
  }
}

fn reason_for(puzzle: Puzzle, step: Step) -> Text {
  name = name_of(step.worm)
  match step.conflict {
    :would_duck(worm, startler) => {
      distance = puzzle.worms[startler].cell.distance_to(puzzle.worms[worm].cell)
      "{name} stayed out, though {name_of(startler)} ducked {distance} cells away."
    }
    :would_stay(_) =>
      "{name} ducked, and no worm nearer than {step.note.least} cells could have ducked first."
    :too_many(_, _, _) => {
      supposed: Text = if step.note.most == 3 { "4" } else { "{step.note.most + 1} or more" }
      "If {name} were {supposed}, {describe_conflict(step.conflict)}."
    }
    :too_few(_, _, _) => {
      supposed: Text = if step.note.least == 2 { "1" } else { "{step.note.least - 1} or less" }
      "If {name} were {supposed}, {describe_conflict(step.conflict)}."
    }
  }
}
