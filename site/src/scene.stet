// Everything that the picture shows, worked out apart from how it's painted.
import ./arrows { Arrow, arrows_under }
import ./grid { Cell }
import ./note { Note }
import ./puzzle { Puzzle }

pub data WormLook { cell: Cell, rock: Int, note: Note, is_given: Bool }

pub data Scene { worms: List<WormLook>, arrows: List<Arrow>, selected: Int? }

pub fn scene_of(puzzle: Puzzle, notes: [Note], selected: Int?) -> Scene {
  worms = List.filled_by(notes.size, worm => WormLook {
    cell: puzzle.worms[worm].cell,
    rock: puzzle.worms[worm].rock,
    note: notes[worm],
    is_given: puzzle.is_given(worm),
  })

  Scene { worms, arrows: arrows_under(puzzle.worms, notes), selected }
}

// This is none if no worm is selected, or if the two are too far apart ever to startle each other.
pub fn Scene.distance_from_selected(self, worm: Int) -> Int? {
  distance = @worms[try @selected].cell.distance_to(@worms[worm].cell)
  if distance <= 4 { distance } else { none }
}
