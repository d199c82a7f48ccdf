// The limits that a touch's result puts on the worms that stayed out. Nothing here is given the
// marks or the puzzle's answer.
import ./alarm { Worm }
import ./note { Note }
import ./touch { Touch }

// The notes, once each worm that stayed out is too calm to have heard any that ducked.
pub fn within_limits(worms: [Worm], notes: [Note], touch: Touch) -> List<Note> {
  require notes.size == worms.size, touch.is_complete(worms)

  ducked = touch.known_ducked(worms)
  List.filled_by(notes.size, worm => {
    if ducked[worm] or touch.leaves_in_doubt(worms, worm) { return notes[worm] }
    below(notes[worm], distance_to_nearest(worms, ducked, touch.worm, worm))
  })
}

// `touched` is one of those that ducked, so there's always a nearest.
fn distance_to_nearest(worms: [Worm], ducked: [Bool], touched: Int, worm: Int) -> Int {
  cell = worms[worm].cell
  var nearest = worms[touched].cell.distance_to(cell)
  for index, other in worms {
    if ducked[index] { nearest = min(nearest, other.cell.distance_to(cell)) }
  }

  nearest
}

// A note that would have no distance left is for the player to sort out.
fn below(note: Note, distance: Int) -> Note {
  if note.least < distance <= note.most { Note { ..note, most: distance - 1 } } else { note }
}
