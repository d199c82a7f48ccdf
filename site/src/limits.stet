// The limits that a touch's result puts on the worms that stayed out. Nothing here is given the
// marks or the puzzle's answer.
import ./alarm { Reach, Worm }
import ./note { Note, all_allow, all_within }
import ./touch { Plume, Touch, plumes_are_true }

// The notes, once each worm that stayed out is too calm to have heard any that ducked.
pub fn within_limits(worms: [Worm], notes: [Note], touch: Touch) -> List<Note> {
  require notes.size == worms.size, touch.is_complete(worms)
  claim all_within(result, notes)

  // A worm that stayed out keeps just the distances that are short enough, if its note has any.
  claim every worm, note in notes {
    stayed_out = touch.plumes(worms)[worm] == :out
    has_any_left = any reach: Reach { note.allows(reach) and is_short(worms, touch, worm, reach) }
    if stayed_out and has_any_left {
      every reach: Reach {
        result[worm].allows(reach) == (note.allows(reach) and is_short(worms, touch, worm, reach))
      }
    } else {
      result[worm] == note
    }
  }

  // No way of finishing the notes is lost, if it gives the touch's result.
  claim every reaches: List<Reach> {
    if all_allow(notes, reaches) and touch.fits(worms, reaches) { all_allow(result, reaches) }
  } by {
    if all_allow(notes, reaches) and touch.fits(worms, reaches) {
      true_reaches_are_short(worms, reaches, touch)
    }
  }

  plumes = touch.plumes(worms)
  List.filled_by(notes.size, worm => {
    if plumes[worm] != :out { return notes[worm] }
    below(notes[worm], distance_to_nearest(worms, plumes, touch.worm, worm))
  })
}

// The reach is less than the worm's distance from each that's shown to have ducked.
spec fn is_short(worms: [Worm], touch: Touch, worm: Int, reach: Reach) -> Bool {
  every other in 0..worms.size {
    if touch.plumes(worms)[other] == :ducked {
      reach < worms[other].cell.distance_to(worms[worm].cell)
    }
  }
}

// A worm that had one that ducked within its reach would have ducked too.
proof fn true_reaches_are_short(worms: [Worm], reaches: [Reach], touch: Touch) {
  require reaches.size == worms.size, touch.is_complete(worms), touch.fits(worms, reaches)
  claim every worm in 0..worms.size {
    if touch.plumes(worms)[worm] == :out { is_short(worms, touch, worm, reaches[worm]) }
  }

  // The plumes say truly who ducked and who stayed out.
  plumes_are_true(worms, reaches, touch)
}

// `touched` is one of those that ducked, so there's always a nearest.
fn distance_to_nearest(worms: [Worm], plumes: [Plume], touched: Int, worm: Int) -> Int {
  require plumes.size == worms.size, 0 <= touched < worms.size, plumes[touched] == :ducked
  claim every other in 0..worms.size {
    if plumes[other] == :ducked { result <= worms[other].cell.distance_to(worms[worm].cell) }
  }

  claim any other in 0..worms.size {
    plumes[other] == :ducked and result == worms[other].cell.distance_to(worms[worm].cell)
  }

  cell = worms[worm].cell
  var nearest = worms[touched].cell.distance_to(cell)
  for index, other in worms {
    if plumes[index] == :ducked { nearest = min(nearest, other.cell.distance_to(cell)) }
  }

  nearest
}

// A note that would have no distance left is for the player to sort out.
fn below(note: Note, distance: Int) -> Note {
  if note.least < distance <= note.most { Note { ..note, most: distance - 1 } } else { note }
}
