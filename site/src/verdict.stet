// Judges notes against one touch. A longer reach never shrinks a wave, so the calmest and the
// jumpiest colonies that the notes allow bound what all of the others would do.
import ./alarm { Reach, Worm, ducked_in, spread }
import ./note { Note, calmest, jumpiest }
import ./touch { Touch, count_on, ducked_after }

// A way in which a wave would differ from a touch's result.
pub type Conflict =
  | would_duck(worm: Int)
  | would_stay(worm: Int)
  | too_many(rock: Int, at_least: Int, counted: Int)
  | too_few(rock: Int, at_most: Int, counted: Int)

// A touch is solved once the notes give its result however their gaps are filled.
pub type Verdict = open | solved | broken(Conflict)

pub fn judge(worms: [Worm], notes: [Note], touch: Touch) -> Verdict {
  least = calmest(notes)
  most = jumpiest(notes)
  if overshoot(worms, least, touch) is some(conflict) { return :broken(conflict) }
  if undershoot(worms, most, touch) is some(conflict) { return :broken(conflict) }
  if touch.fits(worms, least) and touch.fits(worms, most) { :solved } else { :open }
}

// Why no colony that's at least this jumpy can give the touch's result, if that's plain to see.
pub fn overshoot(worms: [Worm], least: [Reach], touch: Touch) -> Conflict? {
  known = touch.known_ducked(worms)
  wave = spread(worms, least, known)
  match touch.sighting {
    :seen(_) => {
      // The others that would duck may only be following this one.
      :would_duck(try wave.find(some(1)))
    }
    :counted(counts) => {
      ducked = ducked_in(wave)
      for rock, counted in counts {
        at_least = count_on(worms, ducked, rock)
        if at_least > counted { return :too_many(rock, at_least, counted) }
      }

      none
    }
  }
}

// Why no colony that's at most this jumpy can give the touch's result, if that's plain to see.
pub fn undershoot(worms: [Worm], most: [Reach], touch: Touch) -> Conflict? {
  ducked = ducked_after(worms, most, touch.worm)
  match touch.sighting {
    :seen(seen) => {
      for worm, was_seen_to_duck in seen {
        if was_seen_to_duck and not ducked[worm] { return :would_stay(worm) }
      }
    }
    :counted(counts) => {
      for rock, counted in counts {
        at_most = count_on(worms, ducked, rock)
        if at_most < counted { return :too_few(rock, at_most, counted) }
      }
    }
  }

  none
}
