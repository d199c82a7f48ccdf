// Judges notes against one touch. A longer reach never shrinks a wave, so the calmest and the
// jumpiest colonies that the notes allow bound what all of the others would do.
import ./alarm { Reach, Worm, ducked_in, is_among, is_inside, is_no_jumpier, spread, wave_from }
import ./note { Note, all_allow, calmest, jumpiest }
import ./touch { Touch, count_on, ducked_after, jumpier_worms_duck_more, known_ducked_did_duck }

part lemmas/verdict

// A way in which a wave would differ from a touch's result.
pub type Conflict =
  | would_duck(worm: Int)
  | would_stay(worm: Int)
  | too_many(rock: Int, at_least: Int, counted: Int)
  | too_few(rock: Int, at_most: Int, counted: Int)

// A touch is solved once the notes give its result however their gaps are filled.
pub type Verdict = open | solved | broken(Conflict)

pub fn judge(worms: [Worm], notes: [Note], touch: Touch) -> Verdict {
  require notes.size == worms.size
  claim every reaches: List<Reach> {
    if all_allow(notes, reaches) {
      match result {
        :solved => touch.fits(worms, reaches)
        :broken(_) => not touch.fits(worms, reaches)
        :open => true
      }
    }
  } by {
    fits_between(worms, calmest(notes), reaches, jumpiest(notes), touch)
  }

  // So once every note is exact, a touch that they fit is always called solved.
  claim if touch.fits(worms, calmest(notes)) and touch.fits(worms, jumpiest(notes)) {
    result == :solved
  }

  least = calmest(notes)
  most = jumpiest(notes)
  if overshoot(worms, least, touch) is some(conflict) { return :broken(conflict) }
  if undershoot(worms, most, touch) is some(conflict) { return :broken(conflict) }
  if touch.fits(worms, least) and touch.fits(worms, most) { :solved } else { :open }
}

// Why no colony that's at least this jumpy can give the touch's result, if that's plain to see.
pub fn overshoot(worms: [Worm], least: [Reach], touch: Touch) -> Conflict? {
  require least.size == worms.size
  claim every reaches: List<Reach> {
    if is_no_jumpier(least, reaches) and touch.fits(worms, reaches) { result is none }
  } by {
    sure_ducks_did_duck(worms, least, reaches, touch)
  }

  known = touch.known_ducked(worms)
  wave = spread(worms, least, known)
  match touch.sighting {
    :seen(_) => {
      // The others that would duck may only be following this one.
      :would_duck(try wave.find(some(1)))
    }
    :counted(counts) => {
      ducked = ducked_in(wave)

      // The smallest count is the plainest to explain.
      rock = try List
        .filled_by(counts.size, it => it)
        .filter(it => count_on(worms, ducked, it) > counts[it])
        .min_by(it => counts[it])
      :too_many(rock, count_on(worms, ducked, rock), counts[rock])
    }
  }
}

// Why no colony that's at most this jumpy can give the touch's result, if that's plain to see.
pub fn undershoot(worms: [Worm], most: [Reach], touch: Touch) -> Conflict? {
  require most.size == worms.size
  claim every reaches: List<Reach> {
    if is_no_jumpier(reaches, most) and touch.fits(worms, reaches) { result is none }
  } by {
    jumpier_worms_duck_more(worms, reaches, most, touch.worm)
  }

  ducked = ducked_after(worms, most, touch.worm)
  match touch.sighting {
    :seen(seen) => {
      for worm, was_seen_to_duck in seen {
        if was_seen_to_duck and not ducked[worm] { return :would_stay(worm) }
      }
    }
    :counted(counts) => {
      for rock, counted in counts {
        at_most = count_on(worms, ducked, rock)
        if at_most < counted { return :too_few(rock, at_most, counted) }
      }
    }
  }

  none
}
