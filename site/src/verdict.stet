// Judges notes against one touch. A longer reach never shrinks a wave, so the calmest and the
// jumpiest colonies that the notes allow bound what all of the others would do. For a watched touch
// it tries a third, `best_chance`, which gives what was seen if any of them does.
import ./alarm {
  Reach, Worm, ducked_in, goes_on_from_beat_one, has_within_reach, is_among, is_closed, is_inside,
  is_no_jumpier, spread, startler_of, touch_stays_among, wave_from,
}
import ./indexes { indexes_of }
import ./note { Note, all_allow, calmest, jumpiest }
import ./touch { Touch, count_on, ducked_after, jumpier_worms_duck_more, known_ducked_did_duck }

part lemmas/verdict

// A way in which a wave would differ from a touch's result.
pub type Conflict =
  | would_duck(worm: Int, startler: Int)
  | would_stay(worm: Int)
  | too_many(rock: Int, at_least: Int, counted: Int)
  | too_few(rock: Int, at_most: Int, counted: Int)

// A touch is solved once the notes give its result however their gaps are filled.
pub type Verdict = open | solved | broken(Conflict)

pub fn judge(worms: [Worm], notes: [Note], touch: Touch) -> Verdict {
  require notes.size == worms.size
  proved require touch.is_complete(worms)
  claim never panics
  claim terminates
  claim every reaches: List<Reach> {
    if all_allow(notes, reaches) {
      match result {
        :solved => touch.fits(worms, reaches)
        :broken(_) => not touch.fits(worms, reaches)
        :open => true
      }
    }
  } by {
    fits_between(worms, calmest(notes), reaches, jumpiest(notes), touch)
  }

  // These two are ways to fill the notes, so a touch that every way fits is always called solved.
  claim if touch.fits(worms, calmest(notes)) and touch.fits(worms, jumpiest(notes)) {
    result == :solved
  }

  // A watched touch is in conflict just when no way of finishing the notes gives its result.
  claim if touch.sighting is :seen(_) and result is not :broken(_) {
    any reaches: List<Reach> { all_allow(notes, reaches) and touch.fits(worms, reaches) }
  }

  // Once every note is exact, a touch is solved or in conflict.
  claim if notes.all(note => note.is_exact()) { result != :open }

  claim if result is :broken(conflict) {
    tells_of_excess(worms, calmest(notes), touch, conflict)
      or tells_of_lack(worms, jumpiest(notes), touch, conflict)
      or tells_of_one_cut_off(worms, notes, touch, conflict)
  }

  least = calmest(notes)
  most = jumpiest(notes)
  if overshoot(worms, least, touch) is some(conflict) { return :broken(conflict) }
  if undershoot(worms, most, touch) is some(conflict) { return :broken(conflict) }
  if touch.sighting is :seen(seen) {
    // The jumpiest colony may pass the alarm through a worm that stayed out.
    proof best_chance_decides(worms, notes, touch, seen)
    if undershoot(worms, best_chance(notes, seen), touch) is some(conflict) {
      return :broken(conflict)
    }
  }

  proof fits_unless_in_conflict(worms, least, touch)
  if touch.fits(worms, least) and touch.fits(worms, most) { :solved } else { :open }
}

// The worms that ducked are as jumpy as the notes allow, and the rest as calm. If any way of
// finishing the notes gives what was seen, this one does.
fn best_chance(notes: [Note], seen: [Bool]) -> List<Reach> {
  require seen.size == notes.size
  claim never panics

  List.filled_by(notes.size, worm => if seen[worm] { notes[worm].most } else { notes[worm].least })
}

// The conflict names a worm that ducked, and that the alarm can't reach unless one that stayed out
// ducks too.
spec fn tells_of_one_cut_off(
  worms: [Worm],
  notes: [Note],
  touch: Touch,
  conflict: Conflict,
) -> Bool {
  match (touch.sighting, conflict) {
    (:seen(seen), :would_stay(worm)) => seen.get(worm) == some(true)
      and every reaches: List<Reach> {
        if all_allow(notes, reaches) and is_among(ducked_after(worms, reaches, touch.worm), seen) {
          not ducked_after(worms, reaches, touch.worm)[worm]
        }
      }
    else => false
  }
}

// The worms that duck if those that the result shows do, and the reaches are these.
pub spec fn sure_to_duck(worms: [Worm], least: [Reach], touch: Touch) -> List<Bool> {
  ducked_in(spread(worms, least, touch.known_ducked(worms)))
}

// The conflict names a worm that stayed out and one that ducked within its reach, or a rock where
// more are sure to duck than were counted, and it has both of those numbers right.
pub spec fn tells_of_excess(
  worms: [Worm],
  least: [Reach],
  touch: Touch,
  conflict: Conflict,
) -> Bool {
  match (touch.sighting, conflict) {
    (:seen(seen), :would_duck(worm, startler)) => seen.size == worms.size
      and 0 <= worm < worms.size
      and not seen[worm]
      and seen.get(startler) == some(true)
      and has_within_reach(worms, least, worm, startler)
    (:counted(counts), :too_many(rock, at_least, counted)) => counts.get(rock) == some(counted)
      and at_least == count_on(worms, sure_to_duck(worms, least, touch), rock)
      and at_least > counted
    else => false
  }
}

// The conflict names a worm that ducked and that the alarm doesn't reach, or a rock where it
// reaches fewer than were counted, and it has both of those numbers right.
pub spec fn tells_of_lack(worms: [Worm], most: [Reach], touch: Touch, conflict: Conflict) -> Bool {
  reached = ducked_after(worms, most, touch.worm)
  match (touch.sighting, conflict) {
    (:seen(seen), :would_stay(worm)) =>
      seen.get(worm) == some(true) and reached.get(worm) == some(false)
    (:counted(counts), :too_few(rock, at_most, counted)) => counts.get(rock) == some(counted)
      and at_most == count_on(worms, reached, rock)
      and at_most < counted
    else => false
  }
}

// No more worms are sure to duck than the result allows.
pub spec fn has_room_for(worms: [Worm], touch: Touch, sure: [Bool]) -> Bool {
  match touch.sighting {
    :seen(seen) => is_among(sure, seen)
    :counted(counts) => every rock, count in counts { count_on(worms, sure, rock) <= count }
  }
}

// As many worms are reached as the result needs.
pub spec fn is_met_by(worms: [Worm], touch: Touch, reached: [Bool]) -> Bool {
  match touch.sighting {
    :seen(seen) => is_among(seen, reached)
    :counted(counts) => every rock, count in counts { count_on(worms, reached, rock) >= count }
  }
}

// Why no colony that's at least this jumpy can give the touch's result, if that's plain to see.
pub fn overshoot(worms: [Worm], least: [Reach], touch: Touch) -> Conflict? {
  require least.size == worms.size
  claim every reaches: List<Reach> {
    if is_no_jumpier(least, reaches) and touch.fits(worms, reaches) { result is none }
  } by {
    sure_ducks_did_duck(worms, least, reaches, touch)
  }

  claim if result is some(conflict) { tells_of_excess(worms, least, touch, conflict) }
  claim (result is none) == has_room_for(worms, touch, sure_to_duck(worms, least, touch))

  known = touch.known_ducked(worms)
  wave = spread(worms, least, known)
  proof goes_on_from_beat_one(worms, least, wave)
  match touch.sighting {
    :seen(_) => {
      // The others that would duck may only be following this one.
      worm = try wave.find(some(1))
      :would_duck(worm, startler_of(worms, least, wave, worm))
    }
    :counted(counts) => {
      ducked = ducked_in(wave)

      // The smallest count is the plainest to explain.
      rock = try indexes_of(counts)
        .filter(it => count_on(worms, ducked, it) > counts[it])
        .min_by(it => counts[it])
      :too_many(rock, count_on(worms, ducked, rock), counts[rock])
    }
  }
}

// Why no colony that's at most this jumpy can give the touch's result, if that's plain to see.
pub fn undershoot(worms: [Worm], most: [Reach], touch: Touch) -> Conflict? {
  require most.size == worms.size
  claim every reaches: List<Reach> {
    if is_no_jumpier(reaches, most) and touch.fits(worms, reaches) { result is none }
  } by {
    jumpier_worms_duck_more(worms, reaches, most, touch.worm)
  }

  claim if result is some(conflict) { tells_of_lack(worms, most, touch, conflict) }
  claim if touch.is_complete(worms) {
    (result is none) == is_met_by(worms, touch, ducked_after(worms, most, touch.worm))
  }

  ducked = ducked_after(worms, most, touch.worm)
  match touch.sighting {
    :seen(seen) => {
      for worm, was_seen_to_duck in seen {
        if was_seen_to_duck and not ducked[worm] { return :would_stay(worm) }
      }
    }
    :counted(counts) => {
      for rock, counted in counts {
        at_most = count_on(worms, ducked, rock)
        if at_most < counted { return :too_few(rock, at_most, counted) }
      }
    }
  }

  none
}
