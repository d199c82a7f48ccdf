// Holds a counted touch's marks up against its counts and the notes. Nothing here is given the
// puzzle's answer, so marks can't give it away.
import ./alarm {
  Reach, Worm, ducked_in, going_around_misses_nobody, has_within_reach, is_inside, spread,
  startler_of, wave_around, wave_from,
}
import ./indexes { indexes_of }
import ./mark { Mark, all_true, has_any }
import ./note { Note, all_allow, calmest, jumpiest }
import ./touch { Touch, count_on, ducked_after, plumes_are_true }
import ./verdict { Conflict }

part lemmas/clash

// The worms that are shown or marked as ducked.
pub fn worms_in(worms: [Worm], touch: Touch, marks: [Mark?]) -> List<Bool> {
  require marks.size == worms.size, touch.is_complete(worms)
  claim never panics

  plumes = touch.plumes(worms)
  List.filled_by(worms.size, worm => plumes[worm] == :ducked or marks[worm] == some(:ducked))
}

// The worms that are shown or marked as out.
pub fn worms_out(worms: [Worm], touch: Touch, marks: [Mark?]) -> List<Bool> {
  require marks.size == worms.size, touch.is_complete(worms)
  claim never panics

  plumes = touch.plumes(worms)
  List.filled_by(worms.size, worm => match plumes[worm] {
    :ducked => false
    :out => marks[worm] != some(:ducked)
    :pale => marks[worm] == some(:stayed)
  })
}

// A clash goes wrong in one of the same four ways as a conflict does.
pub fn clash_of(worms: [Worm], notes: [Note], touch: Touch, marks: [Mark?]) -> Conflict? {
  require notes.size == worms.size, marks.size == worms.size, touch.is_complete(worms)

  // A clash is never false.
  claim every reaches: List<Reach> {
    if result is not none and all_allow(notes, reaches) and touch.fits(worms, reaches) {
      not all_true(marks, ducked_after(worms, reaches, touch.worm))
    }
  } by {
    truth_is_within_bounds(worms, notes, touch, marks, reaches)
  }

  // There's a clash just when the rule says so, and it points to a rock only if no worm will do.
  spec bounds = bounds_of(worms, notes, touch, marks)
  claim match touch.sighting {
    :counted(counts) if any mark in marks { mark is not none } => match result {
      some(clash) => is_told_truly(worms, notes, counts, bounds, clash)
      none => has_no_worm_amiss(bounds) and every rock, count in counts {
        count_on(worms, bounds.sure, rock) <= count <= count_on(worms, bounds.reached, rock)
      }
    }
    else => result is none
  }

  :counted(counts) = touch.sighting else return none
  if not has_any(marks) { return none }
  (is_in, is_out) = (worms_in(worms, touch, marks), worms_out(worms, touch, marks))
  least = calmest(notes)
  wave = spread(worms, least, is_in)
  sure = ducked_in(wave)
  reached = ducked_in(wave_around(worms, jumpiest(notes), touch.worm, is_out))

  // Any others that are out may only be following the first.
  everyone = indexes_of(worms)
  if everyone.filter(worm => is_out[worm] and sure[worm]).min_by(worm => wave[worm] else 0)
      is some(worm) {
    return :would_duck(worm, startler_of(worms, least, wave, worm))
  }

  if everyone.first_where(worm => is_in[worm] and not reached[worm]) is some(worm) {
    return :would_stay(worm)
  }

  for rock, counted in counts {
    (at_least, at_most) = (count_on(worms, sure, rock), count_on(worms, reached, rock))
    if at_least > counted { return :too_many(rock, at_least, counted) }
    if at_most < counted { return :too_few(rock, at_most, counted) }
  }

  none
}

// `sure` is where the alarm must spread from the worms that are in, and `reached` is where it can
// spread from the one that was touched, around those that are out.
spec data Bounds { is_in: List<Bool>, is_out: List<Bool>, sure: List<Bool>, reached: List<Bool> }

spec fn bounds_of(worms: [Worm], notes: [Note], touch: Touch, marks: [Mark?]) -> Bounds {
  is_in = worms_in(worms, touch, marks)
  is_out = worms_out(worms, touch, marks)
  Bounds {
    is_in,
    is_out,
    sure: ducked_in(spread(worms, calmest(notes), is_in)),
    reached: ducked_in(wave_around(worms, jumpiest(notes), touch.worm, is_out)),
  }
}

spec fn has_no_worm_amiss(bounds: Bounds) -> Bool {
  every worm in 0..bounds.is_in.size {
    not (bounds.is_out[worm] and bounds.sure[worm])
      and (bounds.reached[worm] or not bounds.is_in[worm])
  }
}

spec fn is_told_truly(
  worms: [Worm],
  notes: [Note],
  counts: [Int],
  bounds: Bounds,
  clash: Conflict,
) -> Bool {
  match clash {
    :would_duck(worm, startler) => bounds.is_out.get(worm) == some(true)
      and bounds.sure.get(startler) == some(true)
      and has_within_reach(worms, calmest(notes), worm, startler)
    :would_stay(worm) => bounds.is_in.get(worm) == some(true) and not bounds.reached[worm]
    :too_many(rock, at_least, counted) => has_no_worm_amiss(bounds)
      and counts.get(rock) == some(counted)
      and counted < at_least
      and at_least == count_on(worms, bounds.sure, rock)
    :too_few(rock, at_most, counted) => has_no_worm_amiss(bounds)
      and counts.get(rock) == some(counted)
      and counted > at_most
      and at_most == count_on(worms, bounds.reached, rock)
  }
}

// For each rock of a counted touch, how many of its count are neither shown nor marked as ducked.
pub fn left_to_place(worms: [Worm], touch: Touch, marks: [Mark?]) -> List<Int> {
  :counted(counts) = touch.sighting else return []
  is_in = worms_in(worms, touch, marks)
  List.filled_by(counts.size, rock => counts[rock] - count_on(worms, is_in, rock))
}
