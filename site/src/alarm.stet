// How an alarm spreads through a colony. A worm is known by its position in the colony's list.
import ./grid { Cell }

part lemmas/alarm

// A worm's alarm distance. The code calls it a reach, to tell it from the distance between cells.
pub type Reach = Int where 1 <= it <= 4

pub data Worm { cell: Cell, rock: Size }

// Whether `listener` ducks when `source` does. Only the listener's reach counts.
pub fn startles(worms: [Worm], reaches: [Reach], source: Int, listener: Int) -> Bool {
  source != listener and worms[source].cell.distance_to(worms[listener].cell) <= reaches[listener]
}

// For each worm, the beat on which it ducks, or none if it stays out.
pub type Wave = List<Int?>

// The brief's rule. The claims use this and not `startles`, so that a slip there breaks them.
pub spec fn has_within_reach(worms: [Worm], reaches: [Reach], listener: Int, other: Int) -> Bool {
  other != listener and worms[other].cell.distance_to(worms[listener].cell) <= reaches[listener]
}

// If `source` ducks, every worm that has it within reach ducks by the next beat.
spec fn is_heard(worms: [Worm], reaches: [Reach], wave: [Int?], source: Int) -> Bool {
  every listener in 0..worms.size {
    if wave[source] is some(beat) and has_within_reach(worms, reaches, listener, source) {
      wave[listener] is some(next) and next <= beat + 1
    }
  }
}

// If `listener` ducks after the start, a worm within its reach ducked on the beat before.
spec fn has_cause(worms: [Worm], reaches: [Reach], wave: [Int?], listener: Int) -> Bool {
  if wave[listener] is some(beat) and beat != 0 {
    beat > 0 and any source in 0..worms.size {
      wave[source] == some(beat - 1) and has_within_reach(worms, reaches, listener, source)
    }
  }
}

// Follows the whole chain reaction, after the worms marked in `first` duck on beat 0.
pub fn spread(worms: [Worm], reaches: [Reach], first: [Bool]) -> Wave {
  require reaches.size == worms.size and first.size == worms.size
  claim never panics
  claim result.size == worms.size
  claim every worm in 0..worms.size { (result[worm] == some(0)) == first[worm] }

  claim every worm in 0..worms.size { is_heard(worms, reaches, result, worm) }
  claim every worm in 0..worms.size { has_cause(worms, reaches, result, worm) }

  spread_around(worms, reaches, first, [])
}

// The same, but the worms that are marked in `barred` are never startled. It's empty if none are.
fn spread_around(worms: [Worm], reaches: [Reach], first: [Bool], barred: [Bool]) -> Wave {
  require reaches.size == worms.size and first.size == worms.size
  claim never panics
  claim result.size == worms.size
  claim every worm in 0..worms.size { (result[worm] == some(0)) == first[worm] }
  claim every worm in 0..worms.size {
    if barred.get(worm) == some(true) and not first[worm] { result[worm] is none }
  }

  claim every worm in 0..worms.size { is_heard_around(worms, reaches, result, barred, worm) }
  claim every worm in 0..worms.size { has_cause(worms, reaches, result, worm) }

  var wave: Wave = first.map(is_first => if is_first { some(0) } else { none })
  var beat = 0
  while wave.has(some(beat)) {
    invariant wave.size == worms.size and 0 <= beat <= ducked_before(wave, beat) <= wave.size
    invariant every worm in 0..worms.size {
      if wave[worm] is some(at) { at <= beat }
    }

    invariant every source in 0..worms.size {
      if wave[source] is some(at) and at < beat {
        is_heard_around(worms, reaches, wave, barred, source)
      }
    }

    wave = passed_on(worms, reaches, wave, barred, beat)
    beat += 1
  }

  wave
}

// The wave one beat on, once those that duck on `beat` have startled any that are still out.
fn passed_on(worms: [Worm], reaches: [Reach], wave: [Int?], barred: [Bool], beat: Int) -> Wave {
  require reaches.size == worms.size, wave.size == worms.size, 0 <= beat <= worms.size

  List.filled_by(worms.size, listener => {
    if wave[listener] is none
        and is_startled(worms, reaches, wave, beat, listener)
        and not is_barred(barred, listener) {
      some(beat + 1)
    } else {
      wave[listener]
    }
  })
}

fn is_barred(barred: [Bool], worm: Int) -> Bool { worm < barred.size and barred[worm] }

fn is_startled(worms: [Worm], reaches: [Reach], wave: [Int?], beat: Int, listener: Int) -> Bool {
  for source in 0..worms.size {
    if wave[source] == some(beat) and startles(worms, reaches, source, listener) { return true }
  }

  false
}

// The wave that follows a touch of one worm.
pub fn wave_from(worms: [Worm], reaches: [Reach], touched: Int) -> Wave {
  require reaches.size == worms.size
  claim never panics
  claim is_wave_from(worms, reaches, touched, result)

  spread(worms, reaches, List.filled_by(worms.size, worm => worm == touched))
}

// The wave from one worm, if those that are marked in `barred` neither duck nor pass the alarm on.
pub fn wave_around(worms: [Worm], reaches: [Reach], touched: Int, barred: [Bool]) -> Wave {
  require reaches.size == worms.size and barred.size == worms.size
  claim never panics
  claim result.size == worms.size
  claim every worm in 0..worms.size { (result[worm] == some(0)) == (worm == touched) }
  claim every worm in 0..worms.size {
    if barred[worm] and worm != touched { result[worm] is none }
  }

  claim every worm in 0..worms.size { is_heard_around(worms, reaches, result, barred, worm) }
  claim every worm in 0..worms.size { has_cause(worms, reaches, result, worm) }

  spread_around(worms, reaches, List.filled_by(worms.size, worm => worm == touched), barred)
}

// If `source` ducks, every worm that has it within reach ducks by the next beat, or is barred.
spec fn is_heard_around(
  worms: [Worm],
  reaches: [Reach],
  wave: [Int?],
  barred: [Bool],
  source: Int,
) -> Bool {
  every listener in 0..worms.size {
    if wave[source] is some(beat) and has_within_reach(worms, reaches, listener, source) {
      barred.get(listener) == some(true) or (wave[listener] is some(next) and next <= beat + 1)
    }
  }
}

// The nearest of the worms that startled `listener`, a beat before it ducked.
pub fn startler_of(worms: [Worm], reaches: [Reach], wave: [Int?], listener: Int) -> Int {
  proved require is_wave(worms, reaches, wave), 0 <= listener < worms.size
  proved require wave[listener] is some(beat) and beat != 0
  claim never panics
  claim 0 <= result < worms.size and has_within_reach(worms, reaches, listener, result)
  claim wave[listener] is some(beat) and wave[result] == some(beat - 1)

  beat = wave[listener] else panic("the listener stayed out")
  var nearest: Int? = none, least_distance = 0
  for source, worm in worms {
    invariant match nearest {
      some(found) => 0 <= found < worms.size
        and wave[found] == some(beat - 1)
        and has_within_reach(worms, reaches, listener, found)
      none => every other in 0..source {
        wave[other] != some(beat - 1) or not has_within_reach(worms, reaches, listener, other)
      }
    }

    if wave[source] != some(beat - 1) or not startles(worms, reaches, source, listener) { continue }
    distance = worm.cell.distance_to(worms[listener].cell)
    if nearest is none or distance < least_distance {
      nearest = source
      least_distance = distance
    }
  }

  nearest else panic("no worm ducks without a cause")
}

// For each worm, whether it ducks at all.
pub fn ducked_in(wave: [Int?]) -> List<Bool> { wave.map(beat => beat is not none) }

pub spec fn is_no_jumpier(calm: [Reach], jumpy: [Reach]) -> Bool {
  calm.size == jumpy.size and every worm in 0..calm.size { calm[worm] <= jumpy[worm] }
}

// Every worm that's marked in `some_worms` is marked in `more_worms`.
pub spec fn is_among(some_worms: [Bool], more_worms: [Bool]) -> Bool {
  some_worms.size == more_worms.size and every worm in 0..some_worms.size {
    if some_worms[worm] { more_worms[worm] }
  }
}

pub spec fn is_wave(worms: [Worm], reaches: [Reach], wave: [Int?]) -> Bool {
  reaches.size == worms.size and wave.size == worms.size and every worm in 0..worms.size {
    is_heard(worms, reaches, wave, worm) and has_cause(worms, reaches, wave, worm)
  }
}

// The wave is the whole chain reaction after a touch of one worm.
pub spec fn is_wave_from(worms: [Worm], reaches: [Reach], touched: Int, wave: [Int?]) -> Bool {
  is_wave(worms, reaches, wave)
    and every worm in 0..worms.size { (wave[worm] == some(0)) == (worm == touched) }
}
