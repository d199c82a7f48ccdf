part of alarm

// A wave that starts inside another, among worms that are no jumpier, never gets out of it.
pub proof fn stays_inside(
  worms: [Worm],
  calm: [Reach],
  inner: [Int?],
  jumpy: [Reach],
  outer: [Int?],
  beat: Int,
) {
  require is_no_jumpier(calm, jumpy), is_wave(worms, calm, inner), is_wave(worms, jumpy, outer)
  require every worm in 0..worms.size {
    if inner[worm] == some(0) { outer[worm] is not none }
  }

  claim every worm in 0..worms.size {
    if inner[worm] == some(beat) { outer[worm] is not none }
  }

  if beat > 0 { stays_inside(worms, calm, inner, jumpy, outer, beat - 1) }
}

pub proof fn is_inside(worms: [Worm], calm: [Reach], inner: [Int?], jumpy: [Reach], outer: [Int?]) {
  require is_no_jumpier(calm, jumpy), is_wave(worms, calm, inner), is_wave(worms, jumpy, outer)
  require every worm in 0..worms.size {
    if inner[worm] == some(0) { outer[worm] is not none }
  }

  claim is_among(ducked_in(inner), ducked_in(outer))

  prove every worm in 0..worms.size {
    if inner[worm] is not none { outer[worm] is not none }
  } by {
    stays_inside(worms, calm, inner, jumpy, outer, inner[worm] else 0)
  }
}

// No worm outside the group has one of its worms within reach.
pub spec fn is_closed(worms: [Worm], reaches: [Reach], group: [Bool]) -> Bool {
  group.size == worms.size and reaches.size == worms.size and every source in 0..worms.size {
    every listener in 0..worms.size {
      if group[source] and has_within_reach(worms, reaches, listener, source) { group[listener] }
    }
  }
}

// A wave that starts in a closed group never gets out of it.
proof fn stays_among(worms: [Worm], reaches: [Reach], wave: [Int?], group: [Bool], beat: Int) {
  require is_wave(worms, reaches, wave), is_closed(worms, reaches, group)
  require every worm in 0..worms.size {
    if wave[worm] == some(0) { group[worm] }
  }

  claim every worm in 0..worms.size {
    if wave[worm] == some(beat) { group[worm] }
  }

  if beat > 0 { stays_among(worms, reaches, wave, group, beat - 1) }
}

// So a touch of a worm in a closed group startles none outside it.
pub proof fn touch_stays_among(worms: [Worm], reaches: [Reach], touched: Int, group: [Bool]) {
  require is_closed(worms, reaches, group), if 0 <= touched < worms.size { group[touched] }

  spec wave = wave_from(worms, reaches, touched)
  claim is_among(ducked_in(wave), group)

  prove every worm in 0..worms.size {
    if wave[worm] is not none { group[worm] }
  } by {
    stays_among(worms, reaches, wave, group, wave[worm] else 0)
  }
}

// Barring worms that stay out anyway keeps the alarm from none that duck.
pub proof fn going_around_misses_nobody(
  worms: [Worm],
  calm: [Reach],
  jumpy: [Reach],
  touched: Int,
  barred: [Bool],
) {
  require is_no_jumpier(calm, jumpy), calm.size == worms.size, barred.size == worms.size

  spec wave = wave_from(worms, calm, touched)
  spec around = wave_around(worms, jumpy, touched, barred)

  require every worm in 0..worms.size {
    if barred[worm] { wave[worm] is none }
  }

  claim is_among(ducked_in(wave), ducked_in(around))

  // The worms that are in both waves pass the alarm to no others, so the first stays among them.
  spec both =
    range_list(0, worms.size).map(worm => wave[worm] is not none and around[worm] is not none)
  touch_stays_among(worms, calm, touched, both)
}

// A wave that startles nobody on its first beat goes no further.
pub proof fn goes_on_from_beat_one(worms: [Worm], reaches: [Reach], wave: [Int?]) {
  require is_wave(worms, reaches, wave)
  claim every worm in 0..worms.size {
    if wave[worm] is some(beat) and beat != 0 { wave.has(some(1)) }
  } by {
    traces_back(worms, reaches, wave, wave[worm] else 0)
  }
}

proof fn traces_back(worms: [Worm], reaches: [Reach], wave: [Int?], beat: Int) {
  require is_wave(worms, reaches, wave)
  claim if beat != 0 and wave.has(some(beat)) { wave.has(some(1)) }

  if beat > 1 { traces_back(worms, reaches, wave, beat - 1) }
}

// Every beat takes a worm, so this bounds how long a wave can last.
spec fn ducked_before(wave: [Int?], beat: Int) -> Int {
  wave.count(it => it is some(at) and at < beat)
}
