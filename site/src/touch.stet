// A touch, and what the player is told of its result.
import ./alarm {
  Reach, Wave, Worm, ducked_in, is_among, is_inside, is_no_jumpier, is_wave_from, wave_from,
}

part lemmas/touch

// Either every worm was watched, or only the number that ducked on each rock is known. The worm
// that was touched ducks too, and is counted with the rest.
pub type Sighting = seen(ducked: List<Bool>) | counted(counts: List<Int>)

pub data Touch { worm: Int, sighting: Sighting }

// What a touch shows of one worm. It's pale if the counts don't say whether it ducked.
pub type Plume = out | ducked | pale

// For each worm, whether it ducks after a touch of `touched`.
pub fn ducked_after(worms: [Worm], reaches: [Reach], touched: Int) -> List<Bool> {
  require reaches.size == worms.size
  claim never panics
  claim result.size == worms.size
  claim every wave: Wave {
    if is_wave_from(worms, reaches, touched, wave) {
      every worm in 0..worms.size { result[worm] == (wave[worm] is not none) }
    }
  } by {
    // Each of two such waves is inside the other.
    is_inside(worms, reaches, wave, reaches, wave_from(worms, reaches, touched))
    is_inside(worms, reaches, wave_from(worms, reaches, touched), reaches, wave)
  }

  ducked_in(wave_from(worms, reaches, touched))
}

// How many of the marked worms live on `rock`.
pub fn count_on(worms: [Worm], marked: [Bool], rock: Int) -> Int {
  require marked.size == worms.size
  claim never panics
  claim result == range_list(0, worms.size).count(worm => worms[worm].rock == rock and marked[worm])

  var count = 0
  for index, worm in worms {
    if worm.rock == rock and marked[index] { count += 1 }
  }

  count
}

pub fn population_of(worms: [Worm], rock: Int) -> Int {
  claim result == range_list(0, worms.size).count(worm => worms[worm].rock == rock)

  count_on(worms, List.filled(worms.size, true), rock)
}

pub fn watch_touch(worms: [Worm], reaches: [Reach], worm: Int) -> Touch {
  claim result.worm == worm and result.fits(worms, reaches)

  Touch { worm, sighting: :seen(ducked_after(worms, reaches, worm)) }
}

pub fn count_touch(worms: [Worm], reaches: [Reach], worm: Int, rock_count: Size) -> Touch {
  claim result.worm == worm and result.fits(worms, reaches)

  ducked = ducked_after(worms, reaches, worm)
  counts = List.filled_by(rock_count, rock => count_on(worms, ducked, rock))
  Touch { worm, sighting: :counted(counts) }
}

// Whether the touch is of one of the worms, which ducked, and its result leaves none of them out.
pub fn Touch.is_complete(self, worms: [Worm]) -> Bool {
  0 <= @worm < worms.size and match @sighting {
    :seen(ducked) => ducked.size == worms.size and ducked[@worm]
    :counted(counts) => worms.all(worm => worm.rock < counts.size)
  }
}

// Whether worms with these reaches would give just this result.
pub fn Touch.fits(self, worms: [Worm], reaches: [Reach]) -> Bool {
  require reaches.size == worms.size
  claim never panics
  claim result == is_true_of(@sighting, worms, ducked_after(worms, reaches, @worm))

  ducked = ducked_after(worms, reaches, @worm)
  match @sighting {
    :seen(seen) => seen == ducked
    :counted(counts) => {
      for rock, count in counts {
        if count_on(worms, ducked, rock) != count { return false }
      }

      true
    }
  }
}

// What the player is told is so, if the marked worms are those that ducked.
pub spec fn is_true_of(sighting: Sighting, worms: [Worm], ducked: [Bool]) -> Bool {
  ducked.size == worms.size and match sighting {
    :seen(seen) => seen == ducked
    :counted(counts) => every rock, count in counts { count == count_on(worms, ducked, rock) }
  }
}

pub spec fn all_fit(touches: [Touch], worms: [Worm], reaches: [Reach]) -> Bool {
  reaches.size == worms.size and every touch in touches { touch.fits(worms, reaches) }
}

// The worms that the result itself shows to have ducked, whatever anyone's reach is. The waves that
// test a player's notes start from these.
pub fn Touch.known_ducked(self, worms: [Worm]) -> List<Bool> {
  match @sighting {
    :seen(ducked) => ducked
    :counted(counts) => List.filled_by(
      worms.size,
      worm => worm == @worm or is_emptied(worms, counts, worms[worm].rock),
    )
  }
}

fn is_emptied(worms: [Worm], counts: [Int], rock: Size) -> Bool {
  counts.get(rock) == some(population_of(worms, rock))
}

// What the result shows of each worm.
pub fn Touch.plumes(self, worms: [Worm]) -> List<Plume> {
  require @is_complete(worms)
  claim never panics
  claim result.size == worms.size
  claim every worm, plume in result { (plume == :ducked) == @known_ducked(worms)[worm] }
  claim if @sighting is :seen(_) { not result.has(:pale) }

  known = @known_ducked(worms)
  List.filled_by(worms.size, worm => {
    if known[worm] { return :ducked }
    :counted(counts) = @sighting else return :out
    rock = worms[worm].rock
    if count_on(worms, known, rock) < counts[rock] { :pale } else { :out }
  })
}

// How many worms ducked in all.
pub fn Touch.total(self) -> Int {
  match @sighting {
    :seen(ducked) => ducked.count(has_ducked => has_ducked)
    :counted(counts) => counts.sum()
  }
}

pub fn Touch.is_counted(self) -> Bool { @sighting is :counted(_) }
