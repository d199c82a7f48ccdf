// Grows a colony that's worth solving. Worms scattered at random mostly keep their reaches hidden,
// so this moves and changes them one at a time, and keeps each change that's no worse.
import random { Rng }
import ./alarm {
  Reach, Worm, is_among, is_closed, is_inside, is_no_jumpier, touch_stays_among, wave_from,
}
import ./grid { Cell }
import ./indexes { indexes_of }
import ./level { Level }
import ./rocks
import ./touch { ducked_after, jumpier_worms_duck_more }

part lemmas/colony

const most_changes = 4000

pub data Colony { worms: List<Worm>, reaches: List<Reach>, rock_centers: List<Cell> }
  where reaches.size == worms.size

pub fn grow(level: Level, edit rng: Rng) -> Colony {
  cells = level.seabed().cells()
  rock_centers = rocks.scatter_centers(cells, level.rocks, edit rng)
  homes = cells.map(cell => Worm { cell, rock: rocks.nearest(rock_centers, cell) })
  var colony = Colony {
    worms: rng.sample(homes, level.worms),
    reaches: List.filled_by(level.worms, _ => any_reach(edit rng)),
    rock_centers,
  }

  var flaws = colony.flaws()
  for _ in 0..most_changes {
    if flaws == 0 { break }
    changed = colony.changed(homes, edit rng)
    changed_flaws = changed.flaws()
    if changed_flaws <= flaws {
      colony = changed
      flaws = changed_flaws
    }
  }

  colony.in_reading_order()
}

fn any_reach(edit rng: Rng) -> Reach { rng.between(1, 4) }

fn Colony.changed(self, homes: [Worm], edit rng: Rng) -> Colony {
  var changed = self
  worm = rng.below(@worms.size)
  home = homes[rng.below(homes.size)]
  if rng.chance(0.6) and not @worms.has(home) { changed.worms[worm] = home }
  changed.reaches[worm] = any_reach(edit rng)
  changed
}

// Worms are named in alphabetical order, so this makes a name easy to find.
fn Colony.in_reading_order(self) -> Colony {
  order = indexes_of(@worms).sorted_by(worm => (@worms[worm].cell.r, @worms[worm].cell.q))
  Colony {
    worms: order.map(worm => @worms[worm]),
    reaches: order.map(worm => @reaches[worm]),
    rock_centers: @rock_centers,
  }
}

// How far the colony is from a good one: few hidden reaches, some of every reach, no lonely rock,
// and a touch that empties half the reef.
fn Colony.flaws(self) -> Int {
  size = @worms.size
  waves = List.filled_by(size, worm => ducked_after(@worms, @reaches, worm))
  largest = waves.map(ducked => ducked.count(has_ducked => has_ducked)).max() else 0
  var flaws = shortfall(largest, size / 2 + 1) + shortfall(size - 1, largest)
  for reach in 1..=4 {
    flaws += shortfall(@reaches.count(it => it == reach), max(1, size / 6))
  }

  for rock in 0..@rock_centers.size {
    flaws += shortfall(@worms.count(worm => worm.rock == rock), 2)
  }

  var hidden = 0
  for worm in 0..size { hidden += Int(not can_reveal(@worms, @reaches, waves, worm)) }
  flaws + shortfall(1 + size / 12, hidden)
}

fn shortfall(amount: Int, wanted: Int) -> Int { max(0, wanted - amount) }

// A touch of any worm at all would have the same result under both lists of reaches.
pub spec fn are_alike(worms: [Worm], first: [Reach], second: [Reach]) -> Bool {
  every touched in 0..worms.size {
    ducked_after(worms, first, touched) == ducked_after(worms, second, touched)
  }
}

// The brief's rule: the worm could have another reach, and no touch would show it.
pub spec fn no_touch_can_reveal(worms: [Worm], reaches: [Reach], worm: Int) -> Bool {
  any other in 1..=4 {
    other != reaches[worm] and are_alike(worms, reaches, reaches.with_item_at(worm, other))
  }
}

// For each worm, whether its reach is one that no touch can reveal.
pub fn Colony.hidden_reaches(self) -> List<Bool> {
  claim result.size == @worms.size
  claim every worm in 0..@worms.size { result[worm] == no_touch_can_reveal(@worms, @reaches, worm) }

  waves = List.filled_by(@worms.size, worm => ducked_after(@worms, @reaches, worm))
  List.filled_by(@worms.size, worm => not can_reveal(@worms, @reaches, waves, worm))
}

// If any touch shows where a reach ends, so does the touch of a worm that's right at that edge.
fn can_reveal(worms: [Worm], reaches: [Reach], waves: [List<Bool>], worm: Int) -> Bool {
  require reaches.size == worms.size, waves.size == worms.size, 0 <= worm < worms.size
  proved require every touched, ducked in waves { ducked == ducked_after(worms, reaches, touched) }
  claim never panics
  claim result == not no_touch_can_reveal(worms, reaches, worm)

  proof only_the_edges_matter(worms, reaches, worm)
  reach = reaches[worm]
  (reach == 4 or at_distance(worms, worm, reach + 1).any(other => not waves[other][worm]))
    and (reach == 1 or needs_whole_reach(worms, reaches, worm))
}

fn needs_whole_reach(worms: [Worm], reaches: [Reach], worm: Int) -> Bool {
  require reaches.size == worms.size, 0 <= worm < worms.size, reaches[worm] > 1
  claim never panics
  claim result == not ducks_anyway(worms, reaches.with_item_at(worm, reaches[worm] - 1), worm)

  var calmer: List<Reach> = reaches
  calmer[worm] -= 1
  at_distance(worms, worm, reaches[worm])
    .any(other => wave_from(worms, calmer, other)[worm] is none)
}

fn at_distance(worms: [Worm], worm: Int, distance: Int) -> List<Int> {
  require 0 <= worm < worms.size
  claim never panics
  claim every other: Int {
    result.has(other)
      == (0 <= other < worms.size and worms[other].cell.distance_to(worms[worm].cell) == distance)
  }

  indexes_of(worms).filter(other => worms[other].cell.distance_to(worms[worm].cell) == distance)
}
