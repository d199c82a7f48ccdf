import ./helpers { SmallColony }

// The brief's own words, tried the slow way: some other reach changes no touch at all.
fn is_hidden(colony: Colony, worm: Int) -> Bool {
  for other in 1..=4 {
    if other == colony.reaches[worm] { continue }
    var changed = colony.reaches
    changed[worm] = other
    is_the_same = indexes_of(colony.worms).all(
      touched => ducked_after(colony.worms, changed, touched)
        == ducked_after(colony.worms, colony.reaches, touched)
    )
    if is_the_same { return true }
  }

  false
}

test "a reach is hidden just when no touch tells it from another" (small: SmallColony) {
  colony = Colony { worms: small.worms(), reaches: small.reaches(), rock_centers: [] }
  expect colony.hidden_reaches() == List.filled_by(4, worm => is_hidden(colony, worm))
}

fn is_in_one_piece(cells: [Cell]) -> Bool {
  var joined: List<Cell> = cells[..1]
  for _ in cells {
    joined = cells.filter(cell => joined.any(it => it.distance_to(cell) <= 1))
  }

  joined.size == cells.size
}

test "a grown colony has no flaws, and stands on whole rocks" {
  for level in Level.all {
    for seed in 1..=5 {
      var rng = random.new(seed)
      colony = grow(level, edit rng)
      expect colony.flaws() == 0
      expect Set.of(colony.worms.map(worm => worm.cell)).size == level.worms
      expect colony.hidden_reaches() == List.filled_by(level.worms, worm => is_hidden(colony, worm))
      for worm in colony.worms {
        expect rocks.rock_at(colony.rock_centers, colony.worms, worm.cell) == worm.rock
      }

      for rock in 0..level.rocks {
        expect is_in_one_piece(
          level.seabed()
            .cells()
            .filter(cell => rocks.rock_at(colony.rock_centers, colony.worms, cell) == rock)
        )
      }
    }
  }
}
