import random
import ./helpers { keys_lead_everywhere_on }
import ./layout { center_of }
import ./level { Level }

fn scattered(seed: Int, level: Level) -> List<Cell> {
  var rng = random.new(seed)
  rng.sample(level.seabed().cells(), level.worms)
}

test "wherever the worms are, the arrow keys lead from each to every other" {
  level = each(Level.all)
  for seed in 0..200 { expect keys_lead_everywhere_on(scattered(seed, level)) }
}

test "an arrow key picks a worm that lies its way in the picture, if there is one" (
  seed: Int,
  level: Level,
  direction: Direction,
) {
  cells = scattered(seed, level)
  ranks = cells.map(cell => match direction {
    :left => -center_of(cell).x
    :right => center_of(cell).x
    :up => -center_of(cell).y
    :down => center_of(cell).y
  })

  for from, rank in ranks {
    match next_toward(cells, from, direction) {
      some(next) => expect ranks[next] > rank
      none => expect ranks.all(other => other <= rank)
    }
  }
}
