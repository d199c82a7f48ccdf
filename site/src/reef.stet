// A reef is known by its level and its number, which always give the same puzzle.
import random
import ./colony
import ./grid { Cell }
import ./level { Level }
import ./puzzle { Puzzle }
import ./rocks
import ./setter

pub const last_number = 9999

pub type ReefNumber = Int where 1 <= it <= last_number

pub data ReefId { level: Level = :pool, number: ReefNumber = 1 }

pub data Reef { id: ReefId, puzzle: Puzzle, rock_centers: List<Cell> }

// The reef's name in an address, such as "lagoon-3".
pub fn ReefId.slug(self) -> Text { "{@level.name}-{@number}" }

pub fn ReefId.from_slug(slug: Str) -> ReefId? {
  (level, number) = slug.cut('-')
  ReefId { level: try Level.from_name(level), number: try ReefNumber.of(try (try number).to_int()) }
}

pub fn ReefId.title(self) -> Text { "{@level.title} {@number}" }

pub fn ReefId.build(self) -> Reef {
  var rng = random.stream(@number, Int(@level))
  grown = colony.grow(@level, edit rng)
  Reef {
    id: self,
    puzzle: setter.set_puzzle(grown, @level.most_counted),
    rock_centers: grown.rock_centers,
  }
}

pub fn Reef.rock_at(self, cell: Cell) -> Size? { rocks.rock_at(@rock_centers, @puzzle.worms, cell) }

// An empty cell for the sign with a rock's count: on the rock if there's room, clear of the worms'
// plumes and names if it can be, and otherwise near the rock's center.
pub fn Reef.sign_cell(self, rock: Int) -> Cell {
  worms = @puzzle.worms
  @id.level.seabed()
      .cells()
      .filter(cell => not worms.any(worm => worm.cell == cell))
      .min_by(
        cell => (
          @rock_at(cell) != some(rock),
          worms.count(worm => worm.cell.distance_to(cell) == 1 and worm.cell.r != cell.r),
          cell.distance_to(@rock_centers[rock]),
        )
      )
    else panic("the seabed is full of worms")
}
