// A reef is known by its level and its number, which always give the same puzzle.
import random
import ./colony
import ./grid { Cell }
import ./level { Level }
import ./puzzle { Puzzle }
import ./rocks
import ./setter

pub const last_number = 9999

pub type ReefNumber = Int where 1 <= it <= last_number

pub data ReefId { level: Level = :pool, number: ReefNumber = 1 }

pub data Reef { id: ReefId, puzzle: Puzzle, rock_centers: List<Cell> }

// The reef's name in an address, such as "lagoon-3".
pub fn ReefId.slug(self) -> Text { "{@level.name}-{@number}" }

pub fn ReefId.from_slug(slug: Str) -> ReefId? {
  (level, number) = slug.cut('-')
  ReefId { level: try Level.from_name(level), number: try ReefNumber.of(try (try number).to_int()) }
}

// So no two reefs share an address, or a place for their saved notes.
pub proof fn slug_names_its_reef(id: ReefId) { claim ReefId.from_slug(id.slug()) == some(id) }

pub fn ReefId.title(self) -> Text { "{@level.title} {@number}" }

pub fn ReefId.build(self) -> Reef {
  claim result.id == self and setter.gives_just_the_hidden(result.puzzle)

  var rng = random.stream(@number, Int(@level))
  grown = colony.grow(@level, edit rng)
  Reef {
    id: self,
    puzzle: setter.set_puzzle(grown, @level.most_counted),
    rock_centers: grown.rock_centers,
  }
}

pub fn Reef.rock_at(self, cell: Cell) -> Size? { rocks.rock_at(@rock_centers, @puzzle.worms, cell) }

// For each rock, the cell for the sign with its count.
pub fn Reef.sign_cells(self) -> List<Cell> {
  claim result.size == @rock_centers.size

  // No sign is in a worm's cell, or in another sign's.
  claim every worm in @puzzle.worms { not result.has(worm.cell) }
  claim every rock, cell in result { not result[..rock].has(cell) }

  homes = @puzzle.worms.map(worm => worm.cell)
  empty = @id.level.seabed().cells().filter(cell => not homes.has(cell))
  var signs = List<Cell>()
  for rock in 0..@rock_centers.size {
    best = empty.filter(cell => not signs.has(cell)).min_by(cell => @drawbacks(homes, rock, cell))
    signs.push(best else panic("the seabed is full of worms"))
  }

  signs
}

// A sign goes on its rock, or as near as it can if worms fill that. Then it's best in the way of
// as little as can be, and near the rock's center.
fn Reef.drawbacks(self, homes: [Cell], rock: Int, cell: Cell) -> (Int, Int, Int) {
  from_center = cell.distance_to(@rock_centers[rock])
  straying = if @rock_at(cell) == some(rock) { 0 } else { 1 + from_center }
  (straying, crowding(homes, cell), from_center)
}

// How many plumes, names and possible arrows a sign in this cell might cover.
fn crowding(homes: [Cell], cell: Cell) -> Int {
  var covered = homes.count(home => home.distance_to(cell) == 1 and home.r != cell.r)
  for index, home in homes {
    covered += homes[..index].count(
      other => home.distance_to(cell) + cell.distance_to(other) == min(home.distance_to(other), 4)
    )
  }

  covered
}
