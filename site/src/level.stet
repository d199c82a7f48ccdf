import ./grid { Seabed }

// `most_counted` is how many of a reef's touches may be given as counts alone.
pub table Level | title: Str | worms: Size | rocks: Size | columns: Int | rows: Int
    | most_counted: Int {
  pool   | "Tide pool" | 5  | 2 | 6  | 5 | 0
  lagoon | "Lagoon"    | 8  | 3 | 8  | 7 | 2
  shelf  | "Shelf"     | 12 | 4 | 10 | 7 | 3
  trench | "Trench"    | 16 | 5 | 11 | 9 | 16
}

pub fn Level.seabed(self) -> Seabed { Seabed { columns: @columns, rows: @rows } }

pub fn Level.deeper(self) -> Level? { Level.all.get(Int(self) + 1) }
