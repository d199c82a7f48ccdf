import ./alarm { Worm }
import ./grid { Cell }

// Worms along one row, each given as its column and its rock.
pub fn in_a_row(places: [(Int, Size)]) -> List<Worm> {
  places.map(((column, rock)) => Worm { cell: Cell { q: column, r: 0 }, rock })
}
