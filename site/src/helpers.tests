import ./alarm { Reach, Worm }
import ./grid { Cell }
import ./note { Note }
import ./steering { Direction, next_toward }
import ./touch { Touch, count_touch, watch_touch }

// Worms along one row, each given as its column and its rock.
pub fn in_a_row(places: [(Int, Size)]) -> List<Worm> {
  places.map(((column, rock)) => Worm { cell: Cell { q: column, r: 0 }, rock })
}

// Every list of reaches that the notes allow.
pub fn every_filling(notes: [Note]) -> List<List<Reach>> {
  var fillings: List<List<Reach>> = [[]]
  for note in notes {
    var longer = List<List<Reach>>()
    for filling in fillings {
      for reach in note.least..=note.most { longer.push(filling + [reach]) }
    }

    fillings = longer
  }

  fillings
}

// `moves` has, for each worm, those that one move leads to.
pub fn all_lead_to_all(moves: [List<Int>]) -> Bool {
  for start in 0..moves.size {
    var reached = Set.of([start])
    var waiting: List<Int> = [start]
    while waiting.pop() is some(from) {
      for next in moves[from] {
        if not reached.has(next) { waiting.push(next) }
        reached.add(next)
      }
    }

    if reached.size < moves.size { return false }
  }

  true
}

pub fn keys_lead_everywhere_on(cells: [Cell]) -> Bool {
  all_lead_to_all(
    List.filled_by(cells.size, from => Direction.all.filter_map(it => next_toward(cells, from, it)))
  )
}

type Spot = Int where 0 <= it <= 5

pub data Sample { q: Spot, r: Spot, is_on_second_rock: Bool, reach: Reach, note: Note }

// A colony for tests to generate, which is small enough to try every filling of its notes.
pub data SmallColony { samples: [Sample; 4] }

pub fn SmallColony.worms(self) -> List<Worm> {
  @samples.map(it => Worm { cell: Cell { q: it.q, r: it.r }, rock: Int(it.is_on_second_rock) })
}

pub fn SmallColony.reaches(self) -> List<Reach> { @samples.map(it => it.reach) }
pub fn SmallColony.notes(self) -> List<Note> { @samples.map(it => it.note) }

pub fn SmallColony.touches(self) -> List<Touch> {
  [watch_touch(@worms(), @reaches(), 0), count_touch(@worms(), @reaches(), 1, 2)]
}
