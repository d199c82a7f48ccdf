import ./reef { ReefId }

const source = Cell { q: 0, r: 0 }
const listener = Cell { q: 4, r: 0 }

test "an arc bows further to miss a worm that's in its way" {
  in_the_way = Cell { q: 2, r: 0 }
  expect (arc_between(source, listener, []).at(0.5) - center_of(in_the_way)).length() < 40.0
  expect (arc_between(source, listener, [in_the_way]).at(0.5) - center_of(in_the_way)).length()
    > 46.0
}

test "even the shortest arc runs from its source toward its listener" {
  for neighbor in source.neighbors() {
    arc = arc_between(source, neighbor, [source, neighbor])
    expect (arc.from - center_of(neighbor)).length()
      > (arc.to - center_of(neighbor)).length() + 12.0
  }
}

test "between neighbors, each head is clear of both worms and their names, and of the other" {
  for neighbor in source.neighbors() {
    there = arc_between(source, neighbor, [source, neighbor])
    back = arc_between(neighbor, source, [source, neighbor])
    expect not there.has_head_on([widest_plate(source), widest_plate(neighbor)])
    expect not there.has_head_on_worm(source)
    expect (there.at(0.5) - back.at(0.5)).length() > longest_head
  }
}

// A few crowded spots have no room for one. There it's painted on top.
test "hardly any arrow that a large reef could have puts its head on another worm or a name" {
  set_time_limit(120s)
  var arrows = 0, crowded = 0
  for number in 1..=20 {
    cells = ReefId { level: :trench, number }.build().puzzle.worms.map(worm => worm.cell)
    for from in cells {
      for to in cells.filter(cell => 1 <= cell.distance_to(from) <= 4) {
        arc = arc_between(from, to, cells)
        expect not arc.has_head_on([widest_plate(to)])
        arrows += 1
        crowded += Int(cells.any(cell => cell != to and arc.has_head_on_worm(cell)))
      }
    }
  }

  expect crowded * 500 < arrows
}
