const source = Cell { q: 0, r: 0 }
const listener = Cell { q: 4, r: 0 }

test "an arc bows further to miss a worm that's in its way" {
  in_the_way = Cell { q: 2, r: 0 }
  expect (arc_between(source, listener, []).at(0.5) - center_of(in_the_way)).length() < 40.0
  expect (arc_between(source, listener, [in_the_way]).at(0.5) - center_of(in_the_way)).length()
    > 46.0
}

test "even the shortest arc runs from its source toward its listener" {
  for neighbor in source.neighbors() {
    arc = arc_between(source, neighbor, [source, neighbor])
    expect (arc.from - center_of(neighbor)).length()
      > (arc.to - center_of(neighbor)).length() + 12.0
  }
}
