import ./alarm { wave_from }
import ./layout { center_of, largest_name_size, plate_of }
import ./level { Level }
import ./note { exactly }
import ./reef { ReefId }

test "a plume is drawn out or ducked only if it truly was, and a solved reef leaves none pale" {
  for level in Level.all {
    for number in 1..=4 {
      puzzle = ReefId { level, number }.build().puzzle
      finished = puzzle.answer.map(reach => exactly(reach))
      for shown, touch in puzzle.touches {
        truth: List<Plume> = ducked_after(puzzle.worms, puzzle.answer, touch.worm)
          .map(has_ducked => if has_ducked { :ducked } else { :out })
        expect touch_scene(puzzle, finished, none, shown).worms.map(worm => worm.plume) == truth
        for index, worm in touch_scene(puzzle, puzzle.givens, none, shown).worms {
          expect worm.plume == truth[index] or (worm.plume == :pale and touch.is_counted())
        }
      }
    }
  }
}

// Lagoon 2's last touch is of Gus. It startles Hal beside him on Violet rock, and Eli on Coral.
test "signs give each rock's count, and count up through a replay" {
  puzzle = ReefId { level: :lagoon, number: 2 }.build().puzzle
  touch = puzzle.touches[4]
  scene = touch_scene(puzzle, puzzle.answer.map(reach => exactly(reach)), none, 4)
  expect scene.tallies.map(it => (it.rock, it.ducked, it.population))
    == [(0, 1, 4), (1, 0, 2), (2, 2, 2)]

  wave = wave_from(puzzle.worms, puzzle.answer, touch.worm)
  at_touch = scene.during(Playback { touched: touch.worm, wave, beat: 0 })
  expect at_touch.tallies.map(tally => tally.ducked) == [0, 0, 1]
  expect at_touch.sparks.map(arrow => (arrow.source, arrow.listener)) == [(6, 4), (6, 7)]
  expect scene.during(Playback { touched: touch.worm, wave, beat: 1 }).tallies == scene.tallies
}

test "distances from the selected worm are shown as far as any alarm can carry" {
  puzzle = ReefId {}.build().puzzle
  scene = calm_scene(puzzle, puzzle.givens, 4)
  expect List.filled_by(5, worm => scene.distance_from_selected(worm))
    == [some(4), none, none, some(2), some(0)]
}

test "every arrow starts at its source and ends at its listener" {
  puzzle = ReefId { level: each(Level.all) }.build().puzzle
  scene = calm_scene(puzzle, puzzle.answer.map(reach => exactly(reach)), none)
  expect scene.arrows.size >= puzzle.worms.size
  for arrow in scene.arrows {
    expect (arrow.arc.from - center_of(puzzle.worms[arrow.source].cell)).length() < 55.0

    // One that comes from below may stop at the listener's name.
    home = puzzle.worms[arrow.listener].cell
    just_ahead = arrow.arc.to + (center_of(home) - arrow.arc.to) * 0.2
    expect (arrow.arc.to - center_of(home)).length() < 55.0
      or plate_of(home, 7, largest_name_size).covers(just_ahead)
  }
}

// Ada is touched, and startles Eli, who startles Dot. Bo and Cleo stay out.
test "an arrow is live from a worm that ducked, and wrong if its listener then stayed out" {
  puzzle = ReefId {}.build().puzzle
  scene = touch_scene(puzzle, [exactly(3), Note {}, exactly(3), Note {}, exactly(2)], none, 0)
  expect scene.arrows.map(arrow => (arrow.source, arrow.listener, scene.style_of(arrow)))
    == [(1, 2, :idle), (3, 0, :live), (3, 2, :wrong), (3, 4, :live)]
}
