part of clash

// If the notes, the counts and the marks are all true, the true wave lies between the two bounds.
proof fn truth_is_within_bounds(
  worms: [Worm],
  notes: [Note],
  touch: Touch,
  marks: [Mark?],
  reaches: [Reach],
) {
  require notes.size == worms.size, marks.size == worms.size, touch.is_complete(worms)

  spec bounds = bounds_of(worms, notes, touch, marks)
  spec truth = ducked_after(worms, reaches, touch.worm)
  spec is_possible =
    all_allow(notes, reaches) and touch.fits(worms, reaches) and all_true(marks, truth)
  claim if is_possible {
    has_no_worm_amiss(bounds) and every rock: Int {
      count_on(worms, bounds.sure, rock)
        <= count_on(worms, truth, rock)
        <= count_on(worms, bounds.reached, rock)
    }
  }

  if is_possible {
    plumes_are_true(worms, reaches, touch)
    is_inside(
      worms,
      calmest(notes),
      spread(worms, calmest(notes), bounds.is_in),
      reaches,
      wave_from(worms, reaches, touch.worm),
    )
    going_around_misses_nobody(worms, reaches, jumpiest(notes), touch.worm, bounds.is_out)
  }
}
