part of touch

pub proof fn jumpier_worms_duck_more(worms: [Worm], calm: [Reach], jumpy: [Reach], touched: Int) {
  require is_no_jumpier(calm, jumpy), calm.size == worms.size
  claim is_among(ducked_after(worms, calm, touched), ducked_after(worms, jumpy, touched))
  claim every rock: Int {
    count_on(worms, ducked_after(worms, calm, touched), rock)
      <= count_on(worms, ducked_after(worms, jumpy, touched), rock)
  }

  is_inside(worms, calm, wave_from(worms, calm, touched), jumpy, wave_from(worms, jumpy, touched))
}

pub proof fn known_ducked_did_duck(worms: [Worm], reaches: [Reach], touch: Touch) {
  require reaches.size == worms.size, touch.fits(worms, reaches)
  claim is_among(touch.known_ducked(worms), ducked_after(worms, reaches, touch.worm))
}

pub proof fn counts_add_up(worms: [Worm], ducked: [Bool], counts: [Int]) {
  require is_true_of(:counted(counts), worms, ducked)
  require every worm in worms { worm.rock < counts.size }
  claim counts.sum() == ducked.count(has_ducked => has_ducked)

  first_counts_add_up(worms, ducked, counts, counts.size)
}

proof fn first_counts_add_up(worms: [Worm], ducked: [Bool], counts: [Int], rocks: Int) {
  require is_true_of(:counted(counts), worms, ducked), 0 <= rocks <= counts.size
  claim counts[..rocks].sum()
    == range_list(0, worms.size).count(worm => worms[worm].rock < rocks and ducked[worm])

  if rocks > 0 { first_counts_add_up(worms, ducked, counts, rocks - 1) }
}

// A worm that's shown as ducked or out truly was. One that ducked unseen leaves its rock a count to
// spare, so it's pale.
pub proof fn plumes_are_true(worms: [Worm], reaches: [Reach], touch: Touch) {
  require reaches.size == worms.size, touch.is_complete(worms), touch.fits(worms, reaches)

  spec truth = ducked_after(worms, reaches, touch.worm)
  claim every worm in 0..worms.size {
    touch.plumes(worms)[worm] != if truth[worm] { :out } else { :ducked }
  } by {
    known_ducked_did_duck(worms, reaches, touch)
    one_more_counts_more(worms, touch.known_ducked(worms), truth, worm)
  }
}

proof fn one_more_counts_more(worms: [Worm], fewer: [Bool], more: [Bool], worm: Int) {
  require is_among(fewer, more), more.size == worms.size, 0 <= worm < worms.size
  claim if more[worm] and not fewer[worm] {
    count_on(worms, fewer, worms[worm].rock) < count_on(worms, more, worms[worm].rock)
  }
}
