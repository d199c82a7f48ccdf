part of touch

pub proof fn jumpier_worms_duck_more(worms: [Worm], calm: [Reach], jumpy: [Reach], touched: Int) {
  require is_no_jumpier(calm, jumpy), calm.size == worms.size
  claim is_among(ducked_after(worms, calm, touched), ducked_after(worms, jumpy, touched))
  claim every rock: Int {
    count_on(worms, ducked_after(worms, calm, touched), rock)
      <= count_on(worms, ducked_after(worms, jumpy, touched), rock)
  }

  is_inside(worms, calm, wave_from(worms, calm, touched), jumpy, wave_from(worms, jumpy, touched))
}

pub proof fn known_ducked_did_duck(worms: [Worm], reaches: [Reach], touch: Touch) {
  require reaches.size == worms.size, touch.fits(worms, reaches)
  claim is_among(touch.known_ducked(worms), ducked_after(worms, reaches, touch.worm))
}

pub proof fn counts_add_up(worms: [Worm], ducked: [Bool], counts: [Int]) {
  require is_true_of(:counted(counts), worms, ducked)
  require every worm in worms { worm.rock < counts.size }
  claim counts.sum() == ducked.count(has_ducked => has_ducked)

  first_counts_add_up(worms, ducked, counts, counts.size)
}

proof fn first_counts_add_up(worms: [Worm], ducked: [Bool], counts: [Int], rocks: Int) {
  require is_true_of(:counted(counts), worms, ducked), 0 <= rocks <= counts.size
  claim counts[..rocks].sum()
    == range_list(0, worms.size).count(worm => worms[worm].rock < rocks and ducked[worm])

  if rocks > 0 { first_counts_add_up(worms, ducked, counts, rocks - 1) }
}
