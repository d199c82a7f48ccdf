part of touch

pub proof fn jumpier_worms_duck_more(worms: [Worm], calm: [Reach], jumpy: [Reach], touched: Int) {
  require is_no_jumpier(calm, jumpy), calm.size == worms.size
  claim is_among(ducked_after(worms, calm, touched), ducked_after(worms, jumpy, touched))
  claim every rock: Int {
    count_on(worms, ducked_after(worms, calm, touched), rock)
      <= count_on(worms, ducked_after(worms, jumpy, touched), rock)
  }

  is_inside(worms, calm, wave_from(worms, calm, touched), jumpy, wave_from(worms, jumpy, touched))
  counts_grow(worms, ducked_after(worms, calm, touched), ducked_after(worms, jumpy, touched))
}

pub proof fn more_worms_count_for_more(worms: [Worm], fewer: [Bool], more: [Bool], rock: Int) {
  require is_among(fewer, more), fewer.size == worms.size
  claim count_on(worms, fewer, rock) <= count_on(worms, more, rock)
  claim if count_on(worms, fewer, rock) == count_on(worms, more, rock) {
    every worm in 0..worms.size {
      if worms[worm].rock == rock and more[worm] { fewer[worm] }
    }
  }
}

pub proof fn known_ducked_did_duck(worms: [Worm], reaches: [Reach], touch: Touch) {
  require reaches.size == worms.size, touch.fits(worms, reaches)
  claim is_among(touch.known_ducked(worms), ducked_after(worms, reaches, touch.worm))

  ducked = ducked_after(worms, reaches, touch.worm)
  prove every worm in 0..worms.size {
    if touch.known_ducked(worms)[worm] { ducked[worm] }
  } by {
    more_worms_count_for_more(worms, ducked, List.filled(worms.size, true), worms[worm].rock)
  }
}

pub proof fn counts_grow(worms: [Worm], fewer: [Bool], more: [Bool]) {
  require is_among(fewer, more), fewer.size == worms.size
  claim every rock: Int { count_on(worms, fewer, rock) <= count_on(worms, more, rock) } by {
    more_worms_count_for_more(worms, fewer, more, rock)
  }
}
