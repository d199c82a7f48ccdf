// What the notes have yet to explain about a watched touch that's still open.
import ./alarm { Worm, spread }
import ./indexes { indexes_of }
import ./note { Note, calmest, jumpiest }
import ./touch { Touch, ducked_after }

// `ducked` are worms that the notes don't yet make duck, and `stayed` those that they still might.
pub data LooseEnds { ducked: List<Int>, stayed: List<Int> }

pub fn loose_ends_of(worms: [Worm], notes: [Note], touch: Touch) -> LooseEnds {
  known = touch.known_ducked(worms)
  explained = ducked_after(worms, calmest(notes), touch.worm)
  at_worst = spread(worms, jumpiest(notes), known)
  everyone = indexes_of(worms)
  LooseEnds {
    ducked: everyone.filter(worm => known[worm] and not explained[worm]),
    stayed: everyone.filter(worm => at_worst[worm] == some(1)),
  }
}
