// The worms behind a step that's about a rock's count, under the distance that the step rules out.
import ./alarm { Reach, Worm, is_wave, spread, startler_of }
import ./arrows { Arrow }
import ./indexes { indexes_of }
import ./note { Note, calmest, jumpiest }
import ./solver { Step, supposing }
import ./touch { Touch, ducked_after }

// `named` are the rock's worms that would duck, if that's too many, or that the alarm couldn't
// reach, if it's too few. `chain` is how the alarm would get to those that would duck.
pub data Supposition { named: List<Int> = [], chain: List<Arrow> = [] }

pub fn supposition_of(worms: [Worm], notes: [Note], touch: Touch, step: Step) -> Supposition {
  everyone = indexes_of(worms)
  match step.conflict {
    :too_many(rock, _, _) => {
      least = supposing(calmest(notes), step.worm, step.ruled_out)
      wave = spread(worms, least, touch.known_ducked(worms))
      named = everyone.filter(worm => worms[worm].rock == rock and wave[worm] is not none)
      Supposition { named, chain: chain_to(worms, least, wave, named) }
    }
    :too_few(rock, _, _) => {
      most = supposing(jumpiest(notes), step.worm, step.ruled_out)
      reached = ducked_after(worms, most, touch.worm)
      Supposition { named: everyone.filter(worm => worms[worm].rock == rock and not reached[worm]) }
    }
    else => Supposition {}
  }
}

// One way to each of the worms from those that ducked first.
fn chain_to(worms: [Worm], reaches: [Reach], wave: [Int?], ends: [Int]) -> List<Arrow> {
  proved require is_wave(worms, reaches, wave)

  var chain = List<Arrow>()
  for end in ends {
    var listener = end
    while wave[listener] is some(beat) and beat != 0 {
      source = startler_of(worms, reaches, wave, listener)
      chain.push_unique(Arrow { source, listener })
      listener = source
    }
  }

  chain
}
