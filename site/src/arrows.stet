// Who would startle whom under the player's notes.
import ./alarm { Reach, Worm, startles }
import ./note { Note, calmest }

pub data Arrow { source: Int, listener: Int }

// An arrow is drawn once the listener's note makes it certain. So a worm with no note has arrows
// only from the cells beside it, since no reach is less than 1.
pub fn arrows_under(worms: [Worm], notes: [Note]) -> List<Arrow> {
  require notes.size == worms.size
  claim every source in 0..worms.size {
    every listener in 0..worms.size {
      result.has(Arrow { source, listener })
        == (source != listener
          and worms[source].cell.distance_to(worms[listener].cell) <= notes[listener].least)
    }
  }

  claim every arrow in result {
    0 <= arrow.source < worms.size and 0 <= arrow.listener < worms.size
  }

  least = calmest(notes)
  var arrows = List<Arrow>()
  for source in 0..worms.size {
    for listener in 0..worms.size {
      invariant has_arrows_before(worms, least, arrows, source, listener)

      if startles(worms, least, source, listener) { arrows.push(Arrow { source, listener }) }
    }
  }

  arrows
}

spec fn has_arrows_before(
  worms: [Worm],
  least: [Reach],
  arrows: [Arrow],
  source: Int,
  listener: Int,
) -> Bool {
  every arrow: Arrow {
    arrows.has(arrow)
      == (0 <= arrow.source < worms.size
        and 0 <= arrow.listener < worms.size
        and (arrow.source < source or (arrow.source == source and arrow.listener < listener))
        and startles(worms, least, arrow.source, arrow.listener))
  }
}
