// Everything that the picture shows, worked out apart from how it's painted. The puzzle's answer is
// only read to tell whether the reef is finished, so the picture can't give it away.
import ./alarm { Wave, Worm, ducked_in, spread }
import ./arc { Arc, arc_between }
import ./arrows { Arrow, arrows_under }
import ./grid { Cell }
import ./mark { Mark }
import ./note { Note, calmest }
import ./puzzle { Puzzle }
import ./touch { Plume, Touch, count_on, ducked_after, plumes_are_true, population_of, watch_touch }
import ./verdict { Conflict, Verdict, judge }

// `passes_alarm` is true if the worm is known to have ducked, or the notes say that it must have.
pub data WormLook {
  cell: Cell,
  rock: Int,
  note: Note,
  is_given: Bool,
  plume: Plume = :out,
  passes_alarm: Bool = false,
  mark: Mark? = none,
}

pub data ArrowLook { source: Int, listener: Int, arc: Arc }

// An arrow is live if the alarm passed along it, and wrong if it should have and didn't.
pub type ArrowStyle = idle | live | wrong

pub data Tally { rock: Int, ducked: Int, population: Int }

pub data Scene {
  worms: List<WormLook>,
  arrows: List<ArrowLook>,
  selected: Int?,
  touched: Int? = none,
  tallies: List<Tally> = [],
  verdict: Verdict = :open,
  clash: Conflict? = none,
  is_replay: Bool = false,

  // The way that a hint supposes the alarm to go.
  chain: List<ArrowLook> = [],

  // The arrows that the alarm is traveling along at this moment of a replay.
  sparks: List<ArrowLook> = [],
}

// A moment in a replay. The beat is -1 until the worm is touched.
pub data Playback { touched: Int, wave: Wave, beat: Int }

// The reef with every plume out.
pub fn calm_scene(puzzle: Puzzle, notes: [Note], selected: Int?) -> Scene {
  worms = List.filled_by(notes.size, worm => WormLook {
    cell: puzzle.worms[worm].cell,
    rock: puzzle.worms[worm].rock,
    note: notes[worm],
    is_given: puzzle.is_given(worm),
  })

  Scene { worms, arrows: looks_of(arrows_under(puzzle.worms, notes), worms), selected }
}

fn looks_of(arrows: [Arrow], worms: [WormLook]) -> List<ArrowLook> {
  cells = worms.map(worm => worm.cell)
  arrows.map(arrow => ArrowLook {
    source: arrow.source,
    listener: arrow.listener,
    arc: arc_between(cells[arrow.source], cells[arrow.listener], cells),
  })
}

// The reef just after one of its touches. Wrong notes can give the right counts, so the notes only
// say who the counts stand for once the whole reef is solved.
pub fn touch_scene(puzzle: Puzzle, notes: [Note], selected: Int?, shown: Int) -> Scene {
  require notes.size == puzzle.worms.size, 0 <= shown < puzzle.touches.size

  spec truth = ducked_after(puzzle.worms, puzzle.answer, puzzle.touches[shown].worm)
  spec is_watched = puzzle.touches[shown].sighting is :seen(_)

  // Each sign has how many truly ducked on its rock, and how many live there.
  claim every rock, tally in result.tallies {
    tally.rock == rock
      and tally.ducked == count_on(puzzle.worms, truth, rock)
      and tally.population == population_of(puzzle.worms, rock)
  }

  claim if not is_watched {
    every worm in puzzle.worms { worm.rock < result.tallies.size }
  }

  // Whatever the notes say, a plume is as it truly was, or pale.
  claim result.worms.size == puzzle.worms.size
  claim every worm, look in result.worms {
    look.plume != if truth[worm] { :out } else { :ducked }
  }

  claim if is_watched or puzzle.is_solved_by(notes) {
    every look in result.worms { look.plume != :pale }
  }

  // Until then, each is as the touch shows it, so the pale worms are those that can be marked.
  claim if not puzzle.is_solved_by(notes) {
    every worm, look in result.worms { look.plume == puzzle.plumes_on(shown)[worm] }
  }

  touch = puzzle.touches[shown]
  var scene = calm_scene(puzzle, notes, selected)
  scene.touched = touch.worm
  scene.tallies = tallies_of(puzzle.worms, touch)
  scene.verdict = judge(puzzle.worms, notes, touch)

  // On a solved reef, every touch is shown as if it had been watched.
  known = if puzzle.is_solved_by(notes) {
    watch_touch(puzzle.worms, calmest(notes), touch.worm)
  } else {
    touch
  }

  proof plumes_are_true(puzzle.worms, puzzle.answer, known)
  plumes = known.plumes(puzzle.worms)
  must_duck = ducked_in(spread(puzzle.worms, calmest(notes), plumes.map(it => it == :ducked)))
  for index in 0..puzzle.worms.size {
    edit look = scene.worms[index]
    look.plume = plumes[index]
    look.passes_alarm = must_duck[index] and look.plume != :out
  }

  scene
}

// The same reef with a touch's marks. They only show on pale plumes, so a solved reef has none.
pub fn Scene.with_marks(self, marks: [Mark?], clash: Conflict?) -> Scene {
  require marks.size == @worms.size
  claim identical(result, Scene { ..self, clash, worms: result.worms })
    and result.worms.size == @worms.size
  claim every worm, look in @worms {
    result.worms[worm]
      == WormLook { ..look, mark: if look.plume == :pale { marks[worm] } else { none } }
  }

  var scene = Scene { ..self, clash }
  for index, mark in marks {
    edit look = scene.worms[index]
    look.mark = if look.plume == :pale { mark } else { none }
  }

  scene
}

pub fn Scene.with_chain(self, chain: [Arrow]) -> Scene {
  Scene { ..self, chain: looks_of(chain, @worms) }
}

// The same reef partway through a replay. Its signs count up as the worms duck.
pub fn Scene.during(self, playback: Playback) -> Scene {
  claim result.worms.size == @worms.size
  claim every worm, ducks_on in playback.wave {
    result.worms.get(worm)?.plume
      == some(if ducks_on is some(at) and at <= playback.beat { Plume.ducked } else { Plume.out })
  }

  claim every worm in 0..playback.wave.size { result.worms[worm].mark is none }

  Playback { touched, wave, beat } = playback
  var scene = Scene { ..self, touched, clash: none, is_replay: true }
  for index, ducks_on in wave {
    edit look = scene.worms[index]
    look.passes_alarm = ducks_on is some(at) and at <= beat
    look.plume = if look.passes_alarm { :ducked } else { :out }
    look.mark = none
  }

  for edit tally in scene.tallies {
    tally.ducked = scene.worms.count(worm => worm.rock == tally.rock and worm.plume == :ducked)
  }

  scene.sparks = @arrows.filter(
    arrow => wave[arrow.source] == some(beat) and wave[arrow.listener] == some(beat + 1)
  )
  scene
}

// One for each rock if the touch was counted, and none if it was watched.
pub fn tallies_of(worms: [Worm], touch: Touch) -> List<Tally> {
  :counted(counts) = touch.sighting else return []
  List.filled_by(counts.size, rock => Tally {
    rock,
    ducked: counts[rock],
    population: population_of(worms, rock),
  })
}

pub fn Scene.style_of(self, arrow: ArrowLook) -> ArrowStyle {
  if not @worms[arrow.source].passes_alarm { return :idle }
  if @worms[arrow.listener].plume == :out and @verdict is :broken(_) { :wrong } else { :live }
}

// The conflict or the clash that the picture points to.
fn Scene.trouble(self) -> Conflict? {
  if @verdict is :broken(conflict) { conflict } else { @clash }
}

pub fn Scene.worm_in_trouble(self) -> Int? {
  match try @trouble() {
    :would_duck(worm, _) | :would_stay(worm) => worm
    else => none
  }
}

pub fn Scene.rock_in_trouble(self) -> Int? {
  match try @trouble() {
    :too_many(rock, _, _) | :too_few(rock, _, _) => rock
    else => none
  }
}

// This is none if no worm is selected, or if the two are too far apart ever to startle each other.
pub fn Scene.distance_from_selected(self, worm: Int) -> Int? {
  distance = @worms[try @selected].cell.distance_to(@worms[worm].cell)
  if distance <= 4 { distance } else { none }
}
