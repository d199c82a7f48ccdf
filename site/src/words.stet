// The game's sentences and labels.
import ./alarm { Worm }
import ./indexes { indexes_of }
import ./loose_ends { LooseEnds, loose_ends_of }
import ./mark { Mark }
import ./names { name_of, rock_of }
import ./note { Note }
import ./scene { Scene }
import ./touch { Touch }
import ./verdict { Conflict, Verdict }

// A note as it's written on a tube.
pub fn symbol_for(note: Note) -> Text {
  if note.is_blank() { return "?" }
  if note.is_exact() { return "{note.least}" }
  if note.least == 1 { return "≤{note.most}" }
  if note.most == 4 { "≥{note.least}" } else { "{note.least}–{note.most}" }
}

pub fn words_for(note: Note) -> Text {
  if note.is_blank() { return "not known" }
  if note.is_exact() { return "{note.least}" }
  if note.least == 1 { return "at most {note.most}" }
  if note.most == 4 { "at least {note.least}" } else { "{note.least} or {note.most}" }
}

// What the picture shows of one worm, for someone who can't see it.
pub fn describe_worm(scene: Scene, index: Int) -> Text {
  worm = scene.worms[index]
  var parts: List<Text> = [
    name_of(index),
    "{rock_of(worm.rock).title} rock",
    "distance {words_for(worm.note)}",
  ]
  if worm.is_given { parts.push("given") }
  if scene.touched == some(index) { parts.push("touched") }
  parts.push(match worm.plume {
    :out => "out"
    :ducked => "ducked"
    :pale => "may have ducked"
  })

  if worm.mark is some(mark) { parts.push("marked as {mark.words} (your guess)") }
  sources = scene.arrows.filter(arrow => arrow.listener == index).map(arrow => arrow.source)
  if not sources.is_empty() { parts.push("startled by {list_of(sources)}") }
  if scene.chain.first_where(arrow => arrow.listener == index) is some(link) {
    parts.push("the hint supposes {name_of(link.source)} would startle it")
  }

  parts.join(", ")
}

// The worms' names, as in "Ada, Bo and Cleo".
pub fn list_of(worms: [Int]) -> Text {
  if worms.is_empty() { "nobody" } else { joined(worms.map(worm => name_of(worm)), "and") }
}

// The same for a sentence that denies something of them all, as in "Ada, Bo or Cleo".
pub fn any_of(worms: [Int]) -> Text { joined(worms.map(worm => name_of(worm)), "or") }

fn joined(items: [Text], conjunction: Str) -> Text {
  (others, last) = (items[..items.size - 1], items[items.size - 1])
  if others.is_empty() { last } else { "{others.join(", ")} {conjunction} {last}" }
}

// The worms that were seen to duck, apart from the one that was touched.
pub fn followers_of(touch: Touch) -> List<Int> {
  :seen(ducked) = touch.sighting else return []
  indexes_of(ducked).filter(worm => ducked[worm] and worm != touch.worm)
}

pub fn describe_touch(touch: Touch) -> Text { describe_wave(touch.worm, touch.total()) }

pub fn describe_wave(touched: Int, total: Int) -> Text {
  others = if total == 1 {
    "nobody else"
  } else {
    (total - 1).with_noun("other worm", "other worms")
  }

  "{name_of(touched)} was touched, and {others} ducked."
}

pub fn describe_verdict(worms: [Worm], notes: [Note], touch: Touch, verdict: Verdict) -> Text {
  match verdict {
    :open if touch.is_counted() => {
      signs = "The signs count who ducked on each rock, {name_of(touch.worm)} included."
      "{signs} A pale worm may be in or out."
    }
    :open => describe_loose_ends(loose_ends_of(worms, notes, touch))
    :solved if touch.is_counted() =>
      "Solved: your notes give just these counts. The replay follows your notes."
    :solved => "Solved: your notes give just this result."
    :broken(conflict) => "By your notes {describe_conflict(conflict)}."
  }
}

pub fn describe_conflict(conflict: Conflict) -> Text {
  match conflict {
    :would_duck(worm, startler) =>
      "{name_of(startler)} would startle {name_of(worm)}, but {name_of(worm)} stayed out"
    :would_stay(worm) => "the alarm can't reach {name_of(worm)}, but {name_of(worm)} ducked"
    :too_many(rock, at_least, counted) => describe_excess(rock, at_least, counted)
    :too_few(rock, at_most, counted) => {
      few: Text = if at_most == 0 { "none" } else { "at most {at_most}" }
      "{few} could duck on {rock_of(rock).title} rock, but {counted} did"
    }
  }
}

pub fn describe_excess(rock: Int, at_least: Int, counted: Int, named: [Int] = []) -> Text {
  names: Text = if named.is_empty() { "" } else { " ({list_of(named)})" }
  few: Text = if counted == 0 { "none" } else { "only {counted}" }
  "at least {at_least} would duck on {rock_of(rock).title} rock{names}, but {few} did"
}

pub fn describe_clash(clash: Conflict, marks: [Mark?], verdict: Verdict) -> Text {
  trouble: Text = match clash {
    :would_duck(worm, startler) if marks[worm] is not none =>
      "{name_of(startler)} would startle {name_of(worm)}, who is marked as stayed out"
    :would_stay(worm) if marks[worm] is not none =>
      "the alarm can't reach {name_of(worm)}, who is marked as ducked"
    else => describe_conflict(clash)
  }

  if verdict == :solved {
    "Solved, with a clash: by your notes and marks {trouble}. The replay follows your notes."
  } else {
    "Clash: by your notes and marks {trouble}."
  }
}

// `left` has a number for each rock.
pub fn describe_left_to_place(left: [Int]) -> Text {
  var parts = List<Text>()
  for rock, count in left {
    if count > 0 { parts.push("{count} on {rock_of(rock).title} rock") }
  }

  if parts.is_empty() { return "No ducked worms are left to place on any rock." }
  if parts.size < left.size { parts.push("none elsewhere") }
  "Ducked worms left to place: {joined(parts, "and")}."
}

fn describe_loose_ends(ends: LooseEnds) -> Text {
  var questions = List<Text>()
  if not ends.ducked.is_empty() { questions.push("why {short_list_of(ends.ducked)} ducked") }
  if not ends.stayed.is_empty() {
    questions.push("why {short_list_of(ends.stayed)} stayed out")
  }

  "Your notes have yet to explain {questions.join(", and ")}."
}

fn short_list_of(worms: [Int]) -> Text {
  if worms.size <= 3 {
    list_of(worms)
  } else {
    "{name_of(worms[0])}, {name_of(worms[1])} and {worms.size - 2} more"
  }
}
