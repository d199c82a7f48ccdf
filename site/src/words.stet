// The game's sentences and labels.
import ./names { name_of, rock_of }
import ./note { Note }
import ./scene { Scene }

// A note as it's written on a tube.
pub fn symbol_for(note: Note) -> Text {
  if note.is_blank() { return "?" }
  if note.is_exact() { return "{note.least}" }
  if note.least == 1 { return "≤{note.most}" }
  if note.most == 4 { "≥{note.least}" } else { "{note.least}–{note.most}" }
}

pub fn words_for(note: Note) -> Text {
  if note.is_blank() { return "not known" }
  if note.is_exact() { return "{note.least}" }
  if note.least == 1 { return "at most {note.most}" }
  if note.most == 4 { "at least {note.least}" } else { "{note.least} or {note.most}" }
}

// What the picture shows of one worm, for someone who can't see it.
pub fn describe_worm(scene: Scene, index: Int) -> Text {
  worm = scene.worms[index]
  var parts: List<Text> = [
    name_of(index),
    "{rock_of(worm.rock).title} rock",
    "distance {words_for(worm.note)}",
  ]
  if worm.is_given { parts.push("given") }
  sources = scene.arrows.filter(arrow => arrow.listener == index).map(arrow => arrow.source)
  if not sources.is_empty() { parts.push("startled by {list_of(sources)}") }
  parts.join(", ")
}

// The worms' names, as in "Ada, Bo and Cleo".
pub fn list_of(worms: [Int]) -> Text {
  last = name_of(worms.last() else return "nobody")
  others = worms[..worms.size - 1].map(worm => name_of(worm))
  if others.is_empty() { last } else { "{others.join(", ")} and {last}" }
}
