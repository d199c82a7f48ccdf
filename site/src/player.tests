// What page tests share: ways to act as a player, and to read the page back.
import json
import test_tabs { BrowserTab, css, open_blank_tab }
import ./names { name_of }
import ./progress { Progress }

// With no address this opens Tide pool 1, which is laid out like this. Ada is given as 3, and the
// rest are Bo 1, Cleo 2, Dot 2 and Eli 4.
//
//     A . . . . B
//      . . . . .
//     . . . . C .
//      . D . . .
//     E . . . . .
pub fn open_game(address: Str = "/") -> BrowserTab {
  tab = open_blank_tab()
  tab.resize(1100, 700)
  tab.set_frame_rate(5)
  tab.visit(address)
  tab
}

pub const first_reefs_answer: [(Str, Str)] = [
  ("Bo", "1"), ("Cleo", "2"), ("Dot", "2"), ("Eli", "4"),
]

pub fn open_touch(reef: Str, name: Str, frame_rate: Int = 1) -> BrowserTab {
  tab = open_game("/?reef={reef}")
  tab.set_frame_rate(frame_rate)
  turn_to(tab, name)
  tab
}

// Lagoon 2, showing Bo's touch. Its counts are Coral 3 of Cleo, Dot, Eli and Fern, Amber 1 of Ada
// and Bo, and Violet 1 of Gus and Hal. In truth Cleo, Dot, Eli and Hal ducked.
pub fn open_bos_touch() -> BrowserTab { open_touch("lagoon-2", "Bo", frame_rate: 5) }

pub fn worm(name: Str) -> Text { css("#seabed button[aria-label^='{name},']") }

// The card for the touch of this worm, or a part of that card.
pub fn card(tab: BrowserTab, name: Str, part: Str = "") -> Text {
  index = touches_in(tab).find(name) else panic("{name} wasn't touched")
  css("#touch-{index} {part}".trim())
}

pub fn turn_to(tab: BrowserTab, name: Str) { tab.click(card(tab, name)) }

pub fn write(tab: BrowserTab, name: Str, button: Str) {
  tab.click(worm(name))
  tab.click(button)
}

pub fn write_all(tab: BrowserTab, entries: [(Str, Str)]) {
  for (name, button) in entries { write(tab, name, button) }
}

// These notes on Lagoon 2 are all true, and leave only Bo's to write.
pub fn solve_bos_touch(tab: BrowserTab) {
  write_all(tab, [
    ("Ada", "1"), ("Cleo", "2"), ("Dot", "4"), ("Eli", "3"), ("Gus", "1"), ("Hal", "4"),
  ])
}

pub fn start_over(tab: BrowserTab) {
  for button in ["Start over", "Clear it"] { tab.click(button) }
}

pub fn saved_in(tab: BrowserTab) -> Progress {
  json.try_decode<Progress>(tab.stored(:local, "tube-worms") else "") else panic("nothing is saved")
}

// What a screen reader is told of the worm.
pub fn about(tab: BrowserTab, name: Str) -> Text { tab.name_of(worm(name)) }

pub fn worm_count(tab: BrowserTab) -> Int { tab.count(css("#seabed button")) }

// Each worm's name, with what a screen reader is told of it.
fn about_all(tab: BrowserTab) -> List<(Text, Text)> {
  List.filled_by(worm_count(tab), index => (name_of(index), tab.name_of(css("#worm-{index}"))))
}

// The player's own notes, such as "Bo at most 2, Cleo 1".
pub fn notes_in(tab: BrowserTab) -> Text {
  about_all(tab)
    .filter_map(((name, said)) => {
      if said.contains("not known") or said.contains("given") { return none }
      "{name} {(try said.cut_text("distance ").1).cut(',').0}"
    })
    .join(", ")
}

// The marks on the touch that's shown, such as "Hal ducked".
pub fn marks_in(tab: BrowserTab) -> List<Text> {
  about_all(tab).filter_map(((name, said)) => {
    (mark, _) = (try said.cut_text("may have ducked, marked as ").1).cut_text(" (your guess)")
    "{name} {mark}"
  })
}

// Who was touched, on each card.
pub fn touches_in(tab: BrowserTab) -> List<Text> { tab.texts(css(".touch strong")) }

// Who was touched, on the card that's chosen.
pub fn touch_shown(tab: BrowserTab) -> Text {
  tab.texts(css(".touch[aria-pressed=true] strong")).join("")
}

pub fn verdicts_in(tab: BrowserTab) -> List<Text> { tab.texts(css(".verdict")) }

// The verdict on the card that's chosen.
pub fn verdict_in(tab: BrowserTab) -> Text {
  tab.texts(css(".touch[aria-pressed=true] .verdict")).join("")
}

// How the notes and marks stand with the touch of this worm, such as "Open, Clash".
pub fn card_of(tab: BrowserTab, name: Str) -> Text {
  tab.texts(card(tab, name, part: ".standing > span")).join(", ")
}

// All that the caption says below its heading.
pub fn caption_of(tab: BrowserTab) -> Text { tab.texts(css(".caption p")).join("") }

pub fn hint_in(tab: BrowserTab) -> Text { tab.texts(css(".hint span")).join("") }

// What the caption says of the limits that were just noted.
pub fn news_in(tab: BrowserTab) -> Text { tab.texts(css(".caption .limited")).join("") }

// The pad's buttons that are on.
pub fn pressed_in(tab: BrowserTab) -> List<Text> { tab.texts(css(".pad [aria-pressed=true]")) }
