// What page tests share: ways to act as a player, and to read the reef back.
import json
import test_tabs { BrowserTab, TestColor, css, open_blank_tab, wait }
import ./layout { Point }
import ./names { name_of }
import ./progress { Progress }

pub fn open_game(address: Str = "/") -> BrowserTab {
  tab = open_blank_tab()
  tab.resize(1100, 700)
  tab.set_frame_rate(5)
  tab.visit(address)
  tab
}

pub fn worm(name: Str) -> Text { css("#seabed button[aria-label^='{name},']") }

// What a screen reader is told of the worm.
pub fn about(tab: BrowserTab, name: Str) -> Text { tab.name_of(worm(name)) }

pub fn write(tab: BrowserTab, name: Str, button: Str) {
  tab.click(worm(name))
  tab.click(button)
}

pub fn turn_to(tab: BrowserTab, name: Str) {
  index = tab.texts(css(".touch strong")).find(name) else panic("{name} wasn't touched")
  tab.click(css("#touch-{index}"))
}

pub fn start_over(tab: BrowserTab) {
  for button in ["Start over", "Clear it"] { tab.click(button) }
}

pub fn saved_in(tab: BrowserTab) -> Progress {
  json.try_decode<Progress>(tab.stored(:local, "tube-worms") else "") else panic("nothing is saved")
}

// Who was touched, on the card that's chosen.
pub fn touch_shown(tab: BrowserTab) -> Text {
  tab.texts(css(".touch[aria-pressed=true] strong")).join("")
}

// The canvas's color at a point that's measured, in cells, from the middle of a worm's button.
pub fn color_near(tab: BrowserTab, name: Str, right: F64, down: F64) -> TestColor {
  wait(800ms)
  colors_near(tab, name, [Point { x: right, y: down }])[0]
}

// The same for several points, in the frame that's there now. Each color is given as it would look
// over black, since the sand is nearly clear.
pub fn colors_near(tab: BrowserTab, name: Str, points: [Point]) -> List<TestColor> {
  canvas = tab.bounding_box(css("main > canvas"))
  box = tab.bounding_box(worm(name))
  points.map(point => {
    color = tab.color_at(
      css("main > canvas"),
      box.x - canvas.x + box.width * (0.5 + point.x),
      box.y - canvas.y + box.height / 2.0 + box.width * point.y,
    )
    TestColor {
      r: color.r * color.a / 255,
      g: color.g * color.a / 255,
      b: color.b * color.a / 255,
      a: 255,
    }
  })
}

pub fn brightness(color: TestColor) -> Int { max(color.r, max(color.g, color.b)) }

// Lagoon 2, showing Bo's touch. Its counts are Coral 3 of Cleo, Dot, Eli and Fern, Amber 1 of Ada
// and Bo, and Violet 1 of Gus and Hal. In truth Cleo, Dot, Eli and Hal ducked.
pub fn open_bos_touch() -> BrowserTab {
  tab = open_game("/?reef=lagoon-2")
  tab.click(css("#touch-3"))
  tab
}

// The marks that a screen reader is told of, such as "Hal ducked".
pub fn marks_in(tab: BrowserTab) -> List<Text> {
  List.filled_by(tab.count(css("#seabed button")), index => index).filter_map(index => {
    said = tab.name_of(css("#worm-{index}"))
    (mark, _) = (try said.cut_text("may have ducked, marked as ").1).cut_text(" (your guess)")
    "{name_of(index)} {mark}"
  })
}
