// What page tests share for reading the canvas's colors.
import test_tabs { BrowserTab, TestColor, css, wait }
import ./layout { Point }
import ./player { worm }

// The canvas's color at a point that's measured, in cells, from the middle of a worm's button.
pub fn color_near(tab: BrowserTab, name: Str, right: F64, down: F64) -> TestColor {
  wait(800ms)
  colors_near(tab, name, [Point { x: right, y: down }])[0]
}

// The same for several points, in the frame that's there now. Each color is given as it would look
// over black, since the sand is nearly clear.
pub fn colors_near(tab: BrowserTab, name: Str, points: [Point]) -> List<TestColor> {
  canvas = tab.bounding_box(css("main > canvas"))
  box = tab.bounding_box(worm(name))
  points.map(point => {
    color = tab.color_at(
      css("main > canvas"),
      box.x - canvas.x + box.width * (0.5 + point.x),
      box.y - canvas.y + box.height / 2.0 + box.width * point.y,
    )
    TestColor {
      r: color.r * color.a / 255,
      g: color.g * color.a / 255,
      b: color.b * color.a / 255,
      a: 255,
    }
  })
}

pub fn brightness(color: TestColor) -> Int { max(color.r, max(color.g, color.b)) }

pub fn is_plume_painted(tab: BrowserTab, name: Str) -> Bool {
  brightness(color_near(tab, name, 0.0, -0.38)) > 190
}
