// What's drawn on the canvas, read back from its pixels.
import math { tau }
import test_tabs { BrowserTab, TestColor, wait }
import ./arc { arc_between }
import ./layout { Point, center_of }
import ./names { Rock, name_of, rock_of }
import ./pixels { brightness, color_near, colors_near, is_plume_painted }
import ./player { about, open_game, turn_to, worm, write }
import ./reef { ReefId }

with test_tabs

test "each worm's tube is painted under its button" {
  tab = open_game()
  for name in ["Ada", "Bo", "Cleo", "Dot", "Eli"] {
    expect brightness(color_near(tab, name, -0.17, 0.23)) > 200
    expect brightness(color_near(tab, name, -0.4, 0.1)) < 150
  }
}

test "the ruler lights the cells that are within the noted distance" {
  tab = open_game()
  write(tab, "Eli", "1")
  two_away = color_near(tab, "Eli", 2.25, 0.0)
  three_away = color_near(tab, "Eli", 3.25, 0.0)
  tab.click("2")
  expect color_near(tab, "Eli", 2.25, 0.0).r > two_away.r + 20
  expect color_near(tab, "Eli", 3.25, 0.0).r < three_away.r + 20
}

test "an arrow appears when a note reaches its source, and runs one way only" {
  tab = open_game()
  write(tab, "Cleo", "2")
  expect about(tab, "Cleo").ends_with("startled by Bo")
  write(tab, "Cleo", "At least 3")
  expect about(tab, "Cleo").ends_with("startled by Bo and Dot")
  expect not about(tab, "Dot").contains("startled")

  // Dot is 2.5 cells left of Cleo, and a row down. An arrow from Dot bows up, and one back bows
  // down. This one is red, since Dot ducked and Cleo didn't.
  expect color_near(tab, "Cleo", -1.33, 0.208).r > 240
  expect color_near(tab, "Cleo", -1.17, 0.658).r < 150
  tab.click("2")
  expect color_near(tab, "Cleo", -1.33, 0.208).r < 170
}

// How thick a pale blue arrow is at each point on its way from a worm to a place that's measured
// from it. An arrow bows to its own left, so only that side is looked at.
fn thickness_along(tab: BrowserTab, source: Str, way: Point) -> List<Int> {
  left = Point { x: way.y, y: -way.x } / way.length()
  ahead = way / way.length()
  var thicknesses = List<Int>()
  for step in 12..(way.length() / 0.02).to_int_clamped(0, 200) - 12 {
    line = List.filled_by(28, it => ahead * (F64(step) * 0.02) + left * (F64(it - 2) * 0.01))
    inked = colors_near(tab, source, line).count(color => color.g > 160 and color.b > color.r + 25)
    if inked > 0 { thicknesses.push(inked) }
  }

  thicknesses
}

// The arrow is thin for most of its way, and then widens and comes to a point.
fn expect_head_at_end(thicknesses: [Int]) {
  widest = thicknesses.max() else 0
  neck = thicknesses.find(widest) else 0
  expect neck * 3 > thicknesses.size * 2
  expect thicknesses[..thicknesses.size * 2 / 3].all(it => it * 3 < widest * 2)
  expect thicknesses.size - neck >= 3 and thicknesses[thicknesses.size - 1] * 2 <= widest
}

test "an arrow's head is at the worm that would be startled" {
  set_time_limit(120s)
  tab = open_game()
  write(tab, "Eli", "2")
  write(tab, "Cleo", "2")
  wait(800ms)

  // Dot's arrow to Eli is live. Bo's to Cleo is idle, and fades once no worm is picked.
  expect_head_at_end(thickness_along(tab, "Dot", Point { x: -1.5, y: 0.866 }))
  expect_head_at_end(thickness_along(tab, "Bo", Point { x: -1.0, y: 1.732 }))
  tab.press("escape")
  wait(800ms)
  expect_head_at_end(thickness_along(tab, "Bo", Point { x: -1.0, y: 1.732 }))
}

test "on a phone, every arrow's head shows, even between diagonal neighbors or below a name" {
  set_time_limit(120s)
  cells = ReefId { level: :trench, number: 2 }.build().puzzle.worms.map(it => it.cell)
  tab = open_game("/?reef=trench-2")
  tab.resize(360, 640, pixel_ratio: 3.0)
  write(tab, "Ada", "3")
  write(tab, "Hal", "2")

  // With Gus picked, the names near him are at their widest.
  tab.click(worm("Gus"))
  wait(2s)
  for (source, listener) in [(2, 3), (3, 2), (3, 0), (6, 0), (10, 7), (10, 11), (11, 10)] {
    head = arc_between(cells[source], cells[listener], cells).head(14.0)
    middle = (head.tip + head.left + head.right) / 3.0
    inside = [head.tip, head.left, head.right].map(corner => (corner + middle) / 2.0)
    places = inside.map(point => (point - center_of(cells[listener])) / 100.0)
    for color in colors_near(tab, name_of(listener), places) {
      expect color.g > 160 and color.b > color.r + 25
    }
  }
}

test "a replay's spark sets out from the worm that ducked" {
  set_time_limit(120s)
  tab = open_game()
  write(tab, "Cleo", "2")
  write(tab, "Dot", "At most 2")
  tab.press("escape")
  turn_to(tab, "Bo")
  tab.set_frame_rate(20)
  wait(1150ms)
  thicknesses = thickness_along(tab, "Bo", Point { x: -1.0, y: 1.732 })
  half = thicknesses.size / 2
  expect thicknesses[..half].sum() > thicknesses[half..].sum() * 3 / 2
}

// How many points across a worm's tube are in the blue of the player's pencil.
fn pencil_on(tab: BrowserTab, name: Str) -> Int {
  List
    .filled_by(13, step => color_near(tab, name, F64(step - 6) * 0.02, 0.11))
    .count(color => color.b > color.r + 60)
}

test "a note is painted on its own worm's tube" {
  tab = open_game()
  write(tab, "Bo", "1")
  expect pencil_on(tab, "Bo") > 0 and pencil_on(tab, "Cleo") == 0
}

// A line of points across a piece of writing, whose middle is this far from a worm's.
fn across(right: F64, down: F64) -> List<Point> {
  List.filled_by(41, step => Point { x: right + F64(step - 20) * 0.01, y: down })
}

// stage.tests reads what these say, and this checks that they reach the canvas uncovered.
test "a sign's count, the ruler's numbers and a name can all be seen" {
  tab = open_game("/?reef=lagoon-2")
  turn_to(tab, "Gus")
  tab.click(worm("Dot"))
  wait(800ms)
  expect colors_near(tab, "Gus", across(1.0, 0.1)).any(color => color.g > 220)
  expect colors_near(tab, "Cleo", across(0.0, 0.43)).any(color => color.r > 200 and color.b < 130)
  on_ruler = colors_near(tab, "Dot", across(-2.0, 0.0)).map(color => color.g)
  expect on_ruler.any(green => green > on_ruler[0] + 35)
}

test "a rock's sign is painted for a counted touch, and turns red in a conflict" {
  tab = open_game("/?reef=lagoon-2")
  on_rock = color_near(tab, "Gus", 1.36, -0.16)
  turn_to(tab, "Gus")
  expect brightness(on_rock) > 70 and brightness(color_near(tab, "Gus", 1.36, -0.16)) < 60
  write(tab, "Hal", "1")
  expect tab.is_visible("By your notes at most 1 could duck on Violet rock, but 2 did.")
  on_sign = color_near(tab, "Gus", 1.36, -0.16)
  expect on_sign.r > 3 * on_sign.b

  // Amber rock's sign is below Ada and to her right.
  on_other_sign = color_near(tab, "Ada", 0.86, 0.706)
  expect brightness(on_other_sign) < 60 and on_other_sign.r < on_other_sign.b
}

// On a color wheel, in degrees.
fn hue_of(color: TestColor) -> F64 {
  (r, g, b) = (F64(color.r), F64(color.g), F64(color.b))
  ((3.0).sqrt() * (g - b)).atan2(2.0 * r - g - b) * 360.0 / tau
}

// A count is no use unless the player can see who lives on that rock.
test "each worm stands on stone of its own rock's color, and its plume is that color too" {
  tab = open_game("/?reef=shelf-1")
  wait(2s)
  for index, home in ReefId { level: :shelf }.build().puzzle.worms {
    name = name_of(index)
    expect about(tab, name).contains("{rock_of(home.rock).title} rock")
    var spots: List<Point> = [Point { x: -0.33, y: 0.2 }]
    if about(tab, name).contains(", out") { spots.push(Point { y: -0.31 }) }
    for color in colors_near(tab, name, spots) {
      nearest = Rock.all.max_by(
        rock => (((hue_of(color) - F64(rock.hue)) * tau / 360.0).cos() * 1000.0).to_int_clamped(
          -1000,
          1000,
        )
      )
      expect nearest == some(rock_of(home.rock))
    }
  }
}

test "a given is on a dark plate, and the player's own number isn't" {
  tab = open_game()
  write(tab, "Eli", "3")
  expect brightness(color_near(tab, "Ada", -0.13, 0.105)) < 70
  expect brightness(color_near(tab, "Eli", -0.14, 0.105)) > 200
}

test "with reduced motion nothing sways, and a touch's result shows at once" {
  tab = open_game()
  plume = across(0.0, -0.55)
  wait(2s)
  swaying = colors_near(tab, "Bo", plume)
  wait(1s)
  expect colors_near(tab, "Bo", plume) != swaying

  tab.set_reduced_motion(true)
  tab.reload()
  wait(400ms)
  still = colors_near(tab, "Bo", plume)
  expect brightness(colors_near(tab, "Dot", [Point { y: -0.38 }])[0]) < 190
  wait(1s)
  expect colors_near(tab, "Bo", plume) == still and is_plume_painted(tab, "Bo")
}

test "the glove is on the touched worm, and only a worm that the counts don't settle is pale" {
  tab = open_game("/?reef=lagoon-2")
  turn_to(tab, "Gus")
  expect color_near(tab, "Gus", 0.33, -0.52).r > 240
  expect color_near(tab, "Hal", 0.33, -0.52).b < 150
  pale = color_near(tab, "Dot", 0.0, -0.31)
  out = color_near(tab, "Bo", 0.0, -0.31)
  expect pale.r < pale.b and out.r > 2 * out.b
}

test "the cell of a worm that's in conflict glows red" {
  tab = open_game()
  write(tab, "Dot", "1")
  tab.press("escape")
  expect color_near(tab, "Dot", -0.38, 0.15).r > 150
  expect color_near(tab, "Ada", -0.38, 0.15).r < 150
}
