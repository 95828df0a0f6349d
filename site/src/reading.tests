// Helpers that read the page back: its words, and then its drawing, as numbers.
import test_tabs { BrowserTab, css }
import ./rules/geometry { Point, point }

// This is empty if there's no such element.
fn words(tab: BrowserTab, selector: Str) -> Text { tab.texts(css(selector)).join("") }

pub fn welcome(tab: BrowserTab) -> Text { words(tab, ".welcome") }

pub fn hint(tab: BrowserTab) -> Text { words(tab, "#prompt p") }

// The hint during a replay of the first dance.
pub const playing = "Playing Dance 1. Tap to take over."

pub fn stance(tab: BrowserTab) -> Text { words(tab, "#stance") }

// What the stage says of a recording.
pub fn sign(tab: BrowserTab) -> Text { words(tab, "#recording") }

pub fn count_number(tab: BrowserTab) -> Text { words(tab, "#count") }

pub fn listed(tab: BrowserTab) -> List<Text> { tab.texts(css("#dances h3")) }

pub fn durations(tab: BrowserTab) -> List<Text> {
  tab.texts(css("#dances li p")).map(line => "{line.cut(' ').0}")
}

// Each step's title, with its count.
pub fn book(tab: BrowserTab) -> List<Text> { tab.texts(css("aside h4")) }

// The steps on the tape that take in none of its first `marks` marks.
pub fn steps_begun_after(tab: BrowserTab, marks: Int) -> List<Text> {
  var steps = List<Text>(), passed = 0
  for place in 1..=tab.count(css("#tape li")) {
    entry = "#tape li:nth-child({place})"
    if passed >= marks { steps += tab.texts(css("{entry} small")) }
    passed += tab.count(css("{entry} .mark"))
  }

  steps
}

// The numbers in an attribute such as "translate(3 4) rotate(5)".
pub fn numbers(tab: BrowserTab, selector: Str, attribute: Str) -> List<F64> {
  text = tab.attribute(css(selector), attribute) else panic("{selector} has no {attribute}")
  spaced = text.replace("(", " ").replace(")", " ").replace(",", " ")
  spaced.split(' ').list().filter_map(word => word.to_float())
}

// Where a spot that's drawn inside a piece of the doll appears on the stage.
pub fn drawn_at(tab: BrowserTab, piece: Str, x: F64, y: F64) -> Point {
  hips = numbers(tab, "#doll", "transform")
  placing = numbers(tab, "#doll {piece}", "transform")
  (cos, sin) = (placing[2].to_radians().cos(), placing[2].to_radians().sin())
  point(hips[0] + placing[0] + x * cos - y * sin, hips[1] + placing[1] + x * sin + y * cos)
}

pub fn plank_tip_y(tab: BrowserTab) -> F64 { numbers(tab, "#plank", "points")[1] }

fn expect_pinned(tab: BrowserTab, piece: Str, hole: Point) {
  gap = drawn_at(tab, piece, 0.0, 0.0) - hole
  expect gap.x.hypot(gap.y) < 0.05
}

// Each of the twelve pins is drawn in its hole in the piece above.
pub fn expect_whole(tab: BrowserTab) {
  for (limb, x, y, length) in [
    (".leg.left", 13.0, 0.0, 84.0),
    (".leg.right", -13.0, 0.0, 84.0),
    (".arm.left", 17.0, -104.0, 56.0),
    (".arm.right", -17.0, -104.0, 56.0),
  ] {
    expect_pinned(tab, "{limb} .upper", drawn_at(tab, ".body", x, y))
    expect_pinned(tab, "{limb} .lower", drawn_at(tab, "{limb} .upper", 0.0, length))
    expect_pinned(tab, "{limb} .tip", drawn_at(tab, "{limb} .lower", 0.0, length))
  }
}
