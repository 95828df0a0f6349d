import test_tabs { BrowserTab, css, wait }
import ./driving { open_slowly, record, record_a_tap }
import ./listening { FakeSpeaker, taps_heard }
import ./reading { book, hint }
import ./rules/contact { Tap }
import ./rules/geometry { Point, point }
import ./speaker { Speaker }

with test_tabs, Speaker = FakeSpeaker {}

// A small window is a phone's, and is pressed with a finger.
data Device { tab: BrowserTab, height: Int, has_touch: Bool }

fn Device.new(size: (Int, Int)) -> Device {
  (width, height) = size
  has_touch = width < 1000
  Device { tab: open_slowly(size: size, has_touch: has_touch), height, has_touch }
}

// Scrolls a button as near to the middle of the window as it goes, and gives its place there.
fn Device.center(self, button: Str) -> Point {
  @tab.hover(button)
  @tab.scroll_by(button, 0.0, @tab.bounding_box(button).y - F64(@height / 2))
  box = @tab.bounding_box(button)
  point((box.x + box.width / 2.0).round(), (box.y + box.height / 2.0).round())
}

// Presses a place in the window, whatever is there.
fn Device.press(self, place: Point, held: Duration = 0s) {
  y = place.y - @tab.bounding_box(css("html")).y
  if @has_touch {
    @tab.finger_down(css("html"), place.x, y)
    wait(held)
    @tab.finger_up()
  } else {
    @tab.point_at(css("html"), place.x, y)
    @tab.pointer_down()
    wait(held)
    @tab.pointer_up()
  }
}

const playing_the_sixth = "Playing Dance 6. Tap to take over."

// Dance 6 is a Thump and a Pat, half a second apart, and lasts a second. The Pat is the player's
// finger.
fn with_six_dances(size: (Int, Int)) -> Device {
  device = Device(size)
  for _ in 0..5 { record_a_tap(device.tab) }
  record(device.tab, [("f", 500ms), ("s", 500ms)])
  device
}

test "a double press on Play begins the dance once, and it plays to its end" {
  set_time_limit(240s)
  device = with_six_dances(each((1366, 768), (1920, 1080), (390, 800), (844, 390)))
  tab = device.tab
  is_counted = each(true, false)
  if is_counted { tab.press_in("Count me in", "space") }
  (counts, before) = (book(tab), taps_heard().size)
  place = device.center("Play Dance 6")
  device.press(place)
  wait(150ms)
  device.press(place)
  wait(if is_counted { 2850ms } else { 850ms })
  expect hint(tab) == playing_the_sixth
  wait(50ms)
  expect hint(tab) == "" and book(tab) == counts

  // A kept beat shows which finger is the player's.
  tab.press_in("Keep the beat", "space")
  wait(50ms)
  expect taps_heard()[before..]
    == List.filled(if is_counted { 4 } else { 0 }, Tap.tick) + [:thump, :pat, :pat]
}

test "a double press on a step's play button leaves its demonstration running" {
  set_time_limit(120s)
  device = Device(each((1366, 768), (390, 800)))
  place = device.center("Show me the toe shuffle")
  device.press(place)
  wait(150ms)
  device.press(place)
  wait(1s)
  expect hint(device.tab) == "Tap to take over."
}

test "a press on the stage takes over just if it's over half a second later, or 30 pixels away" {
  set_time_limit(240s)
  device = with_six_dances((1366, 768))
  for (pause, way, takes_over) in [
    (0ms, point(0.0, 0.0), false),
    (500ms, point(0.0, 0.0), false),
    (501ms, point(0.0, 0.0), true),
    (600ms, point(0.0, 0.0), true),
    (150ms, point(-30.0, 0.0), false),
    (150ms, point(18.0, -24.0), false),
    (150ms, point(0.0, -31.0), true),
    (150ms, point(-22.0, -22.0), true),
    (150ms, point(-100.0, 0.0), true),
  ] {
    place = device.center("Play Dance 6")
    device.press(place)
    wait(pause)
    before = taps_heard().size
    device.press(place + way)
    expect (hint(device.tab) != playing_the_sixth) == takes_over
    expect taps_heard()[before..] == List.filled(Int(takes_over), Tap.rap)
    wait(1s)
  }
}

test "a key acts at once after a click, and so does a click after a key" {
  set_time_limit(120s)
  device = with_six_dances((1366, 768))
  tab = device.tab
  for key in ["f", "enter"] {
    place = device.center("Play Dance 6")
    device.press(place)
    wait(150ms)
    device.press(place)
    if key == "f" { tab.press(key) } else { tab.press_in("Stop", key) }
    expect hint(tab) == ""
    wait(1s)
  }

  place = device.center("Play Dance 6")
  tab.press_in("Play Dance 6", "enter")
  device.press(place)
  expect hint(tab) == "" and taps_heard().last() == :rap
}

test "a second press that lands on Delete opens no dialog, however long it's held" {
  set_time_limit(120s)
  device = with_six_dances(each((1000, 768), (390, 800)))
  place = device.center("Show me the toe shuffle")
  device.press(place)
  device.tab.scroll_by(css("h1"), 0.0, device.tab.bounding_box("Delete Dance 1").y + 15.0 - place.y)
  wait(150ms)
  device.press(place, held: 400ms)
  expect device.tab.count(css("dialog[open]")) == 0
  device.press(place)
  expect device.tab.is_visible("Delete this dance?")
}

test "after a press has been ignored, a dialog that a key opens still takes a click" {
  set_time_limit(120s)
  device = with_six_dances((1366, 768))
  (opener, closer) = each(("Rename Dance 1", "Cancel"), ("Delete Dance 1", "Keep it"))
  place = device.center("Play Dance 6")
  device.press(place)
  device.press(place)
  wait(1s)
  device.tab.press_in(opener, "enter")
  device.tab.click(closer)
  expect device.tab.count(css("dialog[open]")) == 0
}
