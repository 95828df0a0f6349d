import test_tabs { BrowserTab, css, open_blank_tab, wait }
import ./dances { record_a_tap }
import ./listening { FakeSpeaker, taps_heard }
import ./rules/contact { Tap }
import ./rules/geometry { Point, point }
import ./speaker { Speaker }

with test_tabs, Speaker = FakeSpeaker {}

// A small window is a phone's, and is pressed with a finger.
data Device { tab: BrowserTab, height: Int, has_touch: Bool }

fn open_device(size: (Int, Int)) -> Device {
  (width, height) = size
  device = Device { tab: open_blank_tab(), height, has_touch: width < 1000 }
  if device.has_touch { device.tab.add_touch_screen() }
  device.tab.resize(width, height)
  device.tab.visit("/")
  device.tab.set_frame_rate(20)
  wait(100ms)
  device
}

// Scrolls a button as near to the middle of the window as it goes, and gives its place there.
fn Device.center(self, button: Str) -> Point {
  @tab.hover(button)
  @tab.scroll_by(button, 0.0, @tab.bounding_box(button).y - F64(@height / 2))
  box = @tab.bounding_box(button)
  point((box.x + box.width / 2.0).round(), (box.y + box.height / 2.0).round())
}

// Presses a place in the window, whatever is there.
fn Device.press(self, place: Point) {
  y = place.y - @tab.bounding_box(css("html")).y
  if @has_touch {
    @tab.finger_down(css("html"), place.x, y)
    @tab.finger_up()
  } else {
    @tab.point_at(css("html"), place.x, y)
    @tab.pointer_down()
    @tab.pointer_up()
  }
}

fn Device.hint(self) -> Text { @tab.texts(css("#prompt p")).join("") }

const playing = "Playing Dance 6. Tap to take over."

// Dance 6 is a Thump and a Pat, half a second apart, and lasts a second. The Pat is the player's
// finger.
fn with_six_dances(size: (Int, Int)) -> Device {
  device = open_device(size)
  for _ in 0..5 { record_a_tap(device.tab) }
  device.tab.press("r")
  for key in ["f", "s"] {
    device.tab.press(key)
    wait(500ms)
  }

  device.tab.press("r")
  device
}

test "a double press on Play begins the dance once, and it plays to its end" {
  set_time_limit(240s)
  device = with_six_dances(each((1366, 768), (1920, 1080), (390, 800), (844, 390)))
  tab = device.tab
  is_counted = each(true, false)
  if is_counted { tab.press_in("Count me in", "space") }
  (book, before) = (tab.texts(css("aside h4")), taps_heard().size)
  place = device.center("Play Dance 6")
  device.press(place)
  wait(150ms)
  device.press(place)
  wait(if is_counted { 2850ms } else { 850ms })
  expect device.hint() == playing
  wait(50ms)
  expect device.hint() == "" and tab.texts(css("aside h4")) == book

  // A kept beat shows which finger is the player's.
  tab.press_in("Keep the beat", "space")
  wait(50ms)
  expect taps_heard()[before..]
    == List.filled(if is_counted { 4 } else { 0 }, Tap.tick) + [:thump, :pat, :pat]
}

test "a double press on a step's play button leaves its demonstration running" {
  set_time_limit(120s)
  device = open_device(each((1366, 768), (390, 800)))
  place = device.center("Show me the toe shuffle")
  device.press(place)
  wait(150ms)
  device.press(place)
  wait(1s)
  expect device.hint() == "Tap to take over."
}
