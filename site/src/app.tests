// These tests use the browser's real Web Audio.
import test_tabs { BoundingBox, BrowserTab, becomes_true, css, open_tab, wait }
import ./driving { open_slowly, record_a_tap }
import ./reading { count_number, hint, listed, playing, sign, welcome }

with test_tabs

test "the page fits a phone, with the stage and the pads on screen together" {
  tab = open_slowly(size: (360, 700), has_touch: true)
  tab.tap("Show me the mule kick")
  tab.tap("Stop")
  expect tab.is_visible(css(".for-touch")) and not tab.overflows_horizontally(css("html"))
  pad = tab.bounding_box("Thump")
  expect tab.bounding_box(css("#stage")).y > -1.0 and pad.y + pad.height < 700.0
  expect not tab.bounding_box(css("#prompt p")).overlaps(tab.bounding_box(css("#stance")))
}

test "he dances with the sound and the tune on" {
  tab = open_tab("/")
  tab.click("Watch a dance")
  expect becomes_true(8s, () => tab.count(css("#tape .named")) >= 2)
}

test "README.md's example does what it says" {
  set_time_limit(120s)
  tab = open_slowly()
  expect welcome(tab) == "Tap the plank, and he'll dance."
  for _ in 0..3 {
    tab.press("f")
    wait(500ms)
  }

  expect tab.texts(css("#tape .heel")).has("H") and tab.texts(css("#tape .toe")).has("T")
  tab.press("r")
  expect sign(tab) == "Waiting for a tap"
  for _ in 0..6 {
    tab.press("f")
    wait(500ms)
  }

  expect sign(tab) == "Recording 0:03"
  danced = tab.attribute(css("#doll .leg.left .tip"), "transform")
  tab.press("r")
  expect sign(tab) == "Kept as Dance 1" and listed(tab) == ["Dance 1"]
  tab.click("Play Dance 1")
  expect hint(tab) == playing
  expect becomes_true(4s, () => tab.attribute(css("#doll .leg.left .tip"), "transform") == danced)
}

test "pressing things at random breaks nothing" {
  set_time_limit(240s)
  tab = open_tab("/")
  tab.set_frame_rate(5)
  tab.run_random_steps(30)
}

test "in a small window, the words on the stage stay apart" {
  tab = open_tab("/")
  tab.resize(each(660, 980), 600)
  tab.click("Show me the mule kick")
  expect becomes_true(1s, () => tab.is_visible("Knees bent, leaning forward"))
  tab.click("Stop")
  expect not tab.bounding_box(css("#prompt p")).overlaps(tab.bounding_box(css("#stance")))
}

// Every match is wholly in the window, and the page hasn't been scrolled.
fn expect_in_view(tab: BrowserTab, selector: Str, width: Int, height: Int) {
  expect tab.bounding_box(css("html")).y == 0.0
  for box in tab.bounding_boxes(css(selector)) {
    expect 0.0 <= box.x and box.x + box.width <= F64(width)
    expect 0.0 <= box.y and box.y + box.height <= F64(height)
  }
}

test "on a phone held sideways, each pad makes him strike the plank, all in view" {
  set_time_limit(120s)
  (width, height) = each((844, 390), (667, 375))
  tab = open_slowly(size: (width, height), has_touch: true)
  expect_in_view(tab, "#stage, #doll, .pad", width, height)
  wait(3s)
  for pad in ["Tick", "Pat", "Rap", "Thump"] {
    before = tab.count(css("#tape .mark"))
    tab.tap(pad)
    wait(400ms)
    expect tab.count(css("#tape .mark")) > before
  }

  expect tab.is_visible(css("#caption strong"))
  expect_in_view(tab, "#stage, #doll, #caption, .pad", width, height)

  // A swipe up from beside the switches reaches the rest of the page.
  expect_in_view(tab, ".options", width, height)
  tab.finger_down(css(".options"), 600.0, 10.0)
  tab.finger_move(css(".options"), 600.0, -200.0)
  tab.finger_up()
  expect tab.bounding_box(css("html")).y < -100.0
}

const phones = [(320, 568), (360, 640), (375, 667), (360, 800), (390, 844), (430, 932), (480, 1040)]

test "on any phone, either way up, the stage and big enough pads are in view together" {
  set_time_limit(120s)
  tab = open_slowly(size: (390, 800), has_touch: true)
  for (short, long) in phones {
    // The browser's own bars may take some of the height.
    for (width, height) in [(short, long), (long, short), (long, short - 60)] {
      tab.resize(width, height)
      expect_in_view(tab, "#proscenium, #doll, .pad", width, height)
      expect not tab.overflows_horizontally(css("html"))
      stage = tab.bounding_box(css("#proscenium"))
      expect stage.width > 0.85 * F64(width) or stage.height > 0.85 * F64(height)
      for pad in tab.bounding_boxes(css(".pad")) {
        expect pad.width >= 44.0 and pad.height >= 44.0 and not pad.overlaps(stage)
      }
    }
  }
}

test "the first screen has the stage, the pads, the switches, and the tape with its whole legend" {
  (width, height) = each((390, 800), (1366, 768))
  tab = open_slowly(size: (width, height), has_touch: width < height)
  expect_in_view(tab, "#proscenium, .pad, .options, #tape, .legend span", width, height)
  expect tab.texts(css(".legend span"))
    == ["Left foot", "H heel", "→ foot flying forward", "Right foot", "T toe", "← foot flying back"]
}

fn boxes(tab: BrowserTab, selector: Str) -> List<BoundingBox> {
  if tab.count(css(selector)) == 0 { [] } else { tab.bounding_boxes(css(selector)) }
}

test "through a wild dance, no caption is anywhere that a foot goes, or on a control" {
  set_time_limit(180s)
  (width, height) = each((360, 700), (667, 375), (1366, 768))
  tab = open_slowly(size: (width, height), has_touch: true)
  var words = List<BoundingBox>(), uncovered = boxes(tab, "button, input"), most_runs = 0
  for beat in 0..36 {
    if beat % 12 == 0 {
      (x, y) = [(645.0, 300.0), (430.0, 430.0), (880.0, 470.0)][beat / 12]
      tab.point_at(css("#stage"), x, y)
    }

    tab.press("f")
    for _ in 0..2 {
      wait(150ms)
      words += boxes(tab, "#caption strong, #caption span, #caption small, #discoveries *")
      uncovered += boxes(tab, ".leg .tip")
    }

    most_runs = max(most_runs, tab.count(css("#caption strong, #caption small")))
  }

  expect most_runs == 3 and not tab.is_visible("0 of 9 danced")
  expect not words.any(word => uncovered.any(box => box.overlaps(word)))
}

test "at each size, with no scrolling, he can be recorded from the pads, and the time is seen" {
  set_time_limit(180s)
  (width, height) = each((1366, 768), (390, 800), (844, 390), (667, 375))
  tab = open_slowly(size: (width, height), has_touch: width < 1000)

  // On a phone held sideways, the tape has always been below the first screen.
  wanted = "#proscenium, .pad, .options > *, #recording span"
    + if height > 400 { ", #tape" } else { "" }
  expect_in_view(tab, wanted, width, height)
  pads = tab.bounding_boxes(css(".pad"))
  tab.tap("Record")
  expect tab.is_visible("Waiting for a tap")
  expect_in_view(tab, wanted, width, height)
  for pad in ["Thump", "Tick", "Rap"] {
    tab.tap(pad)
    wait(400ms)
  }

  expect sign(tab) == "Recording 0:01"
  expect_in_view(tab, wanted, width, height)
  expect tab.bounding_boxes(css(".pad")) == pads and not tab.overflows_horizontally(css(".record"))
  expect pads.all(pad => pad.width >= 44.0)
  tab.tap("Stop recording")
  expect listed(tab) == ["Dance 1"]
  expect sign(tab) == "Kept as Dance 1"
  expect_in_view(tab, wanted, width, height)
}

test "on other laptops too, Record pushes no pad or switch off the first screen" {
  set_time_limit(120s)
  tab = open_tab("/")
  for (width, height) in [(1366, 650), (1280, 720), (1280, 800), (1536, 730), (1920, 950)] {
    tab.resize(width, height)
    expect_in_view(tab, "#proscenium, .pad, .options > *, #tape", width, height)
  }
}

test "Play and Loop bring the stage into view, and a wide name covers no foot or control" {
  set_time_limit(240s)
  (width, height) = each((1366, 768), (390, 800), (844, 390), (667, 375))
  tab = open_slowly(size: (width, height), has_touch: true)
  for key in ["down", "down", "down", "down", "left", "left"] { tab.press(key) }
  record_a_tap(tab)
  name = "W".repeat(40)
  tab.tap("Rename Dance 1")
  for key in ["f", "r", "left", "a"] { tab.press(key) }
  expect tab.value("Name") == "far"
  tab.type("Name", name)
  tab.press("enter")
  tab.tap("Delete {name}")
  expect not tab.overflows_horizontally(css("dialog"))
  tab.tap("Keep it")
  name_box = tab.bounding_box(css("#dances h3"))
  expect not boxes(tab, "button, input").any(control => control.overlaps(name_box))
  expect not tab.overflows_horizontally(css("html, #dances h3"))

  for button in ["Play", "Loop"] {
    tab.scroll_by(css("#dances h2"), 0.0, 2000.0)
    expect tab.bounding_box(css("#proscenium")).y < -10.0
    tab.tap("{button} {name}")
    stage = tab.bounding_box(css("#proscenium"))
    expect stage.y > -1.0 and stage.y + stage.height < F64(height) + 1.0
  }

  expect hint(tab) == "Playing {name}. Tap to take over."
  hint_box = tab.bounding_box(css("#prompt p"))
  expect not tab.overflows_horizontally(css("html, #prompt p"))
  expect not boxes(tab, "button, input, #stance").any(control => control.overlaps(hint_box))
  for _ in 0..20 {
    wait(50ms)
    expect not boxes(tab, ".leg .tip").any(foot => foot.overlaps(hint_box))
  }
}

test "at each size, the count's number is large and in view, and covers no foot, control or word" {
  set_time_limit(240s)
  (width, height) = each((1366, 768), (390, 800), (844, 390), (667, 375))
  tab = open_slowly(size: (width, height), has_touch: true)
  record_a_tap(tab)
  tab.tap("Count me in")
  tab.scroll_by(css("#dances h2"), 0.0, 2000.0)
  expect tab.bounding_box(css("#proscenium")).y < -10.0
  tab.tap("Loop Dance 1")
  stage = tab.bounding_box(css("#proscenium"))
  expect stage.y > -1.0 and stage.y + stage.height < F64(height) + 1.0
  for time in 0..2000 by 250 {
    expect count_number(tab) == "{time / 500 + 1}"
    number = tab.bounding_box(css("#count"))
    expect number.height > 72.0 and number.y > stage.y
    expect number.x + number.width < stage.x + stage.width
    others = "#doll, button, input, #recording span, #caption *, #discoveries *, #prompt p, #stance"
    expect not boxes(tab, others).any(box => box.overlaps(number))
    wait(250ms)
  }
}

test "on a phone, the welcome says to tap a pad, and the drawn plank doesn't drum" {
  (width, height) = each((390, 800), (844, 390))
  tab = open_slowly(size: (width, height), has_touch: true)
  tab.finger_down(css("#stage"), 500.0, 526.0)
  tab.finger_up()
  expect welcome(tab) == "Tap a pad, and he'll dance." and tab.count(css(".pad.lit")) == 0
  tab.tap("Rap")
  expect welcome(tab) == "" and tab.count(css(".pad.lit")) == 1
}

test "on any screen, the welcome agrees with the heading, and doing as it says makes him dance" {
  set_time_limit(120s)
  (width, height) = each((320, 568), (844, 390), (768, 1024), (1366, 768))
  has_touch = each(false, true)
  tab = open_slowly(size: (width, height), has_touch: has_touch)

  // He lands by himself as the page opens, so only a mark that comes after that is the tap's.
  wait(5s)
  marks = tab.count(css("#tape .mark"))
  match welcome(tab) {
    "Tap a pad, and he'll dance." => {
      expect tab.has_text(css("main > header"), "Drum on the four pads.")
      if has_touch { tab.tap("Rap") } else { tab.click("Rap") }
    }
    "Tap the plank, and he'll dance." => {
      expect tab.has_text(css("main > header"), "Drum the plank with")
      tab.point_at(css("#stage"), 500.0, 526.0)
      if has_touch { tab.tap(css("#stage")) } else { tab.click(css("#stage")) }
    }
    else => panic("the welcome says: {welcome(tab)}")
  }

  expect welcome(tab) == "" and tab.count(css(".pad.lit")) == 1
  expect becomes_true(1s, () => tab.count(css("#tape .mark")) > marks)
}
