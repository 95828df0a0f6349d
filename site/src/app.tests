// These tests use the browser's real Web Audio.
import test_tabs { becomes_true, css, open_blank_tab, open_tab }

with test_tabs

test "the page fits a phone, with the stage and the pads on screen together" {
  tab = open_blank_tab()
  tab.add_touch_screen()
  tab.resize(360, 700)
  tab.visit("/")
  tab.tap("Show me the mule kick")
  tab.tap("Stop")
  expect tab.is_visible(css(".for-touch")) and not tab.overflows_horizontally(css("html"))
  pad = tab.bounding_box("Thump")
  expect tab.bounding_box(css("#stage")).y > -1.0 and pad.y + pad.height < 700.0
  expect not tab.bounding_box(css("#prompt p")).overlaps(tab.bounding_box(css("#stance")))
}

test "he dances with the sound and the tune on" {
  tab = open_tab("/")
  tab.click("Watch a dance")
  expect becomes_true(8s, () => tab.count(css("#tape .named")) >= 2)
}

test "pressing things at random breaks nothing" {
  set_time_limit(240s)
  tab = open_tab("/")
  tab.set_frame_rate(5)
  tab.run_random_steps(30)
}

test "in a small window, the words on the stage stay apart" {
  tab = open_tab("/")
  tab.resize(each(660, 980), 600)
  tab.click("Show me the mule kick")
  expect becomes_true(1s, () => tab.is_visible("Knees bent, leaning forward"))
  tab.click("Stop")
  expect not tab.bounding_box(css("#prompt p")).overlaps(tab.bounding_box(css("#stance")))
}
