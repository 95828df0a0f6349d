import test_tabs { BrowserTab, css, open_tab, wait }
import ./reading { drawn_at, expect_whole, numbers, plank_tip_y, stance }
import ./listening { FakeSpeaker, footfalls_heard }
import ./speaker { Speaker }

with test_tabs, Speaker = FakeSpeaker {}

test "left alone, he's drawn whole, standing on a level plank" {
  tab = open_tab("/")
  wait(6s)
  expect_whole(tab)
  expect plank_tip_y(tab).is_near(520.0, 0.5)
  expect drawn_at(tab, ".leg.left .tip", 40.0, 20.0).y.is_near(520.0, 1.0)
  expect drawn_at(tab, ".leg.right .tip", 40.0, 20.0).y.is_near(520.0, 1.0)
}

fn hips_y(tab: BrowserTab) -> F64 { drawn_at(tab, ".body", 0.0, 0.0).y }

test "the pointer raises, lowers and leans him" {
  tab = open_tab("/")
  tab.point_at(css("#stage"), 645.0, 50.0)
  wait(1s)
  expect stance(tab) == "Lifted high, upright"
  expect hips_y(tab).is_near(520.0 - 188.0 - 76.0, 1.0)

  tab.point_at(css("#stage"), 645.0, 600.0)
  wait(2s)
  expect stance(tab) == "Knees bent, upright"
  expect hips_y(tab).is_near(520.0 - 188.0 + 20.0, 4.0)

  tab.point_at(css("#stage"), 990.0, 200.0)
  wait(1s)
  expect stance(tab) == "On tiptoe, leaning forward"
  expect numbers(tab, "#doll .body", "transform")[2].is_near(18.3, 0.1)

  tab.point_at(css("#stage"), 520.0, 300.0)
  wait(1s)
  expect stance(tab) == "Flat-footed, leaning back"
  expect numbers(tab, "#doll .body", "transform")[2].is_near(-9.2, 0.1)
}

test "he stands up when the mouse leaves, but stays where a finger left him" {
  tab = open_tab("/")
  tab.point_at(css("#stage"), 900.0, 50.0)
  tab.hover(css("h1"))
  expect stance(tab) == "Flat-footed, upright"

  tab.finger_down(css("#stage"), 645.0, 300.0)
  tab.finger_move(css("#stage"), 400.0, 500.0)
  if each(false, true) { tab.cancel_touch() } else { tab.finger_up() }
  expect stance(tab) == "Knees bent, leaning back"
}

test "the arrow keys move him too, and stop at the ends of his range" {
  tab = open_tab("/")
  for _ in 0..15 { tab.press("up") }
  for _ in 0..2 { tab.press("left") }
  expect stance(tab) == "Lifted high, leaning back"
  for _ in 0..3 { tab.press("down") }
  for _ in 0..4 { tab.press("right") }
  expect stance(tab) == "On tiptoe, leaning forward"
}

test "a key brings its own finger down, and bends the plank" {
  tab = open_tab("/")
  wait(2s)
  tab.press("f")
  wait(40ms)
  expect plank_tip_y(tab) > 560.0
  expect numbers(tab, ".finger-thump", "transform")[1] > 510.0
  expect numbers(tab, ".finger-rap", "transform")[1] == 490.0
}

test "every limb is drawn on its pin all through a wild dance" {
  set_time_limit(120s)
  tab = open_tab("/")
  for i in 0..24 {
    for _ in 0..3 { tab.press(["down", "left", "up", "right"][i / 3 % 4]) }
    tab.press("f")
    wait(170ms)
    expect_whole(tab)
  }
}

test "when a foot is heard, it's drawn at the plank, with a spark where it landed" {
  tab = open_tab("/")
  tab.set_frame_rate(200)
  wait(3s)
  tab.press("d")
  for _ in 0..4 {
    before = footfalls_heard().size
    while footfalls_heard().size == before { wait(5ms) }
    blow = footfalls_heard().last() else panic("nothing was heard")
    :foot(sole) = blow.source else panic("that wasn't a foot")
    spot = drawn_at(
      tab,
      ".leg.{sole.side.name} .tip",
      if sole.part == :toe { 40.0 } else { -13.0 },
      20.0,
    )
    spark = numbers(tab, ".spark:last-child", "transform")
    expect spark[0].is_near(blow.x, 0.1)
    expect (spot.x - spark[0]).hypot(spot.y - spark[1]) < 10.0
  }
}
