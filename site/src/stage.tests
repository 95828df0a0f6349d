import test_tabs { open_tab, wait }
import ./reading { drawn_at, expect_whole, plank_tip_y }

with test_tabs

test "left alone, he's drawn whole, standing on a level plank" {
  tab = open_tab("/")
  wait(6s)
  expect_whole(tab)
  expect plank_tip_y(tab).is_near(520.0, 0.5)
  expect drawn_at(tab, ".leg.left .tip", 40.0, 20.0).y.is_near(520.0, 1.0)
  expect drawn_at(tab, ".leg.right .tip", 40.0, 20.0).y.is_near(520.0, 1.0)
}
