// Helpers that open the page, and play it.
import test_tabs { BrowserTab, open_blank_tab, wait }

// At 20 frames a second, a test can tap at any multiple of 50 ms. The wait lets the dance's clock
// start, and the kept dances load.
pub fn open_slowly(size: (Int, Int)? = none, has_touch: Bool = false) -> BrowserTab {
  tab = open_blank_tab()
  if has_touch { tab.add_touch_screen() }
  if size is some((width, height)) { tab.resize(width, height) }
  tab.visit("/")
  tab.set_frame_rate(20)
  wait(100ms)
  tab
}

// A dance of four seconds, with a beat of 400 ms.
pub const jig = [("f", 400ms), ("a", 400ms), ("s", 600ms), ("d", 2600ms)]

// Records a dance of these keys, each with the pause that follows it.
pub fn record(tab: BrowserTab, taps: [(Str, Duration)]) {
  tab.press("r")
  for (key, pause) in taps {
    tab.press(key)
    wait(pause)
  }

  tab.press("r")
}

// Records the shortest dance that there is, and lets it be saved.
pub fn record_a_tap(tab: BrowserTab, key: Str = "f") {
  record(tab, [(key, 0s)])
  wait(50ms)
}

pub fn open_with_dances(count: Int) -> BrowserTab {
  tab = open_slowly()
  for _ in 0..count { record_a_tap(tab) }
  tab
}
