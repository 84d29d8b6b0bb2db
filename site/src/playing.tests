// What the page tests share.
import test_tabs { BrowserTab, css, open_blank_tab }
import ./speaker { Speaker }

// The water is painted on every frame, so fewer frames make for quicker tests.
pub fn open_puzzle(number: Int) -> BrowserTab {
  tab = open_blank_tab()
  tab.resize(1366, 900)
  tab.set_frame_rate(10)
  tab.visit("/")
  tab.click("Puzzle {number}")
  tab
}

pub fn open_solution(number: Int) -> BrowserTab {
  tab = open_puzzle(number)
  tab.set_frame_rate(2)
  tab.click("Hint")
  tab.click("Show me a solution")
  tab
}

pub fn point(tab: BrowserTab, x: F64, y: F64) { tab.point_at(css("#chart"), x, y) }

pub fn readings(tab: BrowserTab) -> List<Text> { tab.texts(css(".reading")) }

// It makes no sound. A test reads what it was asked to play from `Speaker.play.calls`.
pub data SilentSpeaker {}

pub SilentSpeaker is Speaker {
  fn wake(self) {}
  fn play(self, _samples: [Int], _repeats: Bool) {}
  fn swap(self, _samples: [Int]) {}
  fn stop(self) {}
}
