// What the page tests share.
import json
import test_tabs { BoundingBox, BrowserTab, css, open_blank_tab, wait }
import ./rules/choir { Buoy }
import ./rules/records { Logbook }
import ./rules/sea { Point }
import ./speaker { Speaker }

// A desktop or a laptop has a mouse, and the others have touch screens.
pub table Device    | width: Int | height: Int | is_touched: Bool {
  desktop           | 1366       | 900         | false
  laptop            | 1366       | 768         | false
  low_laptop        | 1366       | 600         | false
  phone             | 390        | 844         | true
  small_phone       | 320        | 568         | true
  phone_on_its_side | 844        | 340         | true
}

// The water is painted on every frame, so only a test that watches the frames should ask for more.
pub fn open_puzzle(number: Int, device: Device = :desktop, frame_rate: Int = 2) -> BrowserTab {
  tab = open_blank_tab()
  if device.is_touched { tab.add_touch_screen() }
  tab.resize(device.width, device.height)
  tab.set_frame_rate(frame_rate)
  tab.visit("/")
  tab.click("Puzzle {number}")
  tab
}

pub fn middle(box: BoundingBox) -> (F64, F64) {
  (box.x + box.width / 2.0, box.y + box.height / 2.0)
}

// It goes by the middle, since a button shrinks a little for a moment when it's pressed.
pub fn stands_at(tab: BrowserTab, target: Str, place: BoundingBox) -> Bool {
  (now, before) = (middle(tab.bounding_box(target)), middle(place))
  now.0.is_near(before.0, 0.01) and now.1.is_near(before.1, 0.01)
}

// A step has to name an element that takes presses, and what's at a spot may be locked or unknown.
// So this gives a spot of the window from the corner of one that's behind it.
pub fn spot_in(tab: BrowserTab, backdrop: Str, spot: (F64, F64)) -> (F64, F64) {
  box = tab.bounding_box(backdrop)
  (spot.0 - box.x, spot.1 - box.y)
}

// Puts a finger down on whatever is at that spot of the window.
pub fn touch_spot(tab: BrowserTab, spot: (F64, F64), finger: Int = 1) {
  (x, y) = spot_in(tab, css(".page"), spot)
  tab.finger_down(css(".page"), x, y, finger: finger)
}

// Presses whatever is at that spot of the window, too late to be dropped as half of a double press.
pub fn press_spot(tab: BrowserTab, device: Device, spot: (F64, F64)) {
  wait(600ms)
  if device.is_touched {
    touch_spot(tab, spot)
    tab.finger_up()
  } else {
    (x, y) = spot_in(tab, css(".page"), spot)
    tab.point_at(css(".page"), x, y)
    tab.pointer_down()
    tab.pointer_up()
  }
}

pub fn open_solution(number: Int) -> BrowserTab {
  tab = open_puzzle(number)
  ask_for_solution(tab)
  tab
}

pub fn ask_for_solution(tab: BrowserTab) {
  tab.click("Hint")
  tab.click("Show me a solution")
}

pub fn ask_for_tip(tab: BrowserTab) {
  tab.click("Hint")
  tab.click("Help me from here")
}

pub fn tip_words(tab: BrowserTab) -> List<Text> { tab.texts(css("#tip p")) }

pub fn says_kept(tab: BrowserTab) -> Bool {
  tab.texts(css("#kept[role=status]")) == ["These buoys are kept."]
}

pub fn says_helped(tab: BrowserTab) -> Bool { tab.has_text(css("#helped"), "You've had help") }

// The page hears this as another tab's save, unless it's told to miss it.
pub fn store_logbook(tab: BrowserTab, book: Logbook, is_heard: Bool = true) {
  tab.store(:local, "logbook", json.encode(book), is_heard: is_heard)
}

// Another tab starts the puzzle over, and this one isn't told.
pub fn miss_start_over(tab: BrowserTab, number: Int) {
  store_logbook(tab, Logbook { helped: just(number, false) }, is_heard: false)
}

// A part of a logbook that has just one puzzle's entry.
pub fn just<T>(number: Int, take entry: T) -> Map<Int, T> { Map.of_pairs([(number, entry)]) }

// The logbook of a visit that left these buoys in a puzzle.
pub fn moored(number: Int, buoys: List<Buoy>) -> Logbook {
  Logbook { last_opened: number, buoys: just(number, buoys) }
}

pub fn open_moored(number: Int, buoys: List<Buoy>, frame_rate: Int = 2) -> BrowserTab {
  open_logbook(moored(number, buoys), frame_rate: frame_rate)
}

pub fn open_logbook(book: Logbook, frame_rate: Int = 2) -> BrowserTab {
  open_saved_text(json.encode(book), frame_rate: frame_rate)
}

// For a logbook that's damaged, or that an older page wrote.
pub fn open_saved_text(text: Str, frame_rate: Int = 2) -> BrowserTab {
  tab = open_puzzle(1, frame_rate: frame_rate)
  tab.store(:local, "logbook", text)
  tab.reload()
  tab
}

const quiet_buoy = Buoy { at: Point(130, 180), volume: 9 }

// Sets of buoys, and whether puzzle 1 allows each. The last three are off its sandbank, resting
// and too many.
pub const trial_sets: List<(List<Buoy>, Bool)> = [
  ([quiet_buoy, quiet_buoy], true),
  (List.filled(2, Buoy { ..quiet_buoy, at: Point(590, 180) }), false),
  (List.filled(2, Buoy { ..quiet_buoy, rests: 1 }), false),
  (List.filled(3, quiet_buoy), false),
]

pub fn outcome(tab: BrowserTab) -> Text { tab.texts(css("#outcome"))[0] }

// Sings the call, and returns what the page says came of it.
pub fn sing(tab: BrowserTab) -> Text {
  tab.click("Sing the call")
  wait(5s)
  outcome(tab)
}

// Sings the call, and returns what the page says it won, if anything.
pub fn sing_for_prize(tab: BrowserTab) -> Text {
  _ = sing(tab)
  tab.texts(css("[role=status] #prize")).join("")
}

pub fn starred(tab: BrowserTab) -> List<Text> { tab.texts(css(".stop:has(.star)")) }

pub fn point(tab: BrowserTab, x: F64, y: F64) { tab.point_at(css("#chart"), x, y) }

// Where the middle of a slider's thumb is, at an amount. It's 16 wide, so that goes from 8 inside
// one end to 8 inside the other.
pub fn thumb_at(tab: BrowserTab, slider: Str, amount: Int, most: Int) -> F64 {
  8.0 + (tab.bounding_box(slider).width - 16.0) * F64(amount) / F64(most)
}

pub fn readings(tab: BrowserTab) -> List<Text> { tab.texts(css(".reading")) }

pub fn places(tab: BrowserTab) -> List<Text> {
  List.filled_by(tab.count(css(".buoy")), i => {
    tab.attribute(css(".buoy.buoy-{i}"), "transform") else panic("a buoy has a place")
  })
}

// Each buoy's place and settings, as the page shows them.
pub fn buoys_shown(tab: BrowserTab) -> List<Text> {
  var shown = places(tab)
  for i, edit buoy in shown {
    buoy.add(" {tab.texts(css(".settings.buoy-{i} .reading")).join(" ")}")
  }

  shown
}

// It makes no sound. A test reads what it was asked to play from `Speaker.play.calls`.
pub data SilentSpeaker {}

pub SilentSpeaker is Speaker {
  fn wake(self) {}
  fn play(self, _samples: [Int], _repeats: Bool) {}
  fn swap(self, _samples: [Int]) {}
  fn stop(self) {}
}
