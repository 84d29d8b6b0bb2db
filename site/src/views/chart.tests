import test_tabs { BrowserTab, css, wait }
import ../playing { open_moored, open_puzzle }

with test_tabs

test "the call spreads from its buoy, and from the buoy's image in the cliff" {
  tab = open_puzzle(6, frame_rate: 10)
  tab.type("Delay of A", "100")
  tab.click("Sing the call")
  expect tab.count(css(".front")) == 0
  wait(900ms)
  expect tab.attribute(css(".front:not(.reflected)"), "cx") == "170"
  expect tab.attribute(css(".front.reflected"), "cx") == "1210"

  // In slow motion that is 600 ticks, of which the buoy waited for 100.
  expect tab.attribute(css(".front.reflected"), "r") == "500"
}

test "the water and the buoys show the beat that's picked" {
  tab = open_puzzle(9, frame_rate: 10)
  tab.type("Rest of B", "2")
  scale = tab.bounding_box(css("#water")).width / 720.0
  (beat, silent, is_high) =
    each(("#beat-1", "B", false), ("#beat-2", "B", true), ("#beat-3", "A", false))
  tab.click(css(beat))
  wait(200ms)
  color = tab.color_at(css("#water"), 200.0 * scale, 180.0 * scale)
  expect (color.r > color.g) == is_high
  expect tab.texts(css(".buoy.silent")) == [silent]
}

test "the chart keeps up with the call as it's sung" {
  tab = open_puzzle(9, frame_rate: 10)
  tab.type("Rest of B", "2")
  tab.click("Sing the call")
  wait(1800ms)
  expect tab.texts(css(".buoy.silent")) == ["B"]
  wait(1200ms)
  expect tab.texts(css(".buoy.silent")) == ["A"]
}

test "the call is seen to spread, though the first buoy to start is turned right down" {
  tab = open_puzzle(9, frame_rate: 10)
  tab.type("Volume of A", "0")
  tab.type("Rest of B", "2")
  tab.click("Sing the call")
  wait(500ms)
  expect tab.count(css(".front")) == 1
}

test "the buoys that are seen to start the call are those that are heard first" {
  set_time_limit(120s)
  volumes = each([100, 100], [0, 1], [1, 0], [0, 0])
  tab = open_puzzle(9, frame_rate: 10)
  for i, volume in volumes { tab.type("Volume of {letter(i)}", "{volume}") }
  for rests in [[0, 2], [1, 1], [2, 1]] {
    for i, beats in rests { tab.type("Rest of {letter(i)}", "{beats}") }
    tab.click("Sing the call")
    wait(200ms)
    for i in 0..2 {
      is_first = volumes[i] > 0 and (volumes[1 - i] == 0 or rests[i] <= rests[1 - i])
      expect (tab.count(css(".front.buoy-{i}")) == 1) == is_first
    }
  }
}

// The water's green at Tuck's eye, which is 15 where it's silent.
fn glow_at_tuck(tab: BrowserTab) -> Int {
  scale = tab.bounding_box(css("#water")).width / 720.0
  Int(tab.color_at(css("#water"), 400.0 * scale, 290.0 * scale).g)
}

test "Tuck wakes in the dark of beat 1, and All beats shows why, except while the call is sung" {
  set_time_limit(120s)
  tab = open_moored(
    4,
    [Buoy { at: Point(540, 70) }, Buoy { at: Point(610, 150), delay: 99 }],
    frame_rate: 10,
  )
  wait(600ms)
  expect tab.texts(css(".figures"))[1] == "Hears 99, wakes over 21" and glow_at_tuck(tab) < 25
  tab.click("All beats")
  wait(200ms)
  expect glow_at_tuck(tab) > 80 and tab.count(css(".beat[aria-pressed=true]")) == 0

  tab.click("Sing the call")
  wait(1800ms)
  expect glow_at_tuck(tab) < 25
  wait(600ms)
  expect glow_at_tuck(tab) > 80
  wait(600ms)
  expect glow_at_tuck(tab) > 80 and tab.attribute("All beats", "aria-pressed") == "true"

  tab.click(css("#beat-1"))
  wait(200ms)
  expect glow_at_tuck(tab) < 25 and tab.attribute("All beats", "aria-pressed") == "false"
}

test "All beats shows every buoy that sings, and stays behind with its puzzle" {
  tab = open_puzzle(9)
  tab.type("Rest of B", "2")
  expect tab.texts(css(".buoy.silent")) == ["B"]
  tab.click("All beats")
  expect tab.count(css(".buoy.silent")) == 0
  tab.click("Puzzle 1")
  expect not tab.is_visible("All beats")
  expect tab.attribute(css("#beat-1"), "aria-pressed") == "true"
}
