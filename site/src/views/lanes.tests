import test_tabs { BrowserTab, css }
import ../playing { open_puzzle }

with test_tabs

fn passes_through(tab: BrowserTab, shape: Str, point: Str) -> Bool {
  (tab.attribute(css(shape), "points") else "").contains(" {point} ")
}

test "the lanes show each arrival where it comes, and their sum" {
  tab = open_puzzle(1)

  // Luna is 472 from A and 480 from B, so these delays line the two up.
  tab.type("Delay of A", "8")
  tab.type("Delay of B", "0")
  expect tab.texts(css(".times")) == ["24.00 ms", "24.00 ms", "what Luna hears"]
  expect tab.attribute(css(".buoy-0 .dot"), "d") == "M480 -45h0.01"

  // One tick from the crest, waves of 45.8 and 45.4 are at 99.2% of their height.
  expect passes_through(tab, ".buoy-0 polyline", "481,-45.4")
  expect passes_through(tab, ".buoy-1 polyline", "481,-45.0")
  expect passes_through(tab, ".sum polyline", "481,-90.5")

  tab.click(css("[role=tab] strong", text: "Barnaby"))
  expect tab.texts(css(".times")) == ["18.65 ms", "17.45 ms", "what Barnaby hears"]
}

test "an echo shares its buoy's lane" {
  tab = open_puzzle(5)
  expect tab.texts(css(".buoy-0 .times")) == ["24.15 ms, echo 27.20 ms"]
  expect tab.attribute(css(".echo .dot"), "d") == "M544 -33h0.01"
}

test "a rest moves a buoy's notes to later beats, and each beat can be looked at" {
  tab = open_puzzle(9)
  tab.type("Rest of B", "1")
  expect tab.texts(css(".caption span")) == ["low 47", "low 47", "high 47", "high 47", "rest"]
  expect tab.texts(css(".times"))[..2] == ["22.50 ms", "resting"]
  expect passes_through(tab, "#beat-1 polygon", "5200,-47.0")
  tab.click(css("#beat-3"))
  expect tab.texts(css(".times"))[..2] == ["resting", "22.60 ms"]

  // This puzzle has no third beat.
  tab.click("Puzzle 1")
  expect tab.attribute(css("#beat-1"), "aria-pressed") == "true"
}

test "a sleeper's plots have its own limit, and each beat's own peak" {
  tab = open_puzzle(8)
  tab.type("Rest of B", "2")
  tab.click(css("[role=tab] strong", text: "Bram"))

  // Bram is 223 from A and 294 from B, which gives 64.2 and 57.6. A peak is rounded up.
  expect tab.texts(css(".caption span")) == ["high 65", "middle 65", "high 58", "middle 58"]
  expect tab.attribute(css("#beat-1 .threshold"), "d") == "M0 20H12000M0 -20H12000"
  expect tab.attribute(css(".sum .threshold:first-of-type"), "d") == "M162 20H522"
}

test "where two notes share a beat, Cleo's lane has their sum but no line, and Bram's has both" {
  set_time_limit(120s)
  tab = open_puzzle(8)
  tab.type("Rest of B", "1")
  for (whale, beat, lines) in [("Cleo", 1, 2), ("Cleo", 2, 0), ("Bram", 2, 2), ("Bram", 1, 2)] {
    tab.click(css("[role=tab] strong", text: whale))
    tab.click(css("#beat-{beat}"))
    expect tab.count(css(".sum .threshold")) == lines and tab.count(css(".sum polyline")) == 1
  }
}
