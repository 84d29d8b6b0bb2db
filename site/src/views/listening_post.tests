import test_tabs { css }
import ../playing { open_moored, open_puzzle, sing }
import ../rules/choir { Buoy }
import ../rules/sea { Point }

with test_tabs

test "the tabs give each whale's loudness and what it will do" {
  tab = open_puzzle(1)

  // A is 472 from Luna and 365 from Barnaby, so alone it's 40,000 / 872 and 40,000 / 765.
  tab.type("Volume of B", "0")
  expect tab.texts(css(".figures")) == ["Faintest note 46, needs 80", "Hears 53, wakes over 20"]
  expect tab.texts(css(".verdict")) == ["too faint", "will wake"]
  expect tab.attribute(css("[aria-selected=true] .meter span"), "style") == "width: 36%;"

  tab.type("Volume of B", "100")
  tab.type("Delay of B", "41")
  expect tab.texts(css(".figures"))[0] == "Faintest note 91, needs 80"
  expect tab.texts(css(".verdict")) == ["will answer", "will sleep on"]
}

test "a whale is chosen on the chart, and a new puzzle starts at the one that's called" {
  tab = open_puzzle(10)
  tab.click(css(".whale .name", text: "Dot"))
  expect tab.texts(css("[aria-selected=true] strong")) == ["Dot"]
  expect tab.attribute(css(".listener"), "cx") == "400"
  tab.click("Puzzle 9")
  expect tab.texts(css("[aria-selected=true] strong")) == ["Otto"]
  expect tab.texts(css(".verdict")) == ["wrong order"]
}

test "Otto refuses notes that overlap, and more notes than his tune has, however loud they are" {
  set_time_limit(120s)
  (rests, verdict, story) = each(
    (1, "notes overlap", "Otto hears notes on top of each other."),
    (2, "too many notes", "Otto hears more notes than the tune has."),
  )
  first: List<Buoy> = [Buoy { at: Point(140, 150) }, Buoy { at: Point(140, 210) }]
  tab = open_moored(9, first + first.map(buoy => Buoy { ..buoy, rests }))
  expect tab.texts(css(".verdict")) == [verdict]
  expect tab.texts(css(".figures"))[0].starts_with("Faintest note 93,")
  expect sing(tab) == story and tab.count(css(".solved")) == 0
}

test "the close-up names its beat under All beats, and the B key leaves that for the next beat" {
  tab = open_puzzle(4)
  (heading, picked) = (css("h3", showing: "close up"), css(".plots [aria-pressed=true]"))
  tab.click("All beats")
  expect tab.has_text(heading, "The arrivals, close up, in beat 1")
  for beat in [2, 1] {
    tab.press("b")
    expect tab.count(picked) == 1 and tab.attribute(picked, "id") == "beat-{beat}"
    expect not tab.has_text(heading, "in beat")
  }
}
