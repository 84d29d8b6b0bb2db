import test_tabs { css }
import ../playing { open_puzzle }

with test_tabs

test "notes that share a beat are each drawn against Cleo's line, and added up against Bram's" {
  tab = open_puzzle(8)
  tab.type("Rest of B", "1")
  expect tab.texts(css("#beat-2 .caption span")) == ["middle 46", "high 44"]
  expect tab.attribute(css("#beat-2 .threshold"), "d") == "M0 60H12000M0 -60H12000"
  for (note, top, height) in [("middle", "-46", "92"), ("high", "-44", "88")] {
    expect tab.attribute(css("#beat-2 rect.note-{note}"), "y") == top
    expect tab.attribute(css("#beat-2 rect.note-{note}"), "height") == height
  }

  expect tab.count(css("#beat-2 polygon")) == 0 and tab.count(css(".beat polygon")) == 3

  // Alone, these notes are 65 and 58 at Bram.
  tab.click(css("[role=tab] strong", text: "Bram"))
  expect tab.texts(css("#beat-2 .caption span")) == ["middle + high 122"]
  expect tab.count(css(".beat rect")) == 0
  expect (tab.attribute(css("#beat-2 polygon"), "points") else "").contains(",-121.")
}
