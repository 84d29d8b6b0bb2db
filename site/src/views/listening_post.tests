import test_tabs { css }
import ../playing { open_puzzle }

with test_tabs

test "the tabs give each whale's loudness and what it will do" {
  tab = open_puzzle(1)

  // A is 472 from Luna and 365 from Barnaby, so alone it's 40,000 / 872 and 40,000 / 765.
  tab.type("Volume of B", "0")
  expect tab.texts(css(".figures")) == ["Faintest note 46, needs 80", "Hears 53, wakes over 20"]
  expect tab.texts(css(".verdict")) == ["too faint", "will wake"]
  expect tab.attribute(css("[aria-selected=true] .meter span"), "style") == "width: 36%;"

  tab.type("Volume of B", "100")
  tab.type("Delay of B", "41")
  expect tab.texts(css(".figures"))[0] == "Faintest note 91, needs 80"
  expect tab.texts(css(".verdict")) == ["will answer", "will sleep on"]
}

test "a whale is chosen on the chart, and a new puzzle starts at the one that's called" {
  tab = open_puzzle(10)
  tab.click(css(".whale .name", text: "Dot"))
  expect tab.texts(css("[aria-selected=true] strong")) == ["Dot"]
  expect tab.attribute(css(".listener"), "cx") == "400"
  tab.click("Puzzle 9")
  expect tab.texts(css("[aria-selected=true] strong")) == ["Otto"]
  expect tab.texts(css(".verdict")) == ["wrong order"]
}
