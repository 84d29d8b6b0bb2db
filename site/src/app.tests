import test_tabs { css, open_tab }

with test_tabs

test "each puzzle shows its own whales, buoys and tunes" {
  tab = open_tab("/")
  expect tab.texts(css(".whale .name")) == ["Luna", "Barnaby"]
  expect tab.texts(css(".whale.woken .name")) == ["Barnaby"]
  expect tab.attribute("Buoy B", "transform") == "translate(130 208)"
  expect tab.count(css(".cliff")) == 0

  tab.click("Puzzle 5")
  expect tab.count(css(".cliff")) == 1 and tab.count(css(".buoy")) == 1

  tab.click("Puzzle 9")
  expect tab.texts(css(".sung .note")) == ["low", "high"]
  expect tab.texts(css(".wanted .note")) == ["high", "low"]
}
