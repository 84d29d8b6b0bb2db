import test_tabs { css }
import ./playing { open_puzzle, readings }

with test_tabs

test "each shortcut does what the help says" {
  tab = open_puzzle(4)
  tab.press("w")
  tab.press("l")
  expect tab.attribute("Listen as Tuck", "aria-pressed") == "true"
  tab.press("w")
  expect tab.is_visible("Listen as Juno")
  tab.press("b")
  expect tab.attribute(css("#beat-2"), "aria-pressed") == "true"
  tab.press("s")
  expect tab.is_visible("Stop")
  tab.type("Delay of A", "20")
  tab.press("ctrl+z")
  expect readings(tab)[0] == "0.00 ms"
  tab.press("ctrl+shift+z")
  expect readings(tab)[0] == "1.00 ms"
}
