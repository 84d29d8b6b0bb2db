import test_tabs { css, wait }
import ./playing { open_puzzle }

test "the browser's own audio takes a loop, a swap, a call and an answer" with test_tabs {
  tab = open_puzzle(1)
  tab.click("Listen as Luna")
  tab.type("Delay of B", "41")
  tab.click("Sing the call")
  wait(6s)
  expect tab.texts(css("#outcome")) == ["Luna answers! Nobody wakes."]
}
