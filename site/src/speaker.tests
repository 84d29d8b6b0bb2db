import test_tabs { wait }
import ./playing { open_puzzle, outcome }

test "the browser's own audio takes a loop, a swap, a call and an answer" with test_tabs {
  tab = open_puzzle(1)
  tab.click("Listen as Luna")
  tab.type("Delay of B", "41")
  tab.click("Sing the call")
  wait(6s)
  expect outcome(tab) == "Luna answers! Nobody wakes."
}
