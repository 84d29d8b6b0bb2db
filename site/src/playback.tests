import test_tabs { css, wait }
import ./playing { SilentSpeaker, open_puzzle }
import ./rules/ear
import ./rules/voyage
import ./speaker { Speaker }

with test_tabs, Speaker = SilentSpeaker {}

fn last_swap() -> List<Int> { Speaker.swap.calls[Speaker.swap.calls.size - 1].args.samples }

test "the speaker gets the very samples that each whale is judged by" {
  nursery = voyage.puzzles[9]
  judged = nursery.scene.hearings(nursery.starting_choir())
  tab = open_puzzle(10)
  tab.click("Listen as Mira")
  expect Speaker.play.calls[0].args.samples == judged[0].samples
  expect Speaker.play.calls[0].args.repeats
  tab.click(css(".whale .name", text: "Fig"))
  expect last_swap() == judged[2].samples
}

test "a change is heard at once, and is as loud as the page says" {
  tab = open_puzzle(1)
  tab.click(css(".whale .name", text: "Barnaby"))
  tab.click("Listen as Barnaby")
  expect ear.peak(Speaker.play.calls[0].args.samples) == 106
  tab.type("Delay of B", "41")
  expect ear.peak(last_swap()) == 2
  expect tab.texts(css(".figures"))[1] == "Hears 2, wakes over 20"
}

test "listening ends at a second press, or in another puzzle" {
  tab = open_puzzle(1)
  tab.click("Listen as Luna")
  wait(2s)
  expect tab.count(css(".playhead")) == 1
  stops = Speaker.stop.calls.size
  tab.click(each("Listen as Luna", "Puzzle 7"))
  expect Speaker.stop.calls.size > stops and tab.count(css(".playhead")) == 0
}
