import test_tabs { css, wait }
import ./playing { SilentSpeaker, open_puzzle, open_solution, outcome }
import ./rules/choir { Buoy }
import ./rules/ear
import ./rules/voices
import ./rules/voyage
import ./speaker { Speaker }

with test_tabs, Speaker = SilentSpeaker {}

fn last_swap() -> List<Int> { Speaker.swap.calls[Speaker.swap.calls.size - 1].args.samples }

test "the speaker gets the very samples that each whale is judged by" {
  nursery = voyage.puzzles[9]
  judged = nursery.scene.hearings(nursery.starting_choir())
  tab = open_puzzle(10)
  tab.click("Listen as Mira")
  expect Speaker.play.calls[0].args.samples == judged[0].samples
  expect Speaker.play.calls[0].args.repeats
  tab.click(css(".whale .name", text: "Fig"))
  expect last_swap() == judged[2].samples
}

test "a change is heard at once, and is as loud as the page says" {
  tab = open_puzzle(1)
  tab.click(css(".whale .name", text: "Barnaby"))
  tab.click("Listen as Barnaby")
  expect ear.peak(Speaker.play.calls[0].args.samples) == 106
  tab.type("Delay of B", "41")
  expect ear.peak(last_swap()) == 2
  expect tab.texts(css(".figures"))[1] == "Hears 2, wakes over 20"
}

test "listening ends at a second press, or in another puzzle" {
  tab = open_puzzle(1, frame_rate: 10)
  tab.click("Listen as Luna")
  wait(2100ms)

  // The call takes 600 ms, so it's halfway through its fourth time.
  expect tab.attribute(css(".playhead"), "style") == "left: 50%;"
  stops = Speaker.stop.calls.size
  tab.click(each("Listen as Luna", "Puzzle 7"))
  expect Speaker.stop.calls.size > stops and tab.count(css(".playhead")) == 0
}

test "a call that comes together is heard, and then answered" {
  tab = open_puzzle(1)
  tab.type("Delay of B", "41")
  expect outcome(tab) == "That should do it. Sing the call!"
  tab.click("Sing the call")
  wait(1700ms)
  expect outcome(tab) == "This is what Luna hears." and tab.count(css(".answer")) == 0
  expect ear.notes_in(Speaker.play.calls[0].args.samples)[1].loudness == 91
  wait(600ms)
  expect outcome(tab) == "Luna answers! Nobody wakes." and tab.count(css(".answer")) == 1
  expect Speaker.play.calls.map(call => call.args.repeats) == [false, false]
  tab.click("Next")
  expect tab.is_visible("Company") and tab.count(css(".answer")) == 0
}

test "an answer isn't enough if a neighbor wakes, and nor is silence" {
  (control, setting, expected) = each(
    ("Delay of B", "35", "Luna answers! Barnaby wakes up."),
    ("Delay of B", "16", "Luna can't hear every note. Barnaby wakes up."),
    ("Volume of B", "70", "Luna can't hear every note. Nobody wakes."),
  )
  tab = open_puzzle(1)
  tab.type("Delay of B", "41")
  tab.type(control, setting)
  tab.click("Sing the call")
  wait(2300ms)
  expect outcome(tab) == expected and not tab.is_visible("Next")
}

test "the nursery isn't solved while its last calf is awake" {
  tab = open_solution(10)
  tab.type("Volume of B", "60")
  expect outcome(tab).starts_with("Bright water is loud")
  tab.click("Sing the call")
  wait(2900ms)
  expect outcome(tab) == "Mira answers! Dot wakes up."
  expect not tab.is_visible("Next") and tab.count(css(".solved")) == 0
}

test "a call that's stopped or changed on its way isn't judged" {
  tab = open_puzzle(1)
  tab.type("Delay of B", "40")
  tab.click("Sing the call")
  wait(1700ms)
  tab.click(each("Stop", "Delay of B, more", "Listen as Luna"))
  wait(1s)
  expect outcome(tab) == "That should do it. Sing the call!" and not tab.is_visible("Next")
  expect Speaker.play.calls.count(call => not call.args.repeats) == 1
  expect tab.count(css(".solved")) == 0
}

test "a call doesn't follow the player to another puzzle, though that one's buoys are right" {
  tab = open_solution(2)
  tab.click("Puzzle 1")
  tab.click("Sing the call")
  wait(each(700ms, 1700ms))
  played = Speaker.play.calls.size
  tab.click("Puzzle 2")
  wait(2s)
  expect outcome(tab) == "That should do it. Sing the call!"
  expect Speaker.play.calls.size == played and tab.count(css(".solved")) == 0
}

test "a failed call can't be turned into a win without singing again" {
  tab = open_solution(1)
  tab.type("Delay of B", "35")
  tab.click("Sing the call")
  wait(each(2300ms, 8s))
  expect outcome(tab) == "Luna answers! Barnaby wakes up."
  tab.click("Undo")
  expect outcome(tab) == "That should do it. Sing the call!"
  expect not tab.is_visible("Next") and tab.count(css(".solved")) == 0
}

test "the player can move to another whale in the middle of the call" {
  tab = open_puzzle(1)
  tab.click("Sing the call")
  wait(1600ms)
  tab.click(css(".whale .name", text: "Barnaby"))
  expect ear.peak(last_swap()) == 106 and outcome(tab) == "This is what Barnaby hears."
}

test "a call is sung to wherever the player is listening" {
  tab = open_puzzle(1)
  tab.click(css(".whale .name", text: "Barnaby"))
  tab.click("Sing the call")
  wait(1600ms)
  expect ear.peak(Speaker.play.calls[0].args.samples) == 106
}

test "every whale's reply is heard, whichever one the player is listening as" {
  set_time_limit(120s)

  // With B at full volume the nursery is solved, and at 60 Dot wakes.
  (listener, volume) = each((0, 60), (1, 100), (2, 60), (3, 100))
  nursery = voyage.puzzles[9]
  var singers = nursery.solving_choir()
  singers.set(1, Buoy { ..singers.buoys[1], volume })
  judged = nursery.scene.hearings(singers)

  tab = open_solution(10)
  tab.type("Volume of B", "{volume}")
  tab.click(css(".whale .name", text: judged[listener].whale.name))
  tab.click("Sing the call")

  // The call spreads for 1.5 s and lasts for 1.2 s, and no reply cuts it short.
  wait(2690ms)
  expect Speaker.play.calls.size == 1
  wait(20ms)
  expect Speaker.play.calls.map(call => call.args.samples)
    == [judged[listener].samples, voices.replies(judged)]
}

test "Otto neither sings nor is shown to, when his notes come in the wrong order" {
  tab = open_puzzle(9)
  tab.click("Sing the call")
  wait(5s)
  expect outcome(tab) == "Otto hears the notes in the wrong order."
  expect Speaker.play.calls.size == 1 and tab.count(css(".answer, .reached, .solved")) == 0
}
