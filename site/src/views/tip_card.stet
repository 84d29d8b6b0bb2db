// A tip, in words. It stands by the chart, which marks the place that it names.
import ../advice { Advice }
import ../course
import ../game
import ../rules/choir { Buoy, Change, letter }
import ../rules/hearing { Whale }
import ../rules/song
import ../rules/tip { Tip }
import ../rules/trouble { listed }

pub view TipCard(shown: Advice) {
  // The outcome is beside Sing the call, which is what comes next.
  fn close() {
    advice.close()
    Window.focus("result")
  }

  fn follow() {
    advice.follow()
    if advice.shown is none { Window.focus("result") } else { Window.scroll_into_view("tip") }
  }

  <section id="tip" class="panel" aria-label="A tip" aria-describedby="tip-words" tabindex="-1">
    <div id="tip-words" aria-live="polite" aria-atomic="true">
      if shown.tip is some(tip) {
        <p class="trouble">{trouble.in_words(game.hearings)}</p>
        <p class="proposal buoy-{tip.change.index}">{proposal(tip.change, shown.singers.buoys)}</p>
        <p class="promise">{promise(tip, course.puzzle.scene.whales)}</p>
      } else {
        <p>"Your buoys already solve it. Sing the call!"</p>
      }
    </div>
    <footer>
      if shown.tip is not none {
        <button class="primary" on.click={follow()}>"Do it"</button>
      }
      <button class="ghost" on.click={close()}>
        if shown.tip is none { "Close" } else { "No thanks" }
      </button>
    </footer>
  </section>
}

fn proposal(change: Change, buoys: [Buoy]) -> Text {
  (name, buoy) = (letter(change.index), change.buoy)
  before = buoys.get(change.index)
    else return "Moor {name} at the mark{and_set(settings(Buoy { at: buoy.at }, buoy))}."

  if before.at == buoy.at {
    "Set {name}'s {listed(settings(before, buoy))}."
  } else {
    "Move {name} to the mark{and_set(settings(before, buoy))}."
  }
}

// The settings that change.
fn settings(before: Buoy, buoy: Buoy) -> List<Text> {
  var changed = List<Text>()
  if buoy.delay != before.delay { changed.push("delay to {song.in_ms(buoy.delay)}") }
  if buoy.volume != before.volume { changed.push("volume to {buoy.volume}%") }
  if buoy.rests != before.rests {
    changed.push("rest to {buoy.rests.with_noun("beat", "beats")}")
  }

  changed
}

fn and_set(changed: [Text]) -> Text {
  if changed.is_empty() { "" } else { ", and set its {listed(changed)}" }
}

fn promise(tip: Tip, whales: [Whale]) -> Text {
  var figures = List<Text>()
  for i, whale in whales {
    figures.push(match whale.role {
      :waiting(request) =>
        "{whale.name}'s faintest note is {tip.figures[i]} (needs {request.loudness})"
      :asleep(limit) => "{whale.name} hears {tip.figures[i]} (wakes over {limit})"
    })
  }

  "Then {listed(figures)}. {verdict(tip.solves)}"
}

table verdict(solves: Bool) -> Str {
  true  => "That solves it."
  false => "That doesn't solve it yet, but it's a step toward a solution."
}
