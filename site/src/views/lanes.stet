// A close-up of one beat, with a lane for each buoy's arrivals and one for what they add up to.
import ../course
import ../game
import ../viewpoint
import ../rules/arrivals { Arrival, strength_per_loudness }
import ../rules/choir { letter }
import ../rules/hearing { Hearing }
import ../rules/song
import ../rules/traces { CloseUp }

// Each lane is as tall as the loudness that it reaches to, so that they all have one scale.
const buoy_reach = 75

pub view Lanes(heard: Hearing) {
  close_up =
    CloseUp(viewpoint.beat, heard.whale.at, course.puzzle.limits.bank, course.puzzle.scene.cliff)
  threshold = heard.whale.role.threshold()

  <div class="lanes" class.has-echoes={course.puzzle.scene.cliff is not none}>
    for buoy in 0..game.singers.buoys.size {
      sung = heard.arrivals.filter(it => it.buoy == buoy and it.beat == close_up.beat)
      <Lane
        class="buoy-{buoy}"
        name={letter(buoy)}
        detail={times(sung)}
        close_up={close_up}
        reach={buoy_reach}
      >
        for i, arrival in sung key i { <Wave arrival={arrival} close_up={close_up}/> }
      </Lane>
    }
    <Lane
      class="sum"
      name="="
      detail="what {heard.whale.name} hears"
      close_up={close_up}
      reach={traces.reach(heard)}
    >
      if not heard.tells_notes_apart_in(close_up.beat) {
        for y in [threshold, -threshold] {
          <path class="threshold" d="M{close_up.first_lag} {y}H{close_up.last_lag}"/>
        }
      }
      <polyline points={close_up.trace(tick => heard.samples[tick])}/>
    </Lane>
  </div>
}

fn times(sung: [Arrival]) -> Text {
  if sung.is_empty() { return "resting" }
  sung.map(it => "{if it.route is :direct { "" } else { "echo " }}{song.in_ms(it.lag)}").join(", ")
}

view Lane(name: Str, detail: Str, close_up: CloseUp, reach: Int, children: view(), ...div) {
  <div class="lane" style.flex-grow="{reach}" ...>
    <p><b>{name}</b><span class="times">{detail}</span></p>
    <svg
      viewBox="{close_up.first_lag} {-reach} {close_up.width()} {2 * reach}"
      preserveAspectRatio="none"
      aria-hidden="true"
    >
      children()
    </svg>
  </div>
}

// The dot is on the same crest of every arrival, which shows when two are a whole wave apart.
view Wave(arrival: Arrival, close_up: CloseUp) {
  <g class={if arrival.route is :direct { "direct" } else { "echo" }}>
    <polyline points={close_up.trace(tick => arrival.sample_at(tick))}/>
    <path class="dot" d="M{arrival.lag} {-arrival.strength / strength_per_loudness}h0.01"/>
  </g>
}
