// The chart of the sea, with its sandbank, whales and buoys.
import browser
import ../advice
import ../changes
import ../course
import ../dragging
import ../game
import ../playback
import ../viewpoint
import ../rules/hearing { Hearing, Reaction }
import ../rules/choir { Buoy, Change, letter }
import ../rules/sea { Direction, Point }
import ./scenery { CliffFace, Sandbank }
import ./water { Water }
import ./whale { WhaleFigure }

pub view Chart() {
  <div class="chart">
    <Water/>
    <svg
      id="chart"
      viewBox="0 0 {sea.width} {sea.height}"
      role="group"
      aria-label="The sea"
      on.pointermove={dragging.follow(event)}
    >
      <Sandbank bank={course.puzzle.limits.bank}/>
      if playback.stage == :spreading { <Wavefronts/> }
      if course.puzzle.scene.cliff is some(cliff) { <CliffFace cliff={cliff}/> }
      for index, heard in game.hearings key heard.whale.name {
        if index == viewpoint.listener {
          <circle class="listener" cx={heard.whale.at.x} cy={heard.whale.at.y} r="25"/>
        }
        if playback.has_outcome and heard.reaction() == :answers { <Answer at={heard.whale.at}/> }
        <WhaleFigure
          whale={heard.whale}
          reaction={shown_reaction(heard)}
          faces_east={heard.whale.at.x < course.puzzle.limits.bank.center.x}
          on.click={viewpoint.listen_as(index)}
        />
      }
      for index, buoy in game.singers.buoys key index { <BuoyMarker index={index} buoy={buoy}/> }
      if advice.shown?.tip is some(tip) { <Mark change={tip.change}/> }
    </svg>
  </div>
}

// A whale shows what it would do, except while the call is on its way.
fn shown_reaction(heard: Hearing) -> Reaction {
  if not playback.is_singing { return heard.reaction() }
  if heard.whale.role is :asleep(_) { :sleeps } else { :keeps_waiting(:too_faint) }
}

// An echo's front is centered behind the cliff, which hides it until the call has got that far.
view Wavefronts() {
  for index, buoy in game.singers.buoys key index {
    radius = playback.spread - buoy.delay
    if radius <= 0 or not is_sounding(buoy) { continue }
    for i, route in sea.routes(course.puzzle.scene.cliff) key i {
      (x, y) = route.source(buoy.at)
      <circle
        class="front buoy-{index}"
        class.reflected={route is :echo(_)}
        cx={x}
        cy={y}
        r={radius}
      />
    }
  }
}

fn is_sounding(buoy: Buoy) -> Bool {
  has_a_note = 0 <= playback.lit_beat - buoy.rests < course.puzzle.scene.call.size
  buoy.volume > 0 and (has_a_note or playback.lights_all_beats)
}

// The new place that a tip proposes, and the way there.
view Mark(change: Change) {
  (from, to) = (game.singers.buoys.get(change.index)?.at, change.buoy.at)

  if from == to { return }

  <g class="mark buoy-{change.index}" aria-hidden="true">
    if from is some(start) {
      <line x1={start.x} y1={start.y} x2={to.x} y2={to.y}/>
    }
    <g class="place" transform="translate({to.x} {to.y})">
      <circle r="13"/>
      <text y="4">{letter(change.index)}</text>
    </g>
  </g>
}

view Answer(at: Point) {
  <g class="answer" class.ended={playback.stage == :finished} transform="translate({at.x} {at.y})">
    for ring in 0..5 {
      <circle r={34 + 9 * ring} style.animation-delay="{ring * 500 - 300}ms"/>
    }
  </g>
}

table direction_of(key: Str) -> Direction? {
  "ArrowLeft"  => :left
  "ArrowRight" => :right
  "ArrowUp"    => :up
  "ArrowDown"  => :down
  else         => none
}

// Having `on.pointermove` makes a held buoy follow the pointer even outside the chart.
view BuoyMarker(index: Int, buoy: Buoy) {
  fn steer(event: KeyEvent) {
    direction = direction_of(event.key) else return
    event.prevent_default()
    changes.walk_buoy(index, direction, if event.shift { 10 } else { 1 })
  }

  // The keys should move the buoy that was pressed, and not one that's drawn over it.
  fn pass_on_focus(event: PointerEvent) {
    if index == dragging.aimed_at { return }
    event.prevent_default()
    aimed = document.get_element_by_id("buoy-{dragging.aimed_at}") else return
    aimed.focus(focus_visible: false, prevent_scroll: true)
  }

  <g
    id="buoy-{index}"
    class="buoy buoy-{index}"
    class.aimed-at={index == dragging.aimed_at}
    class.silent={not is_sounding(buoy)}
    aria-label="Buoy {letter(index)}"
    role="button"
    tabindex="0"
    transform="translate({buoy.at.x} {buoy.at.y})"
    aria-description="Drag it, or use the arrow keys."
    on.pointerdown={dragging.grab(event)}
    on.pointermove={dragging.aim(event)}
    on.mousedown={pass_on_focus(event)}
    on.keydown={steer(event)}
  >
    <circle class="grip" r="17"/>
    <circle class="float" r="10"/>
    <text y="4">{letter(index)}</text>
  </g>
}
