// The sliders for each buoy, and the buttons that moor, haul in and keep them.
import icons { Icon }
import ../dragging
import ../game
import ../rules/choir { Buoy, letter }
import ../rules/song

pub view Controls() {
  live count = game.singers.buoys.size

  <section aria-label="Buoys" tabindex="-1">
    for index, buoy in game.singers.buoys key index { <BuoySettings index={index} buoy={buoy}/> }
    <div class="tools">
      if game.singers.has_room() {
        <button class="small moor buoy-{@count}" on.click={game.moor()}>
          <Icon name={icons.anchor}/>"Moor {letter(@count)}"
        </button>
      } else {
        <span class="full">"No spare buoy"</span>
      }
      if @count > 1 {
        <button class="small ghost" on.click={game.haul_in()}>
          "Haul in {letter(@count - 1)}"
        </button>
      }
      <button
        class="small ghost icon end"
        aria-label="Undo"
        data-tip="Undo"
        disabled={not game.can_undo}
        on.click={game.step_back()}
      >
        <Icon name={icons.undo_2}/>
      </button>
      <button
        class="small ghost icon"
        aria-label="Redo"
        data-tip="Redo"
        disabled={not game.can_redo}
        on.click={game.step_forward()}
      >
        <Icon name={icons.redo_2}/>
      </button>
      <button
        class="small ghost icon"
        aria-label="Start over"
        data-tip="Start over"
        on.click={game.start_over()}
      >
        <Icon name={icons.rotate_ccw}/>
      </button>
    </div>
    <Keeping/>
    <p id="helped" role="status">
      if game.is_helped {
        "You've had help here, so a win won't earn a star. To clear that, press Start over "
        <Icon name={icons.rotate_ccw}/>
      }
    </p>
  </section>
}

view Keeping() {
  var presses = 0

  fn keep() {
    game.keep()
    @presses += 1
  }

  <div class="tools">
    <p id="kept" role="status">
      // A new key makes a screen reader say it at every press, though the words are the same.
      if game.is_kept { <span key={@presses}>"These buoys are kept."</span> }
    </p>
    <button class="small ghost end" on.click={keep()}><Icon name={icons.bookmark}/>"Keep"</button>
    <button
      class="small ghost"
      class.locked={dragging.is_holding}
      disabled={not game.can_bring_back}
      on.click={game.bring_back()}
    >
      <Icon name={icons.archive_restore}/>"Bring back"
    </button>
  </div>
}

view BuoySettings(index: Int, buoy: Buoy) {
  live most_rests = game.singers.limits.rests

  <div class="settings panel buoy-{index}">
    <span class="letter" aria-hidden="true">{letter(index)}</span>
    <div>
      <Slider
        name="Delay"
        index={index}
        amount={buoy.delay}
        most={choir.longest_delay}
        reading={song.in_ms(buoy.delay)}
        on.set={game.set_delay(index, value)}
      />
      <Slider
        name="Volume"
        index={index}
        amount={buoy.volume}
        most={100}
        reading="{buoy.volume}%"
        on.set={game.set_volume(index, value)}
      />
      if @most_rests > 0 {
        <Slider
          name="Rest"
          index={index}
          amount={buoy.rests}
          most={@most_rests}
          reading={buoy.rests.with_noun("beat", "beats")}
          on.set={game.set_rests(index, value)}
        />
      }
    </div>
  </div>
}

// One step can be the difference between waking a whale and not, so a button at each end takes one.
view Slider(name: Str, index: Int, amount: Int, most: Int, reading: Str, on.set: Int) {
  live label = "{name} of {letter(index)}"

  <div class="slider" class.locked={dragging.is_holding}>
    <span aria-hidden="true">{name}</span>
    <button
      class="plain"
      tabindex="-1"
      aria-label="{@label}, less"
      disabled={amount == 0}
      on.click={on.set(amount - 1)}
    >
      "−"
    </button>
    <input
      type="range"
      aria-label={@label}
      aria-valuetext={reading}
      min="0"
      max={most}
      value={amount}
      on.input={on.set(value)}
      on.pointerdown={game.end_gesture()}
    />
    <button
      class="plain"
      tabindex="-1"
      aria-label="{@label}, more"
      disabled={amount == most}
      on.click={on.set(amount + 1)}
    >
      "+"
    </button>
    <span class="reading">{reading}</span>
  </div>
}
