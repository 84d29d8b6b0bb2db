// The sliders for each buoy.
import icons { Icon }
import ../dragging
import ../game
import ../rules/choir { Buoy, letter }
import ../rules/song

pub view Controls() {
  <section aria-label="Buoys" tabindex="-1">
    for index, buoy in game.singers.buoys key index { <BuoySettings index={index} buoy={buoy}/> }
    <p id="helped" role="status">
      if game.is_helped {
        "You've had help here, so a win won't earn a star. To clear that, press Start over "
        <Icon name={icons.rotate_ccw}/>
      }
    </p>
  </section>
}

view BuoySettings(index: Int, buoy: Buoy) {
  live most_rests = game.singers.limits.rests

  <div class="settings panel buoy-{index}">
    <span class="letter" aria-hidden="true">{letter(index)}</span>
    <div>
      <Slider
        name="Delay"
        index={index}
        amount={buoy.delay}
        most={choir.longest_delay}
        reading={song.in_ms(buoy.delay)}
        on.set={game.set_delay(index, value)}
      />
      <Slider
        name="Volume"
        index={index}
        amount={buoy.volume}
        most={100}
        reading="{buoy.volume}%"
        on.set={game.set_volume(index, value)}
      />
      if @most_rests > 0 {
        <Slider
          name="Rest"
          index={index}
          amount={buoy.rests}
          most={@most_rests}
          reading={buoy.rests.with_noun("beat", "beats")}
          on.set={game.set_rests(index, value)}
        />
      }
    </div>
  </div>
}

// One step can be the difference between waking a whale and not, so a button at each end takes one.
view Slider(name: Str, index: Int, amount: Int, most: Int, reading: Str, on.set: Int) {
  live label = "{name} of {letter(index)}"

  <div class="slider" class.locked={dragging.is_holding}>
    <span aria-hidden="true">{name}</span>
    <button
      class="plain"
      tabindex="-1"
      aria-label="{@label}, less"
      disabled={amount == 0}
      on.click={on.set(amount - 1)}
    >
      "−"
    </button>
    <input
      type="range"
      aria-label={@label}
      aria-valuetext={reading}
      min="0"
      max={most}
      value={amount}
      on.input={on.set(value)}
      on.pointerdown={game.end_gesture()}
    />
    <button
      class="plain"
      tabindex="-1"
      aria-label="{@label}, more"
      disabled={amount == most}
      on.click={on.set(amount + 1)}
    >
      "+"
    </button>
    <span class="reading">{reading}</span>
  </div>
}
