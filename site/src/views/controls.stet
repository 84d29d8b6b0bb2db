// The sliders for each buoy.
import icons { Icon }
import ../course
import ../game
import ../rules/choir { Buoy, letter }
import ../rules/song
import ./slider { Slider }

pub view Controls() {
  <section aria-label="Buoys" tabindex="-1">
    // A new puzzle gets new sliders, so one that's being held can't go on to tune it.
    for index, buoy in game.singers.buoys key (course.number, index) {
      <BuoySettings index={index} buoy={buoy}/>
    }
    <p id="helped" role="status">
      if game.is_helped {
        "You've had help here, so a win won't earn a star. To clear that, press Start over "
        <Icon name={icons.rotate_ccw}/>
      }
    </p>
  </section>
}

view BuoySettings(index: Int, buoy: Buoy) {
  live most_rests = game.singers.limits.rests

  <div class="settings panel buoy-{index}">
    <span class="letter" aria-hidden="true">{letter(index)}</span>
    <div>
      <Slider
        index={index}
        setting={:delay}
        amount={buoy.delay}
        most={choir.longest_delay}
        reading={song.in_ms(buoy.delay)}
      />
      <Slider
        index={index}
        setting={:volume}
        amount={buoy.volume}
        most={100}
        reading="{buoy.volume}%"
      />
      if @most_rests > 0 {
        <Slider
          index={index}
          setting={:rests}
          amount={buoy.rests}
          most={@most_rests}
          reading={buoy.rests.with_noun("beat", "beats")}
        />
      }
    </div>
  </div>
}
