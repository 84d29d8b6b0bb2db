import page
import widgets/tooltips
import ./advice
import ./commands
import ./course
import ./holds
import ./keeping
import ./logbook
import ./playback
import ./sailing
import ./speaker { BrowserSpeaker, Speaker }
import ./views/outcome { Outcome }
import ./views/transport { Transport }
import ./views/brief { Brief }
import ./views/chart { Chart }
import ./views/controls { Controls }
import ./views/listening_post { ListeningPost }
import ./views/masthead { Masthead }
import ./views/tip_card { TipCard }
import ./views/toolbar { Toolbar }

with Speaker = BrowserSpeaker {}

// A puzzle is solved or starred only by singing its call, and only after that has been played.
claim never uses logbook.record_call except [playback.sing]
claim before logbook.record_call(_, _, _) { playback.play_through returned _ }

// Only Keep can replace a kept set.
claim never uses logbook.record_kept except [keeping.keep]

// No puzzle is opened with another's buoys.
claim never uses course.turn_to except [sailing.open]

view Page() {
  // How far the page was scrolled when the toolbar was last pressed. The page stays tall enough to
  // be scrolled that far, or losing a buoy or a tip would pull the window back and move the
  // toolbar.
  var scrolled = 0.0

  <div
    class="page dark"
    style.min-height="calc(100dvh + {@scrolled}px)"
    on.keydown={commands.press(event)}
    on.pointerup={holds.release(event.id)}
    on.pointercancel={holds.release(event.id)}
  >
    <Masthead/>
    <main class="game">
      <Brief/>
      <Toolbar on.pointerdown={@scrolled = -(page.rect(".page")?.y else 0.0)}/>
      <div class="sea">
        <div class="lookout">
          <Chart/>
          if advice.shown is some(shown) { <TipCard shown={shown}/> }
        </div>
        <ListeningPost/>
      </div>
      <div class="desk"><Transport/><Outcome/><Controls/></div>
    </main>
    <tooltips.Tooltips/>
  </div>
}
