import widgets/tooltips
import ./commands
import ./speaker { BrowserSpeaker, Speaker }
import ./views/outcome { Outcome }
import ./views/transport { Transport }
import ./views/brief { Brief }
import ./views/chart { Chart }
import ./views/controls { Controls }
import ./views/listening_post { ListeningPost }
import ./views/masthead { Masthead }

with Speaker = BrowserSpeaker {}

view Page() {
  <div class="page dark" on.keydown={commands.press(event)}>
    <Masthead/>
    <main class="game">
      <Brief/>
      <div class="sea"><Chart/><ListeningPost/></div>
      <div class="desk"><Transport/><Outcome/><Controls/></div>
    </main>
    <tooltips.Tooltips/>
  </div>
}
