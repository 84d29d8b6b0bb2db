import widgets/tooltips
import ./views/brief { Brief }
import ./views/chart { Chart }
import ./views/controls { Controls }
import ./views/masthead { Masthead }

view Page() {
  <div class="page dark">
    <Masthead/>
    <main class="game">
      <Brief/>
      <div class="sea"><Chart/></div>
      <div class="desk"><Controls/></div>
    </main>
    <tooltips.Tooltips/>
  </div>
}
