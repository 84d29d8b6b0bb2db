import ./views/brief { Brief }
import ./views/chart { Chart }
import ./views/masthead { Masthead }

view Page() {
  <div class="page dark">
    <Masthead/>
    <main class="game">
      <Brief/>
      <div class="sea"><Chart/></div>
    </main>
  </div>
}
