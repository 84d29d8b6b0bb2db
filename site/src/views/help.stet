// The dialogs that explain the game, and give a puzzle away.
import icons { Icon }
import widgets/dialog
import widgets/shortcuts
import ../advice
import ../changes
import ../commands
import ../course

pub view HowToPlay() {
  var is_open = false

  <button class="small ghost" on.click={@is_open = true}>"How to play"</button>
  if @is_open {
    <dialog.Dialog class="guide" aria-label="How to play" on.close={@is_open = false}>
      <h2 tabindex="-1" autofocus>"Call one whale, and wake no others"</h2>
      <p>"Sounds that arrive in step add up, and sounds that arrive out of step cancel."</p>
      <ol>
        <li>
          <b>"Moor the buoys. "</b>
          "Drag them about the sandbank, and give each a delay and a volume."
        </li>
        <li>
          <b>"Listen as any whale. "</b>
          "You hear just what it does. In the close-up, a dot marks the middle of each " "arrival, and the faint waves are echoes."
        </li>
        <li>
          <b>"Sing the call. "</b>
          "The waiting whale answers if the notes that reach its dashed line are its tune, " "in order and with no others. A sleeper wakes if anything crosses its line."
        </li>
      </ol>
      <p>
        <b>"Trying an idea. "</b>
        "Press Keep to store your buoys as they stand, and Bring back to return to them, even on "
        "another visit. Each puzzle keeps one set. If you'd had help, that comes back with it."
      </p>
      <p>
        <b>"Tips. "</b>
        "Stuck? Press Hint, and then Help me from here. A tip starts from your own buoys, and "
        "changes just one. The figures can get worse on the way, but six tips at most solve any "
        "puzzle."
      </p>
      <p>
        <b>"Stars. "</b>
        "Solve a puzzle without help to earn its star, for good. The written hint is free. A tip "
        "that proposes a change, or a shown solution, counts as help until you press Start over, "
        "even if you don't use it."
      </p>
      <shortcuts.Sheet commands={commands.all}/>
      <footer><button class="primary" on.click={@is_open = false}>"Dive in"</button></footer>
    </dialog.Dialog>
  }
}

pub view Hint() {
  var is_open = false

  fn ask_for_a_tip() {
    advice.ask()
    @is_open = false
    Window.scroll_into_view("chart")
    Window.scroll_into_view("tip")
    Window.focus("tip")
  }

  fn give_away() {
    changes.show_solution()
    @is_open = false
  }

  <button class="small ghost" on.click={@is_open = true}>
    <Icon name={icons.lightbulb}/>"Hint"
  </button>
  if @is_open {
    <dialog.Dialog class="guide" aria-label="A hint" on.close={@is_open = false}>
      <h2>"A hint"</h2>
      <p>{course.puzzle.hint}</p>
      <p class="muted">
        "That hint is free. A tip or a solution means no star, until you start over."
      </p>
      <footer>
        <button class="ghost" on.click={ask_for_a_tip()}>"Help me from here"</button>
        <button class="ghost" on.click={give_away()}>"Show me a solution"</button>
        <button class="primary" autofocus on.click={@is_open = false}>"I'll try that"</button>
      </footer>
    </dialog.Dialog>
  }
}
