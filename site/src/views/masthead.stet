import ../game
import ../logbook
import ../rules/voyage
import ./help { HowToPlay }

pub view Masthead() {
  <header>
    <h1>"Calling One Whale"</h1>
    <HowToPlay/>
    <nav aria-label="Puzzles">
      for index, puzzle in voyage.puzzles key index {
        number = index + 1
        <button
          class="stop"
          aria-label="Puzzle {number}"
          class.solved={logbook.is_solved(number)}
          data-tip="{puzzle.title}{if logbook.is_solved(number) { ", solved" } else { "" }}"
          aria-current={if game.number == number { "step" }}
          on.click={game.open(number)}
        >
          "{number}"
        </button>
      }
      <button
        class="stop open-sea"
        class.solved={game.is_open_sea and logbook.is_solved(game.number)}
        aria-current={if game.is_open_sea { "step" }}
        data-tip="A new puzzle at each press"
        on.click={game.sail_on()}
      >
        "Open sea"
      </button>
    </nav>
  </header>
}
