import icons { Icon }
import ../course
import ../logbook
import ../sailing
import ../rules/voyage
import ./help { HowToPlay }

pub view Masthead() {
  live is_sea_starred = course.is_open_sea and logbook.is_starred(course.number)

  <header>
    <h1>"Calling One Whale"</h1>
    <HowToPlay/>
    <nav aria-label="Puzzles">
      for index, puzzle in voyage.puzzles key index {
        number = index + 1
        <button
          class="stop"
          aria-label="Puzzle {number}{star_words(logbook.is_starred(number))}"
          class.solved={logbook.is_solved(number)}
          data-tip="{puzzle.title}{if logbook.is_solved(number) { ", solved" } else { "" }}"
          aria-current={if course.number == number { "step" }}
          on.click={sailing.open(number)}
        >
          "{number}"
          if logbook.is_starred(number) { <Star/> }
        </button>
      }
      <button
        class="stop open-sea"
        aria-label="Open sea{star_words(@is_sea_starred)}"
        class.solved={course.is_open_sea and logbook.is_solved(course.number)}
        aria-current={if course.is_open_sea { "step" }}
        data-tip="A new puzzle at each press"
        on.click={sailing.sail_on()}
      >
        "Open sea"
        if @is_sea_starred { <Star/> }
      </button>
    </nav>
  </header>
}

view Star() {
  <span class="star"><Icon name={icons.star}/></span>
}

fn star_words(is_starred: Bool) -> Str {
  if is_starred { ", star earned" } else { "" }
}
