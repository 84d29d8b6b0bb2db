// Says how the call went, once it has been sung.
import icons { Icon }
import ../course
import ../game
import ../logbook
import ../playback
import ../sailing
import ../viewpoint
import ../rules/hearing { Hearing, Reaction }

pub view Outcome() {
  live is_right = hearing.is_solved(game.hearings)
  live is_won = playback.has_outcome and @is_right

  <div
    id="result"
    class="outcome"
    class.won={@is_won}
    class.lost={playback.has_outcome and not @is_right}
    tabindex="-1"
  >
    <div role="status">
      <p id="outcome">
        match playback.stage {
          :spreading => "The call spreads out, in slow motion…"
          :calling => "This is what {viewpoint.heard.whale.name} hears."
          :replying | :finished => "{story(game.hearings)}"
          :quiet | :listening if @is_right => "That should do it. Sing the call!"
          :listening => "Change a buoy, or pick another whale, and hear the difference."
          :quiet => "Bright water is loud, and dark water is quiet. Turn your sound on."
        }
      </p>
      if @is_won {
        <p id="prize">{prize(playback.earned_star, logbook.is_starred(course.number))}</p>
      }
    </div>
    if @is_won {
      <button class="small" on.click={sailing.open(course.number + 1)}>
        "Next"<Icon name={icons.arrow_right}/>
      </button>
    }
  </div>
}

fn story(hearings: [Hearing]) -> Text {
  stirred = hearings.filter(heard => heard.reaction() != :sleeps)
  var sentences = stirred.map(heard => "{heard.whale.name} {deed(heard.reaction())}")
  if hearings.size > 1 and not hearings.any(heard => heard.reaction() == :wakes) {
    sentences.push("Nobody wakes.")
  }

  sentences.join(" ")
}

table prize(earned_star: Bool, has_star: Bool) -> Str {
  true  | _     => "That earns a star!"
  false | true  => "A helped win. Your star stays."
  false | false => "A helped win, with no star."
}

table deed(reaction: Reaction) -> Str {
  :answers                      => "answers!"
  :keeps_waiting(:too_faint)    => "can't hear every note."
  :keeps_waiting(:overlapping)  => "hears notes on top of each other."
  :keeps_waiting(:too_many)     => "hears more notes than the tune has."
  :keeps_waiting(:out_of_order) => "hears the notes in the wrong order."
  :sleeps                       => "sleeps on."
  :wakes                        => "wakes up."
}
