// A tab for each whale, which says how the call would go there, and pictures of what it hears.
import icons { Icon }
import widgets/tabs
import ./beats { Beats }
import ./lanes { Lanes }
import ../game
import ../viewpoint
import ../rules/hearing { Hearing, Reaction }

pub view ListeningPost() {
  <section class="panel">
    <tabs.Tabs
      id="whales"
      class="whales"
      aria-label="Listen as"
      items={List.filled_by(game.hearings.size, i => Int(i))}
      selected={viewpoint.listener}
      on.select={viewpoint.listen_as(value)}
    >
      view label(index) {
        if game.hearings.get(index) is some(heard) {
          <Forecast heard={heard} is_chosen={index == viewpoint.listener}/>
        }
      }
    </tabs.Tabs>
    <tabs.Panel id="whales" class="plots">
      <div>
        <header>
          <h3>
            "The whole call" if game.beats > 1 { <small>"Pick a beat."</small> }
          </h3>
          if game.beats > 1 {
            <button
              class="plain all-beats"
              aria-pressed={viewpoint.shows_all_beats}
              on.click={viewpoint.toggle_all_beats()}
            >
              "All beats"
            </button>
          }
        </header>
        <Beats heard={viewpoint.heard}/>
      </div>
      <div>
        <header>
          <h3>
            "The arrivals, close up"
            if viewpoint.shows_all_beats { ", in beat {viewpoint.beat + 1}" }
            <small>"A crest and a trough cancel."</small>
          </h3>
        </header>
        <Lanes heard={viewpoint.heard}/>
      </div>
    </tabs.Panel>
  </section>
}

table forecast(reaction: Reaction) -> Str {
  :answers                      => "will answer"
  :keeps_waiting(:too_faint)    => "too faint"
  :keeps_waiting(:overlapping)  => "notes overlap"
  :keeps_waiting(:too_many)     => "too many notes"
  :keeps_waiting(:out_of_order) => "wrong order"
  :sleeps                       => "will sleep on"
  :wakes                        => "will wake"
}

view Forecast(heard: Hearing, is_chosen: Bool) {
  threshold = heard.whale.role.threshold()
  loudness = heard.figure()
  figures = match heard.whale.role {
    :waiting(_) => "Faintest note {loudness}, needs {threshold}"
    :asleep(_) => "Hears {loudness}, wakes over {threshold}"
  }

  <span class="forecast" class.wanted={heard.reaction().is_wanted()}>
    <span class="heading">
      <strong>{heard.whale.name}</strong>
      if is_chosen { <Icon name={icons.headphones}/> }
      <span class="verdict">{forecast(heard.reaction())}</span>
    </span>
    // The threshold is the notch in the meter's middle, and no loudness quite fills it.
    <span class="meter">
      <span style.width="{100 * loudness / (loudness + threshold)}%"></span>
    </span>
    <span class="figures">{figures}</span>
  </span>
}
