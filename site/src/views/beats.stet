// The whole call as the listener hears it, with a button for each beat.
import ../game
import ../playback
import ../viewpoint
import ../rules/ear { HeardNote }
import ../rules/hearing { Hearing }
import ../rules/song { beat_ticks }
import ../rules/traces

pub view Beats(heard: Hearing) {
  <div class="beats">
    for beat in 0..game.beats { <Beat heard={heard} beat={beat}/> }
    <Playhead ticks={heard.samples.size}/>
  </div>
}

view Playhead(ticks: Int) {
  tick = playback.playhead else return

  <span class="playhead" style.left="{100.0 * F64(tick) / F64(ticks)}%"></span>
}

view Beat(heard: Hearing, beat: Int) {
  samples = heard.samples_in(beat)
  notes = heard.notes_sung_in(beat)
  threshold = heard.whale.role.threshold()
  reach = traces.reach(heard)

  <button
    class="plain beat note-{notes.max_by(it => it.loudness)?.note.name else "none"}"
    id="beat-{beat + 1}"
    aria-pressed={beat == viewpoint.beat and not viewpoint.shows_all_beats}
    on.click={viewpoint.look_at(beat)}
  >
    <span class="sr-only">"Beat {beat + 1}: "</span>
    <svg
      viewBox="0 {-reach} {beat_ticks} {2 * reach}"
      preserveAspectRatio="none"
      aria-hidden="true"
    >
      if heard.tells_notes_apart_in(beat) {
        <NoteBars notes={notes}/>
      } else {
        <polygon points={traces.outline(samples)}/>
      }
      <path class="threshold" d="M0 {threshold}H{beat_ticks}M0 {-threshold}H{beat_ticks}"/>
    </svg>
    <span class="caption">
      if notes.is_empty() {
        <span>"rest"</span>
      } else if heard.whale.role is :asleep(_) {
        <span>"{notes.map(it => it.note.name).join(" + ")} {ear.peak(samples)}"</span>
      } else {
        for it in notes key it.note.name {
          <span class="note-{it.note.name}">"{it.note.name} {it.loudness}"</span>
        }
      }
    </span>
  </button>
}

view NoteBars(notes: [HeardNote]) {
  share = beat_ticks / notes.size

  for place, it in notes key it.note.name {
    <rect
      class="note-{it.note.name}"
      x={place * share + share / 6}
      y={-it.loudness}
      width={share * 2 / 3}
      height={2 * it.loudness}
    />
  }
}
