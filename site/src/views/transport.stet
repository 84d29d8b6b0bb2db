// The buttons that make a sound.
import icons { Icon }
import ../game
import ../playback

pub view Transport() {
  live is_listening = playback.stage == :listening

  <div class="transport">
    <button
      aria-pressed={@is_listening}
      on.click={if @is_listening { playback.stop() } else { playback.listen() }}
    >
      <Icon name={icons.headphones}/>"Listen as {game.heard.whale.name}"
    </button>
  </div>
}
