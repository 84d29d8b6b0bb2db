// The buttons that make a sound.
import icons { Icon }
import ../playback
import ../viewpoint

pub view Transport() {
  <div class="transport">
    <button class="primary" on.click={playback.toggle_singing()}>
      if playback.is_singing {
        <Icon name={icons.square}/>"Stop"
      } else {
        <Icon name={icons.audio_lines}/>"Sing the call"
      }
    </button>
    <button aria-pressed={playback.stage == :listening} on.click={playback.toggle_listening()}>
      <Icon name={icons.headphones}/>"Listen as {viewpoint.heard.whale.name}"
    </button>
  </div>
}
