// The keyboard's shortcuts.
import widgets/shortcuts { Command }
import ./game
import ./playback
import ./viewpoint

pub type Shortcut = sing | listen | next_whale | next_beat | undo | redo

pub const all: List<Command<Shortcut>> = [
  Command { id: Shortcut.sing, label: "Sing the call", keys: "s" },
  Command { id: Shortcut.listen, label: "Listen, or stop listening", keys: "l" },
  Command { id: Shortcut.next_whale, label: "Go to the next whale", keys: "w" },
  Command { id: Shortcut.next_beat, label: "Look at the next beat", keys: "b" },
  Command { id: Shortcut.undo, label: "Undo", keys: "mod+z" },
  Command { id: Shortcut.redo, label: "Redo", keys: "mod+shift+z" },
]

var keys = shortcuts.Listener()

pub fn press(event: KeyEvent) {
  shortcut = @keys.press(event, all) else return
  match shortcut {
    :sing => playback.toggle_singing()
    :listen => playback.toggle_listening()
    :next_whale => viewpoint.listen_as((viewpoint.listener + 1) % game.hearings.size)
    :next_beat => viewpoint.look_at((viewpoint.beat + 1) % game.beats)
    :undo => game.step_back()
    :redo => game.step_forward()
  }
}
