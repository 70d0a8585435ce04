// Keyboard shortcuts for playback, which are the ones that video players use.
import widgets/shortcuts { Command }
import ./playback

type Action = play_or_pause | previous_bell | next_bell

const commands = [
  Command { id: Action.play_or_pause, label: "Play or pause", keys: "k" },
  Command { id: Action.previous_bell, label: "Previous bell", keys: "j" },
  Command { id: Action.next_bell, label: "Next bell", keys: "l" },
]

var listener = shortcuts.Listener()

pub fn press(key: KeyEvent) {
  chosen = @listener.press(key, commands) else return
  match chosen {
    :play_or_pause => playback.play_or_pause()
    :previous_bell => playback.previous_bell()
    :next_bell => playback.next_bell()
  }
}
