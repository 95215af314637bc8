// The keyboard's shortcuts.
import widgets/shortcuts { Command, Listener }
import ./arrangement
import ./player
import ./studio

pub type Action = play | compare | undo | redo

pub const all: List<Command<Action>> = [
  Command { id: Action.play, label: "Play or stop", keys: "p" },
  Command { id: Action.compare, label: "Flip the signal", keys: "c" },
  Command { id: Action.undo, label: "Undo a change", keys: "mod+z" },
  Command { id: Action.redo, label: "Redo it", keys: "mod+shift+z" },
]

var listener = Listener()

pub fn press(event: KeyEvent) {
  chosen = @listener.press(event, all) else return
  match chosen {
    :play | :compare if event.repeat => {}
    :play => player.play_or_stop()
    :compare => arrangement.compare(
      if arrangement.version == :as_written { :making_way } else { :as_written }
    )
    :undo => studio.undo()
    :redo => studio.redo()
  }
}
