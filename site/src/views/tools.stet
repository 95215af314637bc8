// The buttons that act on the song as a whole.
import browser
import icons { Icon }
import widgets/menus { Menu, MenuItem }
import widgets/toasts
import ../music/examples { Example }
import ../sound/midi
import ../state/studio

pub view SongTools() {
  <div class="row" style.gap="4px">
    <Menu>
      view label() { <Icon name={icons.store}/>"Start from…" }
      for example in Example.all {
        <MenuItem on.click={start_from(example)}>{example.title}</MenuItem>
      }
    </Menu>
    <button class="ghost" disabled={not studio.can_undo} on.click={studio.undo()}>
      <Icon name={icons.undo_2}/>"Undo"
    </button>
    <button class="ghost" disabled={not studio.can_redo} on.click={studio.redo()}>
      <Icon name={icons.redo_2}/>"Redo"
    </button>
    <button
      class="ghost"
      aria-label="Download MIDI"
      data-tip="Download what you hear"
      on.click={download()}
    >
      <Icon name={icons.download}/>"MIDI"
    </button>
  </div>
}

fn start_from(example: Example) {
  if example.song() == studio.song { return }
  studio.change(song => song = example.song())
  toasts.show("Opened “{example.title}”. Undo brings back what you had.")
}

fn download() {
  bytes = midi.encode(studio.score, studio.song.tempo)
  name = "melody-{studio.version.name.replace("_", "-")}.mid"
  Files.download(File([Uint8Array(bytes)], name, type: "audio/midi"))
}
