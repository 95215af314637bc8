// The buttons that act on the song as a whole.
import browser
import icons { Icon }
import locale
import widgets/menus { Menu, MenuItem }
import widgets/toasts
import ../music/examples { Example }
import ../music/songs { Song }
import ../sound/midi
import ../state/arrangement
import ../state/replacing
import ../state/studio

pub const no_room = "There’s no room in this browser to put your song away, so it stays open."

pub view SongTools() {
  <div class="row" style.gap="4px">
    <Menu>
      view label() { <Icon name={icons.store}/>"Start from…" }
      for example in Example.all {
        <MenuItem on.click={start_from(example.song(), example.title)}>{example.title}</MenuItem>
      }
      if not replacing.earlier_songs.is_empty() { <EarlierSongs/> }
    </Menu>
    <button class="ghost" disabled={not studio.can_undo} on.click={studio.undo()}>
      <Icon name={icons.undo_2}/>"Undo"
    </button>
    <button class="ghost" disabled={not studio.can_redo} on.click={studio.redo()}>
      <Icon name={icons.redo_2}/>"Redo"
    </button>
    <button
      class="ghost"
      aria-label="Download MIDI"
      data-tip="Download what you hear"
      on.click={download()}
    >
      <Icon name={icons.download}/>"MIDI"
    </button>
  </div>
}

view EarlierSongs() {
  <div class="earlier" role="group" aria-labelledby="earlier-songs">
    <div id="earlier-songs">"Earlier songs"</div>
    for i, entry in replacing.earlier_songs key i {
      names = stall_names(entry.song)
      <MenuItem on.click={start_from(entry.song, names)}>
        <span>{names}</span>
        " "
        <small>{locale.date_time(entry.put_away_at)}</small>
      </MenuItem>
    }
  </div>
}

fn stall_names(song: Song) -> Text {
  if song.stalls.is_empty() { "No stalls" } else { song.stalls.map(it => it.title()).join(", ") }
}

fn start_from(song: Song, title: Str) {
  match replacing.start_from(song) {
    :opened => toasts.show("Opened “{title}”. Undo brings back what you had.")
    :unchanged => {}
    :no_room => toasts.show(no_room, kind: :error)
  }
}

fn download() {
  bytes = midi.encode(arrangement.score, studio.song.tempo, studio.step_count)
  name = "melody-{arrangement.version.name.replace("_", "-")}.mid"
  Files.download(File([Uint8Array(bytes)], name, type: "audio/midi"))
}
