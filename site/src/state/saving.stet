// Keeps the open song in the browser's storage.
import json
import page
import storage
import ../music/examples
import ../music/songs { Song }
import ./studio

const song_key = "song"
const first_song = examples.morning_market

live slot =
  storage.slot(song_key, first_song, area: :unsent, on.outside_change: studio.forget_history())

// Old builds saved the song in :local, where a crash could take it. It's only ever read.
live legacy_slot = storage.slot(song_key, first_song, on.outside_change: studio.forget_history())

// The song as of its last change, whether or not that could be saved.
pub live latest = song_to_open(@slot.found, @legacy_slot.found)

pub live is_unreadable = @slot.is_unreadable or @slot.found is none and @legacy_slot.is_unreadable

pub fn save(song: Song) { @slot.set(song) }

// Returns the song that a reload would open. A slot can't say, as it holds what it failed to save.
pub fn stored() -> Song { song_to_open(stored_in(:unsent), stored_in(:local)) }

fn stored_in(area: page.StorageArea) -> Song? {
  json.try_decode<Song>(try Storage.get(area, song_key))
}

fn song_to_open(current: Song?, legacy: Song?) -> Song { current else legacy else first_song }
