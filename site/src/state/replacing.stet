// Start from… and opening a tune replace the open song. It goes into Earlier songs first, and if
// there's no room for it there, it stays open.
import storage
import ../music/examples
import ../music/keeping { Try }
import ../music/shelves { Shelf }
import ../music/songs { Song }
import ./saving
import ./studio

pub type Outcome = opened | unchanged | no_room

live shelf = storage.slot("earlier_songs", Shelf(), area: :unsent)

pub live earlier_songs = @shelf.value.entries

var last_try: Try? = none

// `studio.song` differs from `saving.latest` only while a gesture is under way.
pub fn start_from(next: Song) -> Outcome {
  if next == studio.song { return :unchanged }
  replace_song(next, saving.stored(), none)
}

// `next` is the song with a tune laid in it.
pub fn try_tune(next: Song) -> Outcome {
  // Then nothing is put away, so this may be the only copy of someone's work, and isn't a try.
  if next == saving.latest { return :unchanged }

  stored = saving.stored()
  outcome = replace_song(next, stored, @last_try)
  if outcome == :opened { @last_try = Try { song: next, stored_before: stored } }
  outcome
}

fn replace_song(next: Song, stored: Song, replaced_try: Try?) -> Outcome {
  if keeping.song_to_keep(saving.latest, stored, replaced_try) is some(song) {
    now = Clock.now()
    (shelf_before, is_listed) = @shelf.change(it => (copy it, it.put_away(song, now)))

    // Even a full storage would take a smaller song, over the only copy of someone's work. But a
    // browser that has saved nobody's work has none to lose, and goes on without saving.
    if is_listed and @shelf.has_failed and not examples.is_built_in(stored) {
      @shelf.set(shelf_before)
      return :no_room
    }
  }

  studio.change(it => it = copy next)
  :opened
}
