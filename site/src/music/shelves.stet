// The shelf holds the earlier songs, which are those that Start from… or a tune has replaced.
import json { Json }
import ./examples { Example }
import ./songs { Song }

const max_entries = 10

pub data Entry { song: Song, put_away_at: Moment }
pub Entry is Json

// The newest is first. Its place says so, and not its time, since a clock can be set back.
pub type Shelf { pub readonly entries: List<Entry> where it.size <= max_entries }
  // No song is listed twice.
  claim every later in 0..@entries.size {
    every earlier in 0..later { @entries[earlier].song != @entries[later].song }
  }

pub Shelf is Json { is_saved = true }

pub fn Shelf.new() -> Shelf { Shelf { entries: [] } }

// Returns false for a built-in song, which needs no keeping.
pub fn Shelf.put_away(edit self, song: Song, now: Moment) -> ignorable Bool {
  spec before = old @entries
  spec is_built_in = any example: Example { example.song() == song }

  claim never panics
  claim result == not is_built_in
  claim if is_built_in {
    @entries == before
  } else {
    @entries.first() == Entry { song, put_away_at: now }
  }

  // Nothing else is added, and nothing that stays is altered.
  claim every entry in @entries { entry.song == song or before.has(entry) }

  // A song goes down a place only if a new one comes above it, and is lost only from the tenth.
  // That place is a bare 9, so that a slip in `max_entries` can't pass this claim.
  claim every place, entry in before {
    is_passed = not is_built_in and every above in 0..=place { before[above].song != song }
    if is_passed {
      place == 9 or @entries.get(place + 1) == entry
    } else {
      entry.song == song or @entries.get(place) == entry
    }
  }

  if examples.is_built_in(song) { return false }
  if @entries.find_where(entry => entry.song == song) is some(place) { _ = @entries.remove(place) }
  @entries.truncate(max_entries - 1)
  @entries.insert(0, Entry { song, put_away_at: now })
  true
}
