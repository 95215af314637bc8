// Decides which song to keep, when another is about to take the open one's place.
import ./examples { Example }
import ./songs { Song }

// A try is the song just as a tune left it, which another tune may replace without keeping it. If
// it couldn't be saved, the storage still has the song from before, which was dealt with then.
pub data Try { song: Song, stored_before: Song }

// `stored` is the song that a reload would open. It's the open one, unless a change wasn't saved.
// The result may be a built-in song, which the shelf passes over.
pub fn song_to_keep(open: Song, stored: Song, replaced_try: Try?) -> Song? {
  spec is_built_in = any example: Example { example.song() == open }
  spec is_try = replaced_try is some(tried) and tried.song == open

  // A person's own work is kept as they last saw it. Failing that, it's the stored song or nothing.
  claim if is_built_in or is_try { result is none or result == stored } else { result == open }

  // Nothing is kept only when a try accounts for what's stored, and a try itself is never kept.
  claim if result is none {
    replaced_try is some(tried) and (stored == tried.song or stored == tried.stored_before)
  }

  claim if replaced_try is some(tried) { result != tried.song }

  is_own_work = not examples.is_built_in(open) and open != replaced_try?.song
  if is_own_work { return open }
  if stored == replaced_try?.song or stored == replaced_try?.stored_before { return none }
  stored
}
