// The song that's open, and all that follows from it. Each change is saved, and can be undone.
import storage
import extra/undo { History }
import ../music/examples
import ../music/shelves { Shelf }
import ../music/songs { Song }
import ../rules/arranging { Version }
import ../rules/tails
import ../writing/gestures { Gesture }
import ./saving

// A control that makes a burst of changes, which are undone together.
pub type Dial = clearance | tempo | name(stall: Size)

// The song as a tune left it. If that couldn't be saved, the storage still has the one from before,
// which was put away then if it needed to be.
data Try { song: Song, stored_before: Song }

live shelf = storage.slot("earlier_songs", Shelf(), area: :unsent)

pub live earlier_songs = @shelf.value.entries

var history = History<Song>.new(max_steps: 200)
var last_dial: Dial? = none
var last_try: Try? = none

pub var version = Version.making_way

// A gesture is seen and heard while it's under way, and saved when it's finished.
pub var gesture: Gesture? = none

pub live song = if @gesture is some(gesture) { gesture.preview(saving.latest) } else { saving.latest }
pub live step_count = @song.step_count()
pub live railway = @song.railway()
pub live score = arranging.score(@song, @version)
pub live can_undo = @history.can_undo()
pub live can_redo = @history.can_redo()

// There's a list for each stall.
pub live awnings = @song.stalls.map(stall => arranging.awnings(@song, stall))

pub live awning_tails =
  List.filled_by(@song.stalls.size, i => tails.of(@song.stalls[i], @awnings[i], @railway))

pub fn compare(chosen: Version) { @version = chosen }

pub fn change(make_change: fn(edit Song), dial: Dial? = none) {
  var changed = copy saving.latest
  make_change(edit changed)
  if changed == saving.latest { return }

  if dial is none or dial != @last_dial { @history.record(saving.latest) }
  save(changed)
  @last_dial = dial
}

// Opens another song, and puts away the one that it replaces. Returns false, and changes nothing,
// if there's no room to. Otherwise a smaller song could still be saved over the only copy.
pub fn start_from(next: Song) -> Bool {
  if not put_song_away(none) { return false }
  change(it => it = copy next)
  true
}

// Does the same for a song that has had a tune laid in it, but doesn't put away the last try.
pub fn try_tune(next: Song) -> Bool {
  // Nothing is put away here, so this may be the only copy of someone's work, and isn't a try.
  if next == saving.latest { return true }

  if not put_song_away(@last_try) { return false }
  @last_try = Try { song: next, stored_before: saving.stored() }
  change(it => it = copy next)
  true
}

// Returns false if there's no room, and the song has to stay open.
fn put_song_away(spare: Try?) -> Bool {
  // After a failed save the two differ, and the stored one may need keeping if the open one won't.
  (open, stored) = (copy saving.latest, saving.stored())
  is_open_spare = examples.is_built_in(open) or open == spare?.song
  if is_open_spare and (stored == spare?.song or stored == spare?.stored_before) { return true }

  (replaced, now) = (if is_open_spare { stored } else { open }, Clock.now())
  (before, needs_keeping) = @shelf.change(it => (copy it, it.put_away(replaced, now)))

  // A browser that has saved nobody's work has none to lose, and goes on without saving.
  if needs_keeping and @shelf.has_failed and not examples.is_built_in(stored) {
    @shelf.set(before)
    return false
  }

  true
}

// The next change is a step of its own, even if it's made with the same dial.
pub fn end_burst() { @last_dial = none }

pub fn preview(under_way: Gesture) { @gesture = under_way }

pub fn cancel_gesture() { @gesture = none }

pub fn finish_gesture() {
  finished = @gesture.take() else return
  change(it => it = finished.apply(it))
}

pub fn undo() {
  var earlier = copy saving.latest
  if @history.undo(edit earlier) { save(earlier) }
}

pub fn redo() {
  var later = copy saving.latest
  if @history.redo(edit later) { save(later) }
}

fn save(changed: Song) {
  @gesture = none
  saving.save(changed)
  @last_dial = none
}

// Another tab has changed the song, and Undo mustn't erase its work.
pub fn forget_history() {
  @gesture = none
  @history.clear()
  @last_dial = none
}
