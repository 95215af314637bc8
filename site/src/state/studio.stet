// The song that's open, and the changes to it. Each is saved, and can be undone.
import extra/undo { History }
import ../music/songs { Song }
import ../writing/gestures { Gesture }
import ./saving

// A control that makes a burst of changes, which are undone together.
pub type Dial = clearance | tempo | name(stall: Size)

var history = History<Song>.new(max_steps: 200)
var last_dial: Dial? = none

// A gesture is seen and heard while it's under way, and saved when it's finished. It holds the song
// that it began in, so any other change has to end it.
pub var gesture: Gesture? = none

pub live song = if @gesture is some(gesture) { gesture.preview() } else { saving.latest }

pub live step_count = @song.step_count()
pub live can_undo = @history.can_undo()
pub live can_redo = @history.can_redo()

pub fn change(make_change: fn(edit Song), dial: Dial? = none) {
  var changed = copy saving.latest
  make_change(edit changed)
  if changed == saving.latest { return }

  if dial is none or dial != @last_dial { @history.record(saving.latest) }
  save(changed)
  @last_dial = dial
}

// The next change is a step of its own, even if it's made with the same dial.
pub fn end_burst() { @last_dial = none }

pub fn preview(under_way: Gesture) { @gesture = under_way }

pub fn cancel_gesture() { @gesture = none }

pub fn finish_gesture() {
  finished = @gesture.take() else return
  change(it => it = finished.apply())
}

pub fn undo() {
  var earlier = copy saving.latest
  if @history.undo(edit earlier) { save(earlier) }
}

pub fn redo() {
  var later = copy saving.latest
  if @history.redo(edit later) { save(later) }
}

fn save(changed: Song) {
  @gesture = none
  saving.save(changed)
  @last_dial = none
}

// Another tab has changed the song, and Undo mustn't erase its work.
pub fn forget_history() {
  @gesture = none
  @history.clear()
  @last_dial = none
}
