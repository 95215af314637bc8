// A gesture is one press, drag and release. It's applied afresh to the song as it was at the press,
// so a note that's dragged across others leaves them as they were.
import ../music/notes { Note, steps_per_bar }
import ../music/pitches { highest, lowest }
import ../music/songs { Song }
import ../rules/drawing { DrawnAwning }
import ./parts { Cell, Part }

// The note in hand. `index` is its place in the loop, `in_loop` is the note that's there, and
// `repeat` is the repeat of it that was pressed, as that's laid out before any folding.
pub data Held { index: Size, in_loop: Note, repeat: Note }

pub type Grip = empty_cell | body(Held) | end(Held)

pub type Gesture {
  // The song at the press, which is the only one that `Held.index` is good for.
  song: Song,
  pub readonly part: Part,
  pub readonly grip: Grip,
  from: Cell,
  to: Cell,
  has_moved: Bool = false,
}

// Finds the awning whose cloth is over a cell, or else the one whose outline is.
pub fn find_awning(drawn: [DrawnAwning], cell: Cell) -> Size? {
  under_cloth = drawn.find_last_where(it => it.cloth() is some(note) and cell.is_on(note))
  if under_cloth is not none { return under_cloth }
  drawn.find_last_where(it => cell.is_on(it.awning.written))
}

// `drawn` has the part's notes as they're shown, in the order that they're laid out.
pub fn Gesture.new(
  song: Song,
  part: Part,
  drawn: [DrawnAwning],
  cell: Cell,
  is_at_edge: Bool,
) -> Gesture {
  found = find_awning(drawn, cell)
    else find_awning(drawn, Cell { ..cell, pitch: part.snap(song, cell) })
    else return Gesture { song, part, grip: :empty_cell, from: cell, to: cell }

  awning = drawn[found].awning
  index = part.place_in_loop(song, found)
  held = Held { index, in_loop: part.notes(song)[index], repeat: awning.written }
  cloth = drawn[found].cloth() else awning.written
  is_at_end = is_at_edge and (cell.step == awning.written.end - 1 or cell.step == cloth.end - 1)
  grip = if is_at_end { Grip.end(held) } else { Grip.body(held) }
  Gesture { song, part, grip, from: cell, to: cell }
}

pub fn Gesture.drag_to(edit self, cell: Cell) {
  @to = cell
  if cell != @from { @has_moved = true }
}

// A note that's pressed may yet be dragged, so it isn't erased until the release.
pub fn Gesture.preview(self) -> Song {
  if @note() is none { @song } else { @apply() }
}

pub fn Gesture.apply(self) -> Song {
  spec is_let_go_where_taken = @grip is :body(held) | :end(held)
    and @has_moved
    and @to.step == @from.step
    and @pitch() == held.repeat.pitch

  claim changes_only(@part, @song, result)

  // A note that's neither in hand nor sounding with the one that's put down is never lost.
  claim every i, other in @part.notes(@song) {
    is_in_hand = @grip is :body(held) | :end(held) and held.index == i
    is_met = @note() is some(note) and note.start < other.end and other.start < note.end
    is_in_hand or is_met or @part.notes(result).has(other)
  }

  // A note that's let go on the eighth where it was taken, at the pitch that it had, changes
  // nothing. Any other that's put down goes in.
  claim if is_let_go_where_taken { result == @song }
  claim if not is_let_go_where_taken and @note() is some(note) { @part.notes(result).has(note) }

  var changed = copy @song
  if @grip is :body(held) | :end(held) {
    if @is_put_back(held) { return changed }
    @part.erase(edit changed, held.index)
  }

  if @note() is some(note) { @part.write(edit changed, note) }
  changed
}

// A note is put back if it's let go where it was taken, even by a cloth's end that isn't the note's
// own, or if it lands as it was. It mustn't be written afresh, which could trim or reorder the
// notes that it already sounds with.
fn Gesture.is_put_back(self, held: Held) -> Bool {
  is_where_taken = @to.step == @from.step and @pitch() == held.repeat.pitch
  @has_moved and (is_where_taken or @note() == @part.notes(@song)[held.index])
}

// Writing the lead leaves every stall's loop as it was, to be restored when the lead goes. Writing
// in a stall changes nothing but that stall.
spec fn changes_only(part: Part, before: Song, after: Song) -> Bool {
  match part {
    :lead => before == Song { ..after, lead: before.lead, has_lead: before.has_lead }
    :stall(index) => before == Song { ..after, stalls: before.stalls }
      and after.stalls.size == before.stalls.size
      and every i, stall in before.stalls { i == index or after.stalls[i] == stall }
  }
}

// Returns the note that's put down in the loop. There's none after a click, which erases a note.
fn Gesture.note(self) -> Note? {
  match @grip {
    :empty_cell => @drawn_note()
    _ if not @has_moved => none
    :body(held) => @moved_note(held)
    :end(held) => @stretched_note(held)
  }
}

fn Gesture.drawn_note(self) -> Note {
  loop_steps = @part.loop_steps(@song)
  first = @from.step % loop_steps
  last = (first + @to.step - @from.step).clamp(0, loop_steps - 1)
  Note { start: min(first, last), end: max(first, last) + 1, pitch: @pitch() }
}

fn Gesture.moved_note(self, held: Held) -> Note {
  step = @moved_start(held).step
  start = step % @part.loop_steps(@song)
  pitch = if @is_level(held, step) { held.in_loop.pitch } else { @pitch() }
  Note { start, end: start + held.in_loop.length(), pitch }
}

// A level move keeps the loop's own pitch, even if that's out of the key or the chord. One that
// snaps back in its own bar is level too, since other bars fit the loop's pitch differently.
fn Gesture.is_level(self, held: Held, landing_step: Int) -> Bool {
  is_in_own_bar = landing_step / steps_per_bar == held.repeat.start / steps_per_bar
  @to.pitch == @from.pitch or is_in_own_bar and @pitch() == held.repeat.pitch
}

// The note ends where it's let go, whether it was taken by its outline's end or by its cloth's.
fn Gesture.stretched_note(self, held: Held) -> Note {
  note = held.in_loop
  repeat_start = held.repeat.start - note.start
  end = @to.step + 1 - repeat_start
  Note { ..note, end: end.clamp(note.start + 1, @part.loop_steps(@song)) }
}

// Returns the cell in which a moved note begins. It stops short of the end of its repeat, by all of
// its written length, even if the song's end has cut what's drawn.
fn Gesture.moved_start(self, held: Held) -> Cell {
  loop_steps = @part.loop_steps(@song)
  step = (held.repeat.start + @to.step - @from.step).clamp(0, @song.step_count() - 1)
  repeat_end = step - step % loop_steps + loop_steps
  Cell {
    step: min(step, repeat_end - held.in_loop.length()),
    pitch: (held.repeat.pitch + @to.pitch - @from.pitch).clamp(lowest, highest),
  }
}

// Returns the pitch of the note in hand.
pub fn Gesture.pitch(self) -> pitches.Pitch {
  match @grip {
    :empty_cell => {
      repeat_start = @from.step - @from.step % @part.loop_steps(@song)
      @part.snap(@song, Cell { ..@from, step: @to.step.clamp(repeat_start, @from.step) })
    }
    :body(held) if @to.pitch != @from.pitch => @part.snap(@song, @moved_start(held))
    :body(held) | :end(held) => held.repeat.pitch
  }
}
