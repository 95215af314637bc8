// The part that's being written, and where the pointer or the keyboard's cursor is in the market.
import ../music/pitches { highest, lowest }
import ../music/stalls { Cloth }
import ../rules/drawing { DrawnAwning }
import ../writing/gestures { Gesture }
import ../writing/parts { Cell, Part }
import ./arrangement
import ./player
import ./studio

// A stall is known by its cloth, since its place changes when another stall closes.
pub type Choice = look | lead | stall(Cloth)

// A finger has to be able to scroll the market, so it doesn't write until a part is chosen.
var has_finger = Window.matches_media("(pointer: coarse)")
var chosen: Choice = if @has_finger { :look } else { :lead }
var pointed_at: Cell? = none
var is_at_edge = false

// The song may have been shortened from under it.
pub live cursor: Cell? = if @pointed_at is some(cell) and cell.step < studio.step_count {
  cell
} else {
  none
}

pub live part: Part? = match @chosen {
  :look => none
  :lead => some(Part.lead)
  :stall(cloth) =>
    studio.song.stalls.find_where(stall => stall.cloth == cloth).map(i => Part.stall(i))
}

pub live choice: Choice = if @part is none { :look } else { @chosen }

// A finger gives no warning of where it will land, so it's writing whenever a part is chosen.
pub live is_writing = @part is not none and (@cursor is not none or @has_finger)

// Once its stall has gone, the pen mustn't be taken up again by another of the same cloth.
task put_down {
  run while @part is none

  @chosen = :look
}

// The gesture that a press would begin.
pub live ready: Gesture? = if @part is some(part) and @cursor is some(cell) {
  Gesture(studio.song, part, drawn(part), cell, @is_at_edge)
} else {
  none
}

// Returns a part's notes as they look just now.
fn drawn(of: Part) -> List<DrawnAwning> {
  match of {
    :lead => drawing.of_lead(arrangement.railway.lead)
    :stall(index) => arrangement.awnings[index].map(awning => player.as_drawn(awning))
  }
}

pub fn choose(next: Choice) {
  studio.cancel_gesture()
  @chosen = next
}

pub fn point_at(cell: Cell, at_edge: Bool = false) {
  @pointed_at = cell
  @is_at_edge = at_edge
  var gesture = copy studio.gesture else return
  before = gesture.pitch()
  gesture.drag_to(cell)
  if gesture.pitch() != before { audition(gesture) }
  studio.preview(gesture)
}

pub fn move_by(steps: Int, semitones: Int) {
  cell = @cursor else return point_at(Cell { step: 0, pitch: 72 })
  step = (cell.step + steps).clamp(0, studio.step_count - 1)
  point_at(Cell { step, pitch: (cell.pitch + semitones).clamp(lowest, highest) })
}

pub fn press(at_edge: Bool) {
  if studio.gesture is not none { return }
  @is_at_edge = at_edge
  gesture = @ready else return
  audition(gesture)
  studio.preview(gesture)
}

pub fn leave() {
  studio.cancel_gesture()
  @pointed_at = none
}

fn audition(gesture: Gesture) {
  player.audition(gesture.part.instrument(studio.song), gesture.pitch())
}
