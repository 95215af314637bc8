// Tells the story of the note that's under the cursor.
import ../music/notes { steps_per_bar }
import ../music/pitches
import ../rules/explaining
import ../state/arrangement
import ../state/pen
import ../state/studio
import ../writing/gestures
import ../writing/parts { Cell }

pub view Caption() {
  <p class="caption" aria-live="polite">
    if pen.cursor is some(cell) {
      <Story cell={cell}/>
    } else if arrangement.railway.lead.is_empty() {
      "There’s no lead on the line, so every stall plays just as it was written."
    } else {
      "Press Play, and flip the signal to compare. Point at any awning to see why it folds."
    }
  </p>
}

view Story(cell: Cell) {
  if awning_at(cell) is some((index, found)) {
    stall = studio.song.stalls[index]
    <b class="cloth-{stall.cloth}">"{stall.title()}: "</b>
    {explaining.explain(arrangement.awnings[index][found], stall.permits, arrangement.railway)}
  } else {
    if arrangement.railway.lead.any(note => cell.is_on(note)) { <b>"Lead: "</b> }
    "{pitches.name(cell.pitch)} in bar {cell.step / steps_per_bar + 1}, eighth {cell.step % steps_per_bar + 1}"
  }
}

// Returns the positions of the stall and of its awning. The chosen stall counts as the topmost.
fn awning_at(cell: Cell) -> (Size, Size)? {
  var topmost: (Size, Size)? = none
  for index, stall in studio.song.stalls {
    found = gestures.find_awning(pen.drawn(:stall(index)), cell) else continue
    if pen.part == :stall(index) { return (index, found) }
    if not stall.is_muted { topmost = (index, found) }
  }

  topmost
}
