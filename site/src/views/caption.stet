// Tells the story of the note that's under the cursor.
import ../music/notes { steps_per_bar }
import ../music/pitches
import ../rules/arranging { Awning }
import ../rules/explaining
import ../state/arrangement
import ../state/pen
import ../state/player
import ../state/studio
import ../writing/gestures
import ../writing/parts { Cell }

pub view Caption() {
  <p class="caption" aria-live="polite">
    if pen.cursor is some(cell) {
      <Story cell={cell}/>
    } else if arrangement.railway.lead.is_empty() {
      "There’s no lead on the line, so every stall plays just as it was written."
    } else {
      "Press Play, and flip the signal to compare. Point at any awning to see why it folds."
    }
  </p>
}

view Story(cell: Cell) {
  if awning_at(cell) is some((index, awning)) {
    stall = studio.song.stalls[index]
    <b class="cloth-{stall.cloth}">"{stall.title()}: "</b>
    {explaining.explain(awning, stall.permits, arrangement.railway)}
  } else {
    if arrangement.railway.lead.any(note => cell.is_on(note)) { <b>"Lead: "</b> }
    "{pitches.name(cell.pitch)} in bar {cell.step / steps_per_bar + 1}, eighth {cell.step % steps_per_bar + 1}"
  }
}

// Returns the stall's place, and its awning. The chosen stall counts as the topmost.
fn awning_at(cell: Cell) -> (Size, Awning)? {
  var topmost: (Size, Awning)? = none
  for index, stall in studio.song.stalls {
    // No fold takes a cloth outside its written eighths.
    at_step = arrangement.awnings[index].filter(it => it.written.sounds_at(cell.step))
    drawn = at_step.map(awning => player.as_drawn(awning))
    found = gestures.find_awning(drawn, cell) else continue
    if pen.part == :stall(index) { return (index, drawn[found].awning) }
    if not stall.is_muted { topmost = (index, drawn[found].awning) }
  }

  topmost
}
