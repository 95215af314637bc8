// The market's ground plan. Time runs to the right, and pitch runs upward.
import ../music/notes { step_count }
import ../music/pitches { highest, lowest }

pub const step_width = 20
pub const row_height = 10

// There's a margin above and below the rows, so that the train isn't cut off at either edge.
const margin = 10

pub const width = step_count * step_width
pub const height = (highest - lowest + 1) * row_height + 2 * margin

pub fn left(step: Int) -> Int { step * step_width }

pub fn top(pitch: Int) -> Int { margin + (highest - pitch) * row_height }

pub fn middle(pitch: Int) -> Int { top(pitch) + row_height / 2 }
