// The market's ground plan. Time runs to the right, and pitch runs upward.
import ../music/notes { End }
import ../music/pitches { highest, lowest }
import ../writing/parts { Cell }

pub const step_width = 20
pub const row_height = 10

// There's a margin above and below the rows, so that the train isn't cut off at either edge.
const margin = 10

pub const height = (highest - lowest + 1) * row_height + 2 * margin

pub fn width(step_count: End) -> Int { step_count * step_width }

pub fn left(step: Int) -> Int { step * step_width }

pub fn top(pitch: Int) -> Int { margin + (highest - pitch) * row_height }

pub fn middle(pitch: Int) -> Int { top(pitch) + row_height / 2 }

// Finds the cell nearest to a point, which is given in parts of the plan's width and height.
pub fn cell_at(across: F64, down: F64, step_count: End) -> Cell {
  row = (down * F64(height) - F64(margin)) / F64(row_height)
  Cell {
    step: (across * F64(step_count)).floor().to_int_clamped(0, step_count - 1),
    pitch: highest - row.floor().to_int_clamped(0, highest - lowest),
  }
}

// A note is stretched by the right-hand side of its last cell.
pub fn is_at_edge(across: F64, step_count: End) -> Bool { across * F64(step_count) % 1.0 > 0.6 }
