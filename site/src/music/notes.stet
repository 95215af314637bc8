// Time is counted in steps. A step is an eighth note, and a song is eight bars that repeat.
import json { Json }
import ./pitches { Pitch }

pub const bar_count = 8
pub const steps_per_beat = 2
pub const steps_per_bar = 8
pub const step_count = bar_count * steps_per_bar

pub type Step = Int where 0 <= it < step_count

// The first step at which a note no longer sounds.
pub type End = Int where 0 < it <= step_count

pub data Note { start: Step, end: End, pitch: Pitch } where start < end
pub Note is Json

pub fn Note.length(self) -> Int { @end - @start }

pub fn Note.sounds_at(self, step: Int) -> Bool { @start <= step < @end }

pub fn Note.overlaps(self, other: Note) -> Bool { @start < other.end and other.start < @end }

test "notes overlap just when they sound at the same step" (a: Note, b: Note) {
  var is_shared = false
  for step in 0..step_count {
    if a.sounds_at(step) and b.sounds_at(step) { is_shared = true }
  }

  expect a.overlaps(b) == is_shared
}
