// Time is counted in steps. A step is an eighth note, and a song is some bars that repeat.
import json { Json }
import ./pitches { Pitch }

pub const min_bars = 8
pub const max_bars = 32
pub const steps_per_beat = 2
pub const steps_per_bar = 8
pub const max_steps = max_bars * steps_per_bar

// A song's length, in bars.
pub type Length = Int where min_bars <= it <= max_bars

pub type Step = Int where 0 <= it < max_steps

// The first step at which a note no longer sounds.
pub type End = Int where 0 < it <= max_steps

pub data Note { start: Step, end: End, pitch: Pitch } where start < end
pub Note is Json

pub fn Note.length(self) -> Int { @end - @start }

pub fn Note.sounds_at(self, step: Int) -> Bool { @start <= step < @end }

pub fn Note.overlaps(self, other: Note) -> Bool { @start < other.end and other.start < @end }

test "notes overlap just when they sound at the same step" (a: Note, b: Note) {
  var is_shared = false
  for step in 0..max_steps {
    if a.sounds_at(step) and b.sounds_at(step) { is_shared = true }
  }

  expect a.overlaps(b) == is_shared
}
