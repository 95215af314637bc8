import json { Json }
import ./notes { Step, max_bars, min_bars, steps_per_bar }
import ./pitches { Pitch, PitchClass, octave }

pub table Quality | label: Str {
  major           | "maj"
  minor           | "min"
  seventh         | "7"
  major_seventh   | "maj7"
  minor_seventh   | "min7"
  suspended       | "sus4"
  diminished      | "dim"
}

pub Quality is Json

table has_interval(quality: Quality, semitones: Int) -> Bool {
  _              | 0            => true
  :major         | 4 or 7       => true
  :minor         | 3 or 7       => true
  :seventh       | 4 or 7 or 10 => true
  :major_seventh | 4 or 7 or 11 => true
  :minor_seventh | 3 or 7 or 10 => true
  :suspended     | 5 or 7       => true
  :diminished    | 3 or 6       => true
  _              | _            => false
}

pub data Chord { root: PitchClass, quality: Quality }
pub Chord is Json

pub fn Chord.has(self, pitch: Pitch) -> Bool { has_interval(@quality, (pitch - @root) % octave) }

pub fn Chord.nearest(self, pitch: Pitch) -> Pitch {
  claim is_nearest(self, pitch, result)
  claim never panics

  // The search can't come up empty, since the chord's root is in the lowest octave.
  spec low_root: Pitch = pitches.lowest + @root
  prove any other: Pitch { other == low_root and @has(other) }
  pitches.nearest(pitch, other => @has(other)) else panic("every chord has a root")
}

// It's in the chord, no other note of the chord is closer, and it's the higher of two as close.
pub spec fn is_nearest(chord: Chord, to: Pitch, found: Pitch) -> Bool {
  chord.has(found) and every other: Pitch {
    if chord.has(other) { ((found - to).abs(), -found) <= ((other - to).abs(), -other) }
  }
}

pub fn Chord.name(self) -> Text { "{pitches.class_name(@root)}{@quality.label}" }

// There's one chord for each bar, so this is what sets a song's length.
pub type Progression = List<Chord> where min_bars <= it.size <= max_bars

pub fn at(progression: Progression, step: Step) -> Chord {
  require step < progression.size * steps_per_bar

  claim every bar, chord in progression {
    if bar * steps_per_bar <= step < (bar + 1) * steps_per_bar { result == chord }
  }

  progression[step / steps_per_bar]
}
