// Pitches are MIDI note numbers, in which middle C is 60. The market spans C2 to C6.
pub const lowest = 36
pub const highest = 84
pub const octave = 12

pub type Pitch = Int where lowest <= it <= highest

// A note name without its octave, counted in semitones from C.
pub type PitchClass = Int where 0 <= it < octave

const class_names = ["C", "C♯", "D", "E♭", "E", "F", "F♯", "G", "A♭", "A", "B♭", "B"]

pub fn class_name(class: PitchClass) -> Text { class_names[class] }

pub fn name(pitch: Pitch) -> Text { "{class_name(pitch % octave)}{pitch / octave - 1}" }

pub fn distance(a: Pitch, b: Pitch) -> Int { (a - b).abs() }

// Finds the closest pitch that's wanted, or the higher of two that are equally close.
pub fn nearest(pitch: Pitch, is_wanted: fn(Pitch) -> Bool) -> Pitch? {
  claim if result is none {
    every other: Pitch { not is_wanted(other) }
  }

  for semitones in 0..=highest - lowest {
    invariant every other: Pitch { (other - pitch).abs() >= semitones or not is_wanted(other) }

    if Pitch.of(pitch + semitones) is some(above) and is_wanted(above) { return above }
    if Pitch.of(pitch - semitones) is some(below) and is_wanted(below) { return below }
  }

  none
}

expect [name(36), name(60), name(70), name(71)] == ["C2", "C4", "B♭4", "B4"]
expect nearest(60, pitch => pitch is 58 | 62) == 62
expect nearest(60, pitch => pitch is 59 | 62) == 59
expect nearest(highest, pitch => pitch == lowest) == lowest
