import ./pitches { Pitch, PitchClass, octave }

// A key is known by its major tonic, and has the same notes as its relative minor.
pub type Key = PitchClass

pub fn has(key: Key, pitch: Pitch) -> Bool { (pitch - key) % octave is 0 | 2 | 4 | 5 | 7 | 9 | 11 }

pub fn name(key: Key) -> Text {
  "{pitches.class_name(key)} major / {pitches.class_name((key + 9) % octave)} minor"
}

expect name(7) == "G major / E minor" and has(7, 66) and not has(7, 65)
