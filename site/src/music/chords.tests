import ./notation

fn spell(name: Str) -> Text {
  chord = notation.chord(name)
  middle_octave = List.filled_by(octave, class => 60 + class)
  middle_octave.filter(pitch => chord.has(pitch)).map(pitch => pitches.name(pitch)).join(" ")
}

test "each kind of chord has the notes that a musician would expect" {
  expect spell("Gmaj") == "D4 G4 B4"
  expect spell("Amin") == "C4 E4 A4"
  expect spell("C7") == "C4 E4 G4 B♭4"
  expect spell("Fmaj7") == "C4 E4 F4 A4"
  expect spell("Dmin7") == "C4 D4 F4 A4"
  expect spell("Gsus4") == "C4 D4 G4"
  expect spell("Bdim") == "D4 F4 B4"
}

test "no chord note is closer than the nearest" (chord: Chord, pitch: Pitch, other: Pitch) {
  found = chord.nearest(pitch)
  expect chord.has(found)
  expect not chord.has(other) or (found - pitch).abs() <= (other - pitch).abs()
}
