import ./notation

fn spell(name: Str) -> Text {
  chord = notation.chord(name)
  middle_octave = List.filled_by(octave, class => 60 + class)
  middle_octave.filter(pitch => chord.has(pitch)).map(pitch => pitches.name(pitch)).join(" ")
}

test "each kind of chord has the notes that a musician would expect" {
  expect spell("Gmaj") == "D4 G4 B4"
  expect spell("Amin") == "C4 E4 A4"
  expect spell("C7") == "C4 E4 G4 B♭4"
  expect spell("Fmaj7") == "C4 E4 F4 A4"
  expect spell("Dmin7") == "C4 D4 F4 A4"
  expect spell("Gsus4") == "C4 D4 G4"
  expect spell("Bdim") == "D4 F4 B4"
}

test "a chord has the same shape on every root, and in every octave" {
  quality = Quality.all[each(0..Quality.all.size)]
  on_c = Chord { root: 0, quality }
  for root in 0..octave {
    chord = Chord { root, quality }
    for pitch in pitches.lowest..=pitches.highest {
      expect chord.has(pitch) == on_c.has(60 + (pitch - root) % 12)
    }
  }
}

test "no chord note is closer than the nearest" (chord: Chord, pitch: Pitch, other: Pitch) {
  found = chord.nearest(pitch)
  expect chord.has(found)
  expect not chord.has(other) or (found - pitch).abs() <= (other - pitch).abs()
}
