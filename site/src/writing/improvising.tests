import ../music/examples { Example }

test "a made-up tune fills the song, and its long notes are in the chord" (
  example: Example,
  seed: u64,
) {
  song = example.song()
  notes = tune(song, seed)
  expect notes[0].start <= 1 and notes.last()?.end == 62
  for note in notes {
    expect note.length() == 1 or chords.at(song.progression, note.start).has(note.pitch)
  }
}
