import ../music/examples { Example }
import ../music/notes { Length }

test "a made-up tune fills the song, and its long notes are in the chord" (
  example: Example,
  bars: Length,
  seed: u64,
) {
  song = example.song().with_length(bars)
  notes = tune(song, seed)
  expect notes[0].start <= 1 and notes.last()?.end == 8 * bars - 2
  for bar in 0..bars { expect notes.any(note => note.start / 8 == bar) }

  for note in notes {
    expect note.length() == 1 or chords.at(song.progression, note.start).has(note.pitch)
  }
}
