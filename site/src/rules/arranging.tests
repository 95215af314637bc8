import ../music/notation { line, progression }

const song = Song {
  tempo: 100,
  progression: progression("Cmaj Fmaj Cmaj Cmaj Cmaj Cmaj Cmaj Cmaj"),
  lead: line(". . D5 - C5 . . . | C5"),
  lead_instrument: :flute,
  clearance: 2,
  stalls: [
    Stall { name: "Tea", cloth: 0, instrument: :keys, bars: 8, notes: line("C5 - - - C5 C5") },
    Stall {
      name: "Silk",
      cloth: 1,
      instrument: :strings,
      bars: 8,
      notes: line(". . . . C5 . . . | C5"),
      permits: folding.Permits { octave: false },
    },
  ],
}

test "each stall folds by its own permits, and by the chord of each bar" {
  expect score(song, :making_way).backing.map(track => track.notes)
    == [line("C5 - . . C4 C5"), line(". . . . E5 . . . | A4")]
}

test "without the lead, the stalls play what was written" {
  expect score(Song { ..song, has_lead: false }, :making_way).backing.map(track => track.notes)
    == [line("C5 - - - C5 C5"), line(". . . . C5 . . . | C5")]
}
