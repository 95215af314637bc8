import ../helpers/sample_songs { g4, one_note_song }
import ../music/notation { line, pitch, progression }
import ./folding { Permits }

const song = Song {
  tempo: 100,
  progression: progression("Cmaj Fmaj Cmaj Cmaj Cmaj Cmaj Cmaj Cmaj"),
  lead: line(". . D5 - C5 . . . | C5"),
  lead_instrument: :flute,
  clearance: 2,
  stalls: [
    Stall { name: "Tea", cloth: 0, instrument: :keys, bars: 8, notes: line("C5 - - - C5 C5") },
    Stall {
      name: "Silk",
      cloth: 1,
      instrument: :strings,
      bars: 8,
      notes: line(". . . . C5 . . . | C5"),
      permits: Permits { octave: false },
    },
  ],
}

test "each stall folds by its own permits, and by the chord of each bar" {
  expect score(song, :making_way).backing.map(track => track.notes)
    == [line("C5 - . . C4 C5"), line(". . . . E5 . . . | A4")]
}

test "without the lead, the stalls play what was written" {
  expect score(Song { ..song, has_lead: false }, :making_way).backing.map(track => track.notes)
    == [line("C5 - - - C5 C5"), line(". . . . C5 . . . | C5")]
}

fn heard(played: Song) -> List<Note> { score(played, :making_way).backing[0].notes }

const whole_bar = g4(1, 8)
const octave_down = Note { ..whole_bar, pitch: pitch("G3") }
const only_trimming = Permits { late: true, octave: false, chord_note: false }

test "a note comes in behind the lead if it may, whether or not it may be shortened" {
  downbeat = one_note_song(whole_bar, [g4(1, 1)])
  expect heard(downbeat) == [g4(2, 8)]
  expect heard(one_note_song(whole_bar, [g4(1, 1)], permits: Permits {
    ..only_trimming,
    shorten: false,
  })) == [g4(2, 8)]

  expect heard(one_note_song(whole_bar, [g4(1, 1)], permits: Permits { late: false }))
    == [octave_down]
  expect heard(Song { ..downbeat, has_lead: false }) == [whole_bar]
}

test "coming in late is gentler than an octave only if at least half is left" {
  expect heard(one_note_song(whole_bar, [g4(1, 4)])) == [g4(5, 8)]
  expect heard(one_note_song(whole_bar, [g4(4, 4)])) == [g4(5, 8)]
  expect heard(one_note_song(whole_bar, [g4(1, 5)])) == [octave_down]
}

test "a stub keeps its longer end, or its front if they tie, and is never cut at both" {
  expect heard(one_note_song(whole_bar, [g4(3, 5)], permits: only_trimming)) == [g4(6, 8)]
  expect heard(one_note_song(whole_bar, [g4(3, 6)], permits: only_trimming)) == [g4(1, 2)]
  expect heard(one_note_song(whole_bar, [g4(1, 1), g4(8, 8)], permits: only_trimming)) == []
}

test "a note that comes in under the next bar's chord keeps its pitch" {
  var across_the_bar = Song {
    ..one_note_song(g4(7, 14), [g4(7, 8)]),
    progression: song.progression,
  }

  across_the_bar.stalls[0].follows_chords = true
  expect heard(across_the_bar) == [g4(9, 14)]
}

test "what's left of a cut note is its original, so half of that is enough to keep" {
  twelve_bars = one_note_song(g4(29, 36), [g4(95, 96)], bars: 12)
  expect score(twelve_bars, :as_written).backing[0].notes == [g4(29, 36), g4(93, 96)]
  expect heard(twelve_bars) == [g4(29, 36), g4(93, 94)]
  expect heard(Song { ..twelve_bars, has_lead: false }) == [g4(29, 36), g4(93, 96)]
}
