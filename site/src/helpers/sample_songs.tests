// Songs for the tests to share, and short ways to write their notes.
import random
import ../music/examples { Example }
import ../music/notation { line, progression }
import ../music/notes { Note }
import ../music/pitches
import ../music/songs { Song }
import ../music/stalls { Bars, Stall }
import ../rules/folding { Permits }

// Its folds were worked out by hand. Tea's first note is shortened, its second goes down an octave
// and its third is kept. Silk's notes move to the chord note E5. Fish's first three are dropped,
// and its last three are kept.
pub const small_song = Song {
  tempo: 120,
  progression: progression("Cmaj Fmaj Cmaj Cmaj Cmaj Cmaj Cmaj Cmaj"),
  lead: line(". . D5 - C5 - -"),
  lead_instrument: :flute,
  clearance: 2,
  stalls: [
    Stall { name: "Tea", cloth: 0, instrument: :keys, bars: 8, notes: line("C5 - - - C5 . . C5") },
    Stall {
      name: "Silk",
      cloth: 1,
      instrument: :strings,
      bars: 8,
      notes: line(". . . . . C5 C5"),
      permits: Permits { octave: false },
    },
    Stall {
      name: "Fish",
      cloth: 2,
      instrument: :guitar,
      bars: 8,
      notes: line(". . . . B4 B4 B4+A4 . | F3 F3"),
      follows_chords: false,
      permits: Permits { octave: false, chord_note: false },
    },
  ],
}

const rush_hour = Example.rush.song()

// It has all six stalls, no two bars alike, and notes at both ends of the range and of the song.
pub const full_song = Song {
  ..rush_hour,
  tempo: 150,
  stalls: rush_hour.stalls + [
    Stall {
      name: "Bells",
      cloth: 5,
      instrument: :reed,
      bars: 2,
      notes: line("C6 - - . A4 - - - | - - C2 . . . C6 -"),
      follows_chords: false,
    },
  ],
}

// Its eighths are counted from 1, as a musician would, and it includes both.
pub fn g4(first: Int, last: Int) -> Note { Note { start: first - 1, end: last, pitch: 67 } }

// Its one stall has one note in eight bars, and doesn't follow the chords, which are C major.
pub fn one_note_song(
  note: Note,
  lead: List<Note>,
  permits: Permits = Permits { late: true },
  bars: Int = 8,
) -> Song {
  Song {
    ..small_song,
    progression: progression("Cmaj ".repeat(bars)),
    lead,
    clearance: 3,
    stalls: [Stall { ..small_song.stalls[0], notes: [note], follows_chords: false, permits }],
  }
}

// It has no lead, and its one stall lets ring and doesn't follow the chords, which are C major.
pub fn ringing_song(notes: List<Note>, loop_bars: Bars = 1) -> Song {
  tea = small_song.stalls[0]
  Song {
    ..one_note_song(g4(1, 1), []),
    stalls: [Stall { ..tea, bars: loop_bars, notes, follows_chords: false, lets_ring: true }],
  }
}

pub const broken_chord = ringing_song(line("C3 . E3 . G3 - C3"))

// Its stalls' notes are thrown into two bars and two octaves, so many land on each other.
pub fn crowded_song(seed: u64) -> Song {
  var dice = random.new(seed), stalls = List<Stall>()
  for stall in small_song.stalls {
    var notes = List<Note>()
    for _ in 0..10 {
      start = dice.below(12)
      notes.push(Note { start, end: start + 1 + dice.below(5), pitch: 60 + dice.below(16) })
    }

    stalls.push(Stall { ..stall, notes, follows_chords: true })
  }

  Song { ..small_song, tempo: 150, lead: line(". . D5 - C5 - - . | G4 - . F4 - . C5"), stalls }
}

// Names each note with its first and last eighths, counted from 1, as in "C3:1-6".
pub fn spans(notes: [Note]) -> Text {
  notes.map(note => "{pitches.name(note.pitch)}:{note.start + 1}-{note.end}").join(" ")
}
