// The songs to start from. Their stalls are too busy on purpose.
import ../rules/folding { Permits }
import ./notation { line, progression }
import ./songs { Song }
import ./stalls { Stall }

pub table Example | title: Str {
  morning         | "Morning Market"
  night           | "Night Train"
  rush            | "Rush Hour"
  empty           | "An empty street"
}

pub fn Example.song(self) -> Song {
  match self {
    :morning => morning_market
    :night => night_train
    :rush => rush_hour
    :empty => empty_street
  }
}

pub fn is_built_in(song: Song) -> Bool { Example.all.any(example => example.song() == song) }

pub const morning_market = Song {
  tempo: 104,
  progression: progression("Cmaj Gmaj Amin Emin Fmaj Cmaj Dmin7 Gmaj"),
  snap_to: 0,
  lead: line("""
    E5 - - D5 C5 - G4 - | B4 - D5 - - - . . | C5 - - B4 A4 - E4 - | G4 - - - . . . . |
    . . C4 D4 F4 - A4 - | G4 - E4 G4 C5 - E5 - | F5 - - E5 D5 - A4 C5 | B4 - D5 - - - . .
    """),
  lead_instrument: :flute,
  clearance: 3,
  stalls: [
    Stall {
      name: "Silk",
      cloth: 0,
      instrument: :strings,
      bars: 1,
      notes: line("E4+C5 - - - - - - -"),
      permits: Permits { late: true },
    },
    Stall {
      name: "Mangoes",
      cloth: 1,
      instrument: :marimba,
      bars: 1,
      notes: line("G4 C5 E5 G5 E5 C5 E5 C5"),
      permits: Permits { octave: false },
    },
    Stall {
      name: "Orchids",
      cloth: 2,
      instrument: :guitar,
      bars: 1,
      notes: line(". . C4+G4 - . G4 C4 -"),
      permits: Permits { octave: false, chord_note: false },
    },
    Stall {
      name: "Rice",
      cloth: 3,
      instrument: :bass,
      bars: 8,
      notes: line("""
        C3 - - C3 G2 - C3 - | G2 - - G2 D3 - B2 - | A2 - - A2 E2 - A2 - | E2 - - E2 B2 - G2 - |
        F2 - - F2 C3 - A2 - | C3 - - C3 G2 - E2 - | D2 - - D2 A2 - F2 - | G2 - - G2 A2 - B2 -
        """),
      follows_chords: false,
    },
  ],
}

const night_train = Song {
  tempo: 84,
  progression: progression("Dmin7 G7 Cmaj7 Fmaj7 Bdim E7 Amin A7"),
  snap_to: 0,
  lead: line("""
    . A4 C5 E5 - D5 - - | . . B4 A4 G4 - F4 - | E4 - - G4 B4 - - - | A4 - - - . . . . |
    . D4 F4 A4 - B4 D5 - | E5 - - D5 B4 - A♭4 - | A4 - C5 B4 A4 - E4 - | G4 - - - - - . .
    """),
  lead_instrument: :reed,
  clearance: 4,
  stalls: [
    Stall {
      name: "Lanterns",
      cloth: 5,
      instrument: :strings,
      bars: 1,
      notes: line("A4 - - - - - - -"),
      permits: Permits { late: true },
    },
    Stall {
      name: "Tea",
      cloth: 4,
      instrument: :keys,
      bars: 2,
      notes: line("C4+F4+C5 - - C4+F4+C5 - - . . | . B3+F4+D5 - - B3+F4+B4 - - ."),
    },
    Stall {
      name: "Jasmine",
      cloth: 2,
      instrument: :guitar,
      bars: 1,
      notes: line("D4 A4 F4 C5 A4 F5 D5 A4"),
      permits: Permits { octave: false },
    },
    Stall {
      name: "Noodles",
      cloth: 0,
      instrument: :bass,
      bars: 8,
      notes: line("""
          D2 - F2 - A2 - A♭2 - | G2 - B2 - D3 - B2 - | C3 - G2 - E2 - G2 - | F2 - A2 - C3 - A2 - |
          B2 - D3 - B2 - F2 - | E2 - A♭2 - B2 - E2 - | A2 - C3 - E3 - C3 - | A2 - C♯3 - A2 - E2 -
          """),
      follows_chords: false,
    },
  ],
}

const rush_hour = Song {
  tempo: 138,
  progression: progression("Emin Cmaj Gmaj Dmaj Emin Cmaj Amin B7"),
  snap_to: 7,
  lead: line("""
    E4 - G4 B4 - - A4 G4 | E5 - - D5 - - C5 - | B4 - D5 G5 - - F♯5 E5 | D5 - - - - - . . |
    G5 - F♯5 E5 - - B4 - | C5 - B4 G4 - - E4 - | C4 - E4 A4 - - G4 - | F♯4 - - - B3 - . .
    """),
  lead_instrument: :flute,
  clearance: 5,
  stalls: [
    Stall {
      name: "Umbrellas",
      cloth: 0,
      instrument: :strings,
      bars: 1,
      notes: line("G4+E5 - - - G4+B4 - - -"),
      permits: Permits { late: true },
    },
    Stall {
      name: "Radios",
      cloth: 4,
      instrument: :keys,
      bars: 1,
      notes: line("B3+E4 - - B3+E4 - - B3+E4 -"),
    },
    Stall {
      name: "Limes",
      cloth: 1,
      instrument: :marimba,
      bars: 1,
      notes: line("B5 G5 E5 B5 G5 E5 G5 B4"),
      permits: Permits { octave: false },
    },
    Stall {
      name: "Chilies",
      cloth: 2,
      instrument: :guitar,
      bars: 1,
      notes: line(". G3+B4 . G3+B4 . G3+B4 . G3+B4"),
      permits: Permits { octave: false, chord_note: false },
    },
    Stall {
      name: "Mackerel",
      cloth: 3,
      instrument: :bass,
      bars: 8,
      notes: line("""
          E2 - E2 E3 - E2 D3 - | C2 - C2 C3 - C2 E2 - | G2 - G2 D3 - G2 B2 - | D2 - D2 D3 - D2 F♯2 - |
          E2 - E2 E3 - E2 D3 - | C2 - C2 C3 - C2 G2 - | A2 - A2 E3 - A2 C3 - | B2 - B2 F♯2 - B2 F♯2 -
          """),
      follows_chords: false,
    },
  ],
}

const empty_street = Song {
  ..morning_market,
  lead: [],
  stalls: [Stall { name: "", cloth: 0, instrument: :keys, bars: 1, notes: [] }],
}
