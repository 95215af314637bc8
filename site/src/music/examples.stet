// The songs to start from. Their stalls are too busy on purpose.
import ../rules/folding { Permits }
import ./notation { line, progression }
import ./songs { Song }
import ./stalls { Stall }

pub const morning_market = Song {
  tempo: 104,
  progression: progression("Cmaj Gmaj Amin Emin Fmaj Cmaj Dmin7 Gmaj"),
  snap_to: 0,
  lead: line("""
    E5 - - D5 C5 - G4 - | B4 - D5 - - - . . | C5 - - B4 A4 - E4 - | G4 - - - . . . . |
    . . C4 D4 F4 - A4 - | G4 - E4 G4 C5 - E5 - | F5 - - E5 D5 - A4 C5 | B4 - D5 - - - . .
    """),
  lead_instrument: :flute,
  clearance: 3,
  stalls: [
    Stall {
      name: "Silk",
      cloth: 0,
      instrument: :strings,
      bars: 1,
      notes: line("E4+C5 - - - - - - -"),
    },
    Stall {
      name: "Mangoes",
      cloth: 1,
      instrument: :marimba,
      bars: 1,
      notes: line("G4 C5 E5 G5 E5 C5 E5 C5"),
      permits: Permits { octave: false },
    },
    Stall {
      name: "Orchids",
      cloth: 2,
      instrument: :guitar,
      bars: 1,
      notes: line(". . C4+G4 - . G4 C4 -"),
      permits: Permits { octave: false, chord_note: false },
    },
    Stall {
      name: "Rice",
      cloth: 3,
      instrument: :bass,
      bars: 8,
      notes: line("""
        C3 - - C3 G2 - C3 - | G2 - - G2 D3 - B2 - | A2 - - A2 E2 - A2 - | E2 - - E2 B2 - G2 - |
        F2 - - F2 C3 - A2 - | C3 - - C3 G2 - E2 - | D2 - - D2 A2 - F2 - | G2 - - G2 A2 - B2 -
        """),
      follows_chords: false,
    },
  ],
}
