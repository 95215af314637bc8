// A song is all that a person writes. Folding never changes it, and is worked out afresh from it.
import json { Json }
import ../rules/folding { Clearance, Railway }
import ./chords { Progression }
import ./instruments { Instrument }
import ./keys { Key }
import ./notes { Note }
import ./stalls { Stall, max_stalls }

pub const min_tempo = 50
pub const max_tempo = 180

// In beats a minute.
pub type Tempo = Int where min_tempo <= it <= max_tempo

// The notes are in order, and only one sounds at a time.
pub type Melody = List<Note> where is_melody(it)

fn is_melody(notes: [Note]) -> Bool {
  for i in 1..notes.size {
    if notes[i - 1].end > notes[i].start { return false }
  }

  true
}

pub type Stalls = List<Stall> where it.size <= max_stalls

pub data Song {
  tempo: Tempo,
  progression: Progression,
  // The key that notes snap to as they're drawn.
  snap_to: Key? = none,
  lead: Melody,
  lead_instrument: Instrument,
  // Switching the lead off removes it from the market, but keeps its notes for later.
  has_lead: Bool = true,
  clearance: Clearance,
  stalls: Stalls,
}

pub Song is Json

pub fn Song.railway(self) -> Railway {
  // Gentleness is judged against this, so more lead or more room would pass off needless folds.
  claim result.clearance == @clearance
  claim if @has_lead { result.lead == @lead } else { result.lead.is_empty() }

  Railway { lead: if @has_lead { @lead } else { [] }, clearance: @clearance }
}

// Adds an empty stall in a color that isn't in use, if there's room.
pub fn Song.open_stall(edit self) {
  if @stalls.size == max_stalls { return }
  for cloth in 0..max_stalls {
    if @stalls.all(stall => stall.cloth != cloth) {
      return @stalls.push(Stall { name: "", cloth, instrument: :keys, bars: 1, notes: [] })
    }
  }
}
