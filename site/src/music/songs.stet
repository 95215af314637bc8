// A song is all that a person writes. Folding never changes it, and is worked out afresh from it.
import json { Json }
import ../rules/folding { Clearance, Railway }
import ./chords { Progression }
import ./instruments { Instrument }
import ./keys { Key }
import ./notes { End, Length, Note, steps_per_bar }
import ./stalls { Stall, max_stalls }

pub const min_tempo = 50
pub const max_tempo = 180

// In beats a minute.
pub type Tempo = Int where min_tempo <= it <= max_tempo

// The notes are in order, and only one sounds at a time.
pub type Melody = List<Note> where is_melody(it)

fn is_melody(notes: [Note]) -> Bool {
  for i in 1..notes.size {
    if notes[i - 1].end > notes[i].start { return false }
  }

  true
}

// Each stall has its own cloth, since that's how the pen tells them apart.
pub type Stalls = List<Stall> where it.size <= max_stalls and have_own_cloths(it)

fn have_own_cloths(stalls: [Stall]) -> Bool {
  for later in 0..stalls.size {
    for earlier in 0..later {
      if stalls[earlier].cloth == stalls[later].cloth { return false }
    }
  }

  true
}

pub data Song {
  tempo: Tempo,
  progression: Progression,
  // The key that notes snap to as they're drawn.
  snap_to: Key? = none,
  lead: Melody,
  lead_instrument: Instrument,
  // Switching the lead off removes it from the market, but keeps its notes for later.
  has_lead: Bool = true,
  clearance: Clearance,
  stalls: Stalls,
} where lead.all(note => note.end <= progression.size * steps_per_bar)

pub Song is Json {
  is_saved = true
  version = 2

  fn upgrade(take old: SongV1) -> Song {
    SongV1 { tempo, progression, snap_to, lead, lead_instrument, has_lead, clearance, stalls } =
      take old
    Song {
      tempo,
      progression,
      snap_to,
      lead,
      lead_instrument,
      has_lead,
      clearance,
      stalls: dye_apart(stalls),
    }
  }
}

// A song as it was first saved, when nothing stopped two stalls from sharing a cloth.
data SongV1 {
  tempo: Tempo,
  progression: Progression,
  snap_to: Key? = none,
  lead: Melody,
  lead_instrument: Instrument,
  has_lead: Bool = true,
  clearance: Clearance,
  stalls: StallsV1,
} where lead.all(note => note.end <= progression.size * steps_per_bar)

pub SongV1 is Json

type StallsV1 = List<Stall> where it.size <= max_stalls

fn dye_apart(stalls: StallsV1) -> Stalls {
  // Nobody's work is lost. Only cloths change, and only if two were the same.
  claim result.size == stalls.size
  claim every i, stall in stalls { Stall { ..result[i], cloth: stall.cloth } == stall }
  claim if have_own_cloths(stalls) { result == stalls }
  claim never panics

  if have_own_cloths(stalls) { return stalls }
  List.filled_by(stalls.size, i => Stall { ..stalls[i], cloth: i })
}

pub fn Song.bars(self) -> Length { @progression.size }

pub fn Song.step_count(self) -> End { @progression.size * steps_per_bar }

pub fn Song.railway(self) -> Railway {
  // Gentleness is judged against this, so more lead or more room would pass off needless folds.
  claim result.clearance == @clearance
  claim if @has_lead { result.lead == @lead } else { result.lead.is_empty() }

  Railway { lead: if @has_lead { @lead } else { [] }, clearance: @clearance }
}

// Added bars repeat the chords from the first bar, and have no lead. A shorter song is cut.
pub fn Song.with_length(self, bars: Length) -> Song {
  spec end = bars * steps_per_bar

  claim never panics
  claim result.progression.size == bars
  claim every bar, chord in result.progression { chord == @progression[bar % @progression.size] }
  claim result.lead
    == @lead.filter(note => note.start < end).map(note => Note { ..note, end: min(note.end, end) })

  // No loop is touched, and nor is any setting. A song that grows loses nothing.
  claim result == Song { ..self, progression: result.progression, lead: result.lead }
  claim if bars >= @progression.size {
    result.lead == @lead and result.progression[..@progression.size] == @progression
  }

  steps = bars * steps_per_bar
  Song {
    ..self,
    progression: List.filled_by(bars, bar => @progression[bar % @progression.size]),
    lead: @lead.filter(it => it.start < steps).map(it => Note { ..it, end: min(it.end, steps) }),
  }
}

// Adds an empty stall in a color that isn't in use, if there's room.
pub fn Song.open_stall(edit self) {
  claim never panics

  if @stalls.size == max_stalls { return }
  for cloth in 0..max_stalls {
    if @stalls.all(stall => stall.cloth != cloth) {
      return @stalls.push(Stall { name: "", cloth, instrument: :keys, bars: 1, notes: [] })
    }
  }
}
