// Decides what one backing note does about the lead. gentleness.stet says what the answer must be.
import json { Json }
import ../music/chords { Chord }
import ../music/notes { End, Note, Step }
import ../music/pitches { Pitch, octave }
import ./gentleness

pub const max_clearance = 12

// A note that's this many semitones from the lead, or fewer, is in its way.
pub type Clearance = Int where 0 <= it <= max_clearance

// The changes that a stall agrees to. Dropping a note needs no permit, so there's always a way.
pub data Permits {
  shorten: Bool = true,
  octave: Bool = true,
  chord_note: Bool = true,
  // Coming in late changes a rhythm, so it has to be asked for.
  late: Bool = false,
}

pub Permits is Json

pub type Fold =
  | keep
  | shorten(end: End)
  | late(start: Step)
  | octave(to: Pitch)
  | chord_note(to: Pitch)
  | drop

// The lead, and the room that it needs on each side.
pub data Railway { lead: List<Note>, clearance: Clearance }

// With no lead, nothing is in the way.
pub const no_railway = Railway { lead: [], clearance: 0 }

pub fn Railway.is_crowded_by(self, note: Note) -> Bool { @clear_until(note) < note.end }

// Returns the step at which the note first gets in the way, or its end if it never does.
pub fn Railway.clear_until(self, note: Note) -> Int {
  claim note.start <= result <= note.end
  claim every step in note.start..result { gentleness.is_free(self, step, note.pitch) }
  claim result == note.end or not gentleness.is_free(self, result, note.pitch)

  var until: Int = note.end
  for lead_note in @lead {
    if lead_note.overlaps(note) and pitches.distance(lead_note.pitch, note.pitch) <= @clearance {
      until = min(until, max(lead_note.start, note.start))
    }
  }

  until
}

// Returns the step after the last at which the note is in the way, or its start if it never is.
fn Railway.clear_from(self, note: Note) -> Int {
  claim note.start <= result <= note.end
  claim every step in result..note.end { gentleness.is_free(self, step, note.pitch) }
  claim result == note.start or not gentleness.is_free(self, result - 1, note.pitch)

  var from: Int = note.start
  for lead_note in @lead {
    if lead_note.overlaps(note) and pitches.distance(lead_note.pitch, note.pitch) <= @clearance {
      from = max(from, min(lead_note.end, note.end))
    }
  }

  from
}

// Returns the pitch that's this far from the note's, if it's in range and out of the way.
fn Railway.refuge(self, note: Note, semitones: Int) -> Pitch? {
  pitch = try Pitch.of(note.pitch + semitones)
  if @is_crowded_by(Note { ..note, pitch }) { none } else { pitch }
}

fn Railway.chord_refuge(self, note: Note, chord: Chord) -> Pitch? {
  for semitones in 1..octave {
    if @refuge(note, -semitones) is some(below) and chord.has(below) { return below }
    if @refuge(note, semitones) is some(above) and chord.has(above) { return above }
  }

  none
}

pub fn choose(note: Note, chord: Chord, permits: Permits, railway: Railway) -> Fold {
  claim gentleness.is_gentlest(result, note, chord, permits, railway)

  // Making way never lengthens a note, or brings in one that's foreign to the harmony.
  claim match result {
    :shorten(end) => note.start < end < note.end
    :late(start) => note.start < start < note.end
    :octave(to) | :chord_note(to) => to % octave == note.pitch % octave or chord.has(to)
    :keep | :drop => true
  }

  // No note starts off its written beat unless its stall has asked for that.
  claim if result is :late(_) { permits.late }

  end = railway.clear_until(note)
  if end == note.end { return :keep }

  // These count the eighths that would be left.
  start = railway.clear_from(note)
  left_if_cut = if permits.shorten { end - note.start } else { 0 }
  left_if_late = if permits.late { note.end - start } else { 0 }
  if 2 * left_if_cut >= note.length() { return :shorten(end) }
  if 2 * left_if_late >= note.length() { return :late(start) }
  if permits.octave and railway.refuge(note, -octave) is some(below) { return :octave(below) }
  if permits.octave and railway.refuge(note, octave) is some(above) { return :octave(above) }
  if permits.chord_note and railway.chord_refuge(note, chord) is some(to) { return :chord_note(to) }
  if left_if_late > left_if_cut { return :late(start) }
  if left_if_cut > 0 { return :shorten(end) }
  :drop
}

// Returns what's left of the note to hear.
pub fn Fold.apply(self, note: Note) -> Note? {
  // Only a drop loses the note. Any other fold changes the one thing that it names, and no more.
  claim (result is none) == (self == :drop)
  claim if result is some(heard) {
    heard.start == (if self is :late(start) { start } else { note.start })
      and heard.end == (if self is :shorten(end) { end } else { note.end })
      and heard.pitch == (if self is :octave(to) | :chord_note(to) { to } else { note.pitch })
  }

  match self {
    :keep => note
    :shorten(end) => Note { ..note, end }
    :late(start) => Note { ..note, start }
    :octave(pitch) | :chord_note(pitch) => Note { ..note, pitch }
    :drop => none
  }
}
