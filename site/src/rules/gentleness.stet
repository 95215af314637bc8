// What "permitted", "clears the way" and "gentlest" mean. None of this runs in the page. It's the
// standard that folding.stet is proved against, so the two must never share their reasoning.
import ../music/chords { Chord }
import ../music/notes { Note }
import ./folding { Fold, Permits, Railway }

pub spec fn keeps_away(note: Note, lead: [Note], clearance: Int) -> Bool {
  every other in lead {
    note.end <= other.start
      or other.end <= note.start
      or (note.pitch - other.pitch).abs() > clearance
  }
}

pub spec fn is_gentlest(
  fold: Fold,
  note: Note,
  chord: Chord,
  permits: Permits,
  railway: Railway,
) -> Bool {
  is_permitted(fold, note, chord, permits) and clears(fold, note, railway) and every other: Fold {
    if is_permitted(other, note, chord, permits) and clears(other, note, railway) {
      harshness(fold, note) <= harshness(other, note)
    }
  }
}

pub spec fn is_free(railway: Railway, step: Int, pitch: Int) -> Bool {
  every lead in railway.lead {
    if lead.start <= step < lead.end { (lead.pitch - pitch).abs() > railway.clearance }
  }
}

spec fn clears(fold: Fold, note: Note, railway: Railway) -> Bool {
  match fold {
    :keep => every step in note.start..note.end { is_free(railway, step, note.pitch) }
    :shorten(end) => every step in note.start..end { is_free(railway, step, note.pitch) }
    :late(start) => every step in start..note.end { is_free(railway, step, note.pitch) }
    :octave(to) | :chord_note(to) => every step in note.start..note.end {
      is_free(railway, step, to)
    }
    :drop => true
  }
}

spec fn is_permitted(fold: Fold, note: Note, chord: Chord, permits: Permits) -> Bool {
  match fold {
    :keep | :drop => true
    :shorten(end) => permits.shorten and note.start < end < note.end
    :late(start) => permits.late and note.start < start < note.end
    :octave(to) => permits.octave and (to - note.pitch).abs() == 12
    :chord_note(to) => permits.chord_note and chord.has(to) and 0 < (to - note.pitch).abs() < 12
  }
}

// The kind of change comes first, and then its size. A note that loses over half of its length is
// nearly gone, so that's harsher than moving it. A cut is gentler than a late entry that loses as
// much.
spec fn harshness(fold: Fold, note: Note) -> (Int, Int, Int) {
  match fold {
    :keep => (0, 0, 0)
    :shorten(end) if note.end - end <= end - note.start => (1, note.end - end, 0)
    :late(start) if start - note.start <= note.end - start => (1, start - note.start, 1)
    :octave(to) => (2, leap(note.pitch, to), 0)
    :chord_note(to) => (3, leap(note.pitch, to), 0)
    :shorten(end) => (4, note.end - end, 0)
    :late(start) => (4, start - note.start, 1)
    :drop => (5, 0, 0)
  }
}

// Of two equal leaps, the one downward is gentler, since the ear follows the top line.
spec fn leap(from: Int, to: Int) -> Int {
  2 * (to - from).abs() + (if to > from { 1 } else { 0 })
}

// A note that's free at each of its steps keeps away from every note of the lead.
pub proof fn free_notes_keep_away(note: Note, railway: Railway) {
  require every step in note.start..note.end { is_free(railway, step, note.pitch) }
  claim keeps_away(note, railway.lead, railway.clearance)

  prove every lead in railway.lead {
    if lead.overlaps(note) { is_free(railway, max(lead.start, note.start), note.pitch) }
  }
}
