// What "permitted", "clears the way" and "gentlest" mean. None of this runs in the page. It's the
// standard that folding.stet is proved against, so the two must never share their reasoning.
import ../music/chords { Chord }
import ../music/notes { Note }
import ./folding { Fold, Permits, Railway }

pub spec fn is_free(railway: Railway, step: Int, pitch: Int) -> Bool {
  every lead in railway.lead {
    if lead.start <= step < lead.end { (lead.pitch - pitch).abs() > railway.clearance }
  }
}

pub spec fn clears(fold: Fold, note: Note, railway: Railway) -> Bool {
  match fold {
    :keep => every step in note.start..note.end { is_free(railway, step, note.pitch) }
    :shorten(end) => every step in note.start..end { is_free(railway, step, note.pitch) }
    :octave(to) | :chord_note(to) => every step in note.start..note.end {
      is_free(railway, step, to)
    }
    :drop => true
  }
}

pub spec fn is_permitted(fold: Fold, note: Note, chord: Chord, permits: Permits) -> Bool {
  match fold {
    :keep | :drop => true
    :shorten(end) => permits.shorten and note.start < end < note.end
    :octave(to) => permits.octave and (to - note.pitch).abs() == 12
    :chord_note(to) => permits.chord_note and chord.has(to) and 0 < (to - note.pitch).abs() < 12
  }
}

// The kind of change comes first, and then its size. A note that loses over half of its length is
// nearly gone, so that's harsher than moving it.
pub spec fn harshness(fold: Fold, note: Note) -> (Int, Int) {
  match fold {
    :keep => (0, 0)
    :shorten(end) if note.end - end <= end - note.start => (1, note.end - end)
    :octave(to) => (2, leap(note.pitch, to))
    :chord_note(to) => (3, leap(note.pitch, to))
    :shorten(end) => (4, note.end - end)
    :drop => (5, 0)
  }
}

// Of two equal leaps, the one downward is gentler, since the ear follows the top line.
spec fn leap(from: Int, to: Int) -> Int {
  2 * (to - from).abs() + (if to > from { 1 } else { 0 })
}
