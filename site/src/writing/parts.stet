// Writes notes into a song, and erases them.
import ../music/chords
import ../music/instruments { Instrument }
import ../music/keys
import ../music/notes { Note, Step }
import ../music/pitches { Pitch }
import ../music/songs { Song }

pub type Part = lead | stall(index: Size)

pub data Cell { step: Step, pitch: Pitch }

pub fn Cell.is_on(self, note: Note) -> Bool { note.pitch == @pitch and note.sounds_at(@step) }

pub fn Part.loop_steps(self, song: Song) -> Int {
  if self is :stall(index) { song.stalls[index].loop_steps() } else { song.step_count() }
}

pub fn Part.instrument(self, song: Song) -> Instrument {
  if self is :stall(index) { song.stalls[index].instrument } else { song.lead_instrument }
}

pub fn Part.notes(self, song: Song) -> List<Note> {
  if self is :stall(index) { song.stalls[index].notes } else { song.lead }
}

// Given a place among the notes that are drawn, returns that note's place in the loop.
pub fn Part.place_in_loop(self, song: Song, place: Size) -> Size {
  :stall(index) = self else return place
  song.stalls[index].place_in_loop(place, song.progression)
}

// Returns the pitch that a note takes when it's put in this cell.
pub fn Part.snap(self, song: Song, cell: Cell) -> Pitch {
  chord = chords.at(song.progression, cell.step)
  if self is :stall(index) and song.stalls[index].follows_chords {
    return chord.nearest(cell.pitch)
  }

  key = song.snap_to else return cell.pitch
  pitches.nearest(cell.pitch, pitch => keys.has(key, pitch) or chord.has(pitch))
    else panic("every key has notes")
}

pub fn Part.erase(self, edit song: Song, note_index: Size) {
  var notes = @notes(song)
  _ = notes.remove(note_index)
  @set_notes(edit song, notes)
}

// The lead plays one note at a time, and a stall plays each pitch once at a time, so the notes that
// are in this one's place are trimmed or replaced.
pub fn Part.write(self, edit song: Song, note: Note) {
  // The note goes in, and any that's at another time, or in a stall at another pitch, is kept.
  claim @notes(song).has(note)
  claim every other in old @notes(song) {
    is_apart = other.end <= note.start or note.end <= other.start
    if is_apart or self != :lead and other.pitch != note.pitch { @notes(song).has(other) }
  }

  var notes = @notes(song).filter_map(other => {
    if @are_rivals(song, other, note) { make_room(other, note) } else { some(other) }
  })

  notes.push(note)
  notes.sort_by(each_note => (each_note.start, each_note.pitch))
  @set_notes(edit song, notes)
}

// Whether two notes can't both be played at once. Two that are written at one pitch may be fitted
// to different chords, and then each has its own place.
fn Part.are_rivals(self, song: Song, a: Note, b: Note) -> Bool {
  :stall(index) = self else return true
  a.pitch == b.pitch and song.stalls[index].are_in_unison(a, b, song.progression)
}

fn make_room(note: Note, newcomer: Note) -> Note? {
  if not note.overlaps(newcomer) { return note }
  if note.start < newcomer.start { return Note { ..note, end: newcomer.start } }
  if note.end > newcomer.end { return Note { ..note, start: newcomer.end } }
  none
}

fn Part.set_notes(self, edit song: Song, take notes: List<Note>) {
  match self {
    :stall(index) => song.stalls[index].notes = notes
    :lead => {
      song.lead = notes
      song.has_lead = true
    }
  }
}
