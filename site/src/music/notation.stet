// A shorthand for the music in the source code. It never reads what a person types, so a slip in
// it is a bug, and panics.
import ./chords { Chord, Progression, Quality }
import ./notes { Note }
import ./pitches { Pitch }

pub fn pitch(name: Str) -> Pitch {
  for candidate in pitches.lowest..=pitches.highest {
    if pitches.name(candidate) == name { return candidate }
  }

  panic("unknown pitch")
}

pub fn chord(name: Str) -> Chord {
  for root in 0..pitches.octave {
    for quality in Quality.all {
      candidate = Chord { root, quality }
      if candidate.name() == name { return candidate }
    }
  }

  panic("unknown chord")
}

pub fn progression(names: Str) -> Progression { names.words().list().map(name => chord(name)) }

// Each word is a step: "C4" starts a note, "C4+E4" starts several, "-" holds them and "." rests.
// A "|" marks a bar line for the reader, and takes no time.
pub fn line(text: Str) -> List<Note> {
  var notes = List<Note>(), step = 0
  for word in text.words() {
    match word {
      "|" => continue
      "." => {}
      "-" => for edit note in notes {
        if note.end == step { note.end += 1 }
      }
      else => for name in word.split('+') {
        notes.push(Note { start: step, end: step + 1, pitch: pitch(name) })
      }
    }

    step += 1
  }

  notes
}

expect line("C4+E4 - . | A4") == [
  Note { start: 0, end: 2, pitch: 60 },
  Note { start: 0, end: 2, pitch: 64 },
  Note { start: 3, end: 4, pitch: 69 },
]
