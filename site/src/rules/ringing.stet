// Lets a stall's notes ring on, as a piano's pedal does if it's lifted at every bar line.
import ../music/notes { End, Note, steps_per_bar }
import ./folding { Railway }
import ./gentleness

// `struck` is all that the stall plays. It has folded already, so ringing can't change a fold.
pub fn ring(struck: [Note], railway: Railway) -> List<Note> {
  claim are_rung(result, struck, railway)

  strikes = Set.of(struck.map(note => (Int(note.start), note.pitch)))
  struck.map(note => {
    var end: End = note.end
    while end % steps_per_bar != 0 and not strikes.has((end, note.pitch)) { end += 1 }

    if end > note.end {
      end = railway.clear_until(Note { ..note, start: note.end, end })
    }

    Note { ..note, end }
  })
}

// Each note is the same one, held from its end until the first step that damps it.
pub spec fn are_rung(held: [Note], struck: [Note], railway: Railway) -> Bool {
  held.size == struck.size and every i, note in struck {
    held[i].start == note.start
      and held[i].pitch == note.pitch
      and held[i].end >= note.end
      and is_damped(held[i].end, note.pitch, struck, railway)
      and every step in note.end..held[i].end { not is_damped(step, note.pitch, struck, railway) }
  }
}

spec fn is_damped(step: Int, pitch: Int, struck: [Note], railway: Railway) -> Bool {
  step % 8 == 0
    or not gentleness.is_free(railway, step, pitch)
    or any note in struck { note.start == step and note.pitch == pitch }
}
