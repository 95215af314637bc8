// Lets a stall's notes ring on, as a piano's pedal does if it's lifted at every bar line.
// The claims write a bar's 8 steps as a number, so that a slip in `steps_per_bar` can't pass them.
import ../music/notes { End, Note, steps_per_bar }
import ../music/pitches { Pitch }
import ./folding { Railway }
import ./gentleness

// `struck` is all that the stall plays. It has folded already, so ringing can't change a fold.
pub fn ring(struck: [Note], railway: Railway) -> List<Note> {
  claim are_rung(result, struck, railway)

  // No note rings into another bar, or into the lead's way.
  claim every i, note in struck { (result[i].end - 1) / 8 == (note.end - 1) / 8 }
  claim every i, note in struck {
    if gentleness.keeps_away(note, railway.lead, railway.clearance) {
      gentleness.keeps_away(result[i], railway.lead, railway.clearance)
    }
  }

  strikes = strikes_of(struck)
  struck.map(note => Note { ..note, end: ringing_end(note, strikes, railway) })
}

// Each strike is a step and a pitch.
pub fn strikes_of(struck: [Note]) -> Set<(Int, Pitch)> {
  Set.of(struck.map(note => (Int(note.start), note.pitch)))
}

pub fn ringing_end(note: Note, strikes: Set<(Int, Pitch)>, railway: Railway) -> End {
  claim note.end <= result and (result - 1) / 8 == (note.end - 1) / 8
  claim every step in note.end..result {
    step % 8 != 0
      and not strikes.has((step, note.pitch))
      and gentleness.is_free(railway, step, note.pitch)
  }

  claim result % 8 == 0
    or strikes.has((result, note.pitch))
    or not gentleness.is_free(railway, result, note.pitch)
  claim if gentleness.keeps_away(note, railway.lead, railway.clearance) {
    gentleness.keeps_away(Note { ..note, end: result }, railway.lead, railway.clearance)
  }

  var end: End = note.end
  while end % steps_per_bar != 0 and not strikes.has((end, note.pitch)) {
    invariant every step in note.end..end { not strikes.has((step, note.pitch)) }

    end += 1
  }

  if end == note.end { return end }
  ringing_on = Note { ..note, start: note.end, end }
  cut = railway.clear_until(ringing_on)
  if cut > note.end {
    proof gentleness.free_notes_keep_away(Note { ..ringing_on, end: cut }, railway)
  }

  cut
}

// Each note is the same one, held from its end until the first step that damps it.
pub spec fn are_rung(held: [Note], struck: [Note], railway: Railway) -> Bool {
  held.size == struck.size and every i, note in struck {
    held[i].start == note.start
      and held[i].pitch == note.pitch
      and held[i].end >= note.end
      and is_damped(held[i].end, note.pitch, struck, railway)
      and every step in note.end..held[i].end { not is_damped(step, note.pitch, struck, railway) }
  }
}

spec fn is_damped(step: Int, pitch: Int, struck: [Note], railway: Railway) -> Bool {
  step % 8 == 0
    or not gentleness.is_free(railway, step, pitch)
    or any note in struck { note.start == step and note.pitch == pitch }
}
