// Fits a part of a MIDI file to the market's eighths and range, as a lead of one note at a time.
// The claims of `fit` write an octave (12), a bar (8) and C2 to C6 (36 to 84) as numbers, so that a
// slip in the code's constants can't pass them.
import ../music/notes { Note, Step, max_steps, steps_per_bar }
import ../music/pitches { highest, lowest, octave }
import ../music/songs { Melody, Song, Tempo }
import ./files { FilePart, Keystroke, MidiFile, MidiKey, Tick }

// Bars are counted from 1, and a pickup is the first.
pub type BarNumber = Int where it >= 1

// `octaves` is how far it was moved up, and `left_out` counts the part's other notes.
pub data Tune { lead: Melody, tempo: Tempo?, octaves: Int, left_out: Int }

pub table Misfit | reason: Str {
  no_notes       | "This part has no notes that start in the 32 bars from there."
  too_wide       | "No shift by octaves fits these notes between C2 and C6."
}

pub fn fit(file: MidiFile, part: FilePart, first_bar: BarNumber) -> Tune fails Misfit {
  claim never panics
  claim terminates

  // Every note is one of the part's. It starts within half an eighth of that, and has its pitch but
  // for the one shift.
  claim if succeeds {
    every note in result.lead {
      any source in part.notes {
        goes_to(file, first_bar, source, note.start)
          and note.pitch == source.key + 12 * result.octaves
      }
    }
  }

  // No eighth that one of the part's notes goes to is left without a note.
  claim if succeeds {
    every source in part.notes {
      every step: Step {
        if goes_to(file, first_bar, source, step) {
          any note in result.lead { note.start == step }
        }
      }
    }
  }

  // No smaller shift would fit.
  claim if succeeds {
    every octaves: Int {
      if octaves.abs() < result.octaves.abs() {
        any note in result.lead {
          not (36 <= note.pitch + 12 * (octaves - result.octaves) <= 84)
        }
      }
    }
  }

  // It's refused only if there are no notes to take, or no shift fits the part.
  claim (fails :no_notes) == every source in part.notes {
    every step: Step { not goes_to(file, first_bar, source, step) }
  }

  claim if fails :too_wide {
    every octaves: Int {
      any source in part.notes { not (36 <= source.key + 12 * octaves <= 84) }
    }
  }

  kept = one_to_a_step(place_all(file, part, first_bar))
  (some(low), some(high)) =
    (kept.min_by(note => note.key), kept.max_by(note => note.key)) else fail Misfit.no_notes
  octaves = fewest_octaves(low.key, high.key) else fail Misfit.too_wide
  lead = as_melody(kept, octaves * octave)
  Tune { lead, tempo: file.tempo, octaves, left_out: part.notes.size - lead.size }
}

// Whether a note begins within half an eighth of a step, where halfway counts for the earlier.
// Time is in quarters of a tick here, so half an eighth is as many as a quarter note has ticks.
spec fn goes_to(file: MidiFile, first_bar: Int, note: Keystroke, step: Int) -> Bool {
  half_eighth = file.ticks_per_quarter
  due = (8 * (first_bar - 1) + step) * 2 * half_eighth
  due - half_eighth < 4 * (file.padding + note.down) <= due + half_eighth
}

// A note that's been put on the eighths. `miss` is how far off it began, in halves of a tick.
data Placed { start: Step, end: Int, key: MidiKey, miss: Int } where start < end

fn place_all(file: MidiFile, part: FilePart, first_bar: BarNumber) -> List<Placed> {
  claim every note in result {
    any source in part.notes {
      goes_to(file, first_bar, source, note.start) and note.key == source.key
    }
  }

  claim every source in part.notes {
    every step: Step {
      if goes_to(file, first_bar, source, step) {
        any note in result { note.start == step }
      }
    }
  }

  part.notes.filter_map(note => place(file, note, first_bar))
}

// Returns none for a note that starts before the first bar, or past the longest song's end.
fn place(file: MidiFile, note: Keystroke, first_bar: BarNumber) -> Placed? {
  claim if result is some(placed) {
    goes_to(file, first_bar, note, placed.start) and placed.key == note.key
  }

  claim every step: Step {
    if goes_to(file, first_bar, note, step) { result is some(placed) and placed.start == step }
  }

  skipped = try (first_bar - 1).checked_mul(steps_per_bar)
  eighth = nearest_eighth(file, note.down)
  start = try Step.of(eighth - skipped)
  Placed {
    start,
    end: max(nearest_eighth(file, note.up) - skipped, start + 1),
    key: note.key,
    miss: (2 * (note.down + file.padding) - eighth * file.ticks_per_quarter).abs(),
  }
}

// Of two that are as near, it's the earlier.
fn nearest_eighth(file: MidiFile, tick: Tick) -> Int {
  (4 * (tick + file.padding) + file.ticks_per_quarter - 1) / (2 * file.ticks_per_quarter)
}

// Keeps the best of the notes that start on each step, in order.
fn one_to_a_step(notes: [Placed]) -> List<Placed> {
  claim every i in 1..result.size { result[i - 1].start < result[i].start }
  claim every kept in result { notes.has(kept) }
  claim every note in notes {
    any kept in result { kept.start == note.start }
  }

  var best: List<Placed?> = List.filled(max_steps, none)
  for at, note in notes {
    invariant every step, slot in best {
      if slot is some(kept) { kept.start == step and notes.has(kept) }
    }

    invariant every earlier in notes[..at] { best[earlier.start] is not none }

    if best[note.start] is some(rival) and not note.is_better_than(rival) { continue }
    best[note.start] = note
  }

  best.filter_map(it => it)
}

// Shifts the notes, and cuts each where the next starts, or else at the longest song's end.
fn as_melody(notes: [Placed], semitones: Int) -> Melody {
  require every i in 1..notes.size { notes[i - 1].start < notes[i].start }
  require every note in notes { lowest <= note.key + semitones <= highest }

  claim result.size == notes.size
  claim every i, note in notes {
    result[i].start == note.start and result[i].pitch == note.key + semitones
  }

  List.filled_by(notes.size, i => {
    limit = notes.get(i + 1)?.start else max_steps
    Note { start: notes[i].start, end: min(notes[i].end, limit), pitch: notes[i].key + semitones }
  })
}

// The nearer is better, and then the higher. If a note is doubled, so is the longer.
fn Placed.is_better_than(self, rival: Placed) -> Bool {
  (@miss, rival.key, rival.end) < (rival.miss, @key, @end)
}

fn fewest_octaves(low: MidiKey, high: MidiKey) -> Int? {
  least = (lowest - low).ceil_div(octave)
  most = (highest - high).floor_div(octave)
  if least > most { none } else { 0.clamp(least, most) }
}

pub fn Tune.laid_in(self, song: Song) -> Song {
  // No stall is touched, and nor is the clearance or any setting but the tempo.
  claim never panics
  claim result == Song {
    ..song,
    tempo: @tempo else song.tempo,
    progression: result.progression,
    lead: @lead,
    has_lead: true,
  }

  // The song keeps its chords, and grows just as far as the tune needs.
  claim result.progression.size >= song.progression.size
  claim every bar, chord in result.progression {
    chord == song.progression[bar % song.progression.size]
  }

  claim result.progression.size == song.progression.size
    or any note in @lead { note.end > (result.progression.size - 1) * steps_per_bar }

  end = @lead.map(note => note.end).max() else 0
  grown = song.with_length(max(song.bars(), end.ceil_div(steps_per_bar)))
  Song { ..grown, tempo: @tempo else song.tempo, lead: @lead, has_lead: true }
}
