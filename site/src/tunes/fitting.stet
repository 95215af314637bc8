// Fits a part of a MIDI file to the market's eighths and range, as a lead of one note at a time.
import ../music/notes { Note, Step, max_steps, steps_per_bar }
import ../music/pitches { highest, lowest, octave }
import ../music/songs { Melody, Song, Tempo }
import ./files { FilePart, Keystroke, MidiFile, Tick }

// Bars are counted from 1, and a pickup is the first.
pub type BarNumber = Int where it >= 1

// `octaves` is how far it was moved up, and `left_out` counts the part's other notes.
pub data Tune { lead: Melody, tempo: Tempo?, octaves: Int, left_out: Int }

pub table Misfit | reason: Str {
  no_notes       | "This part has no notes that start in the 32 bars from there."
  too_wide       | "No shift by octaves fits these notes between C2 and C6."
}

pub fn fit(file: MidiFile, part: FilePart, first_bar: BarNumber) -> Tune fails Misfit {
  skipped = (first_bar - 1).checked_mul(steps_per_bar) else fail Misfit.no_notes
  kept = one_to_a_step(part.notes.filter_map(note => place(file, note, skipped)))
  keys = kept.map(note => note.key)
  (some(low), some(high)) = (keys.min(), keys.max()) else fail Misfit.no_notes
  octaves = fewest_octaves(low, high) else fail Misfit.too_wide
  lead = List.filled_by(kept.size, i => {
    limit = kept.get(i + 1)?.start else max_steps
    Note {
      start: kept[i].start,
      end: min(kept[i].end, limit),
      pitch: kept[i].key + octaves * octave,
    }
  })

  Tune { lead, tempo: file.tempo, octaves, left_out: part.notes.size - lead.size }
}

// A note that's been put on the eighths. `miss` is how far off it began, in halves of a tick.
data Placed { start: Step, end: Int, key: Int where 0 <= it < 128, miss: Int } where start < end

// Returns none for a note that starts outside the longest song, once some eighths are skipped.
fn place(file: MidiFile, note: Keystroke, skipped: Int) -> Placed? {
  eighth = nearest_eighth(file, note.down)
  start = try Step.of(eighth - skipped)
  Placed {
    start,
    end: max(nearest_eighth(file, note.up) - skipped, start + 1),
    key: note.key,
    miss: (2 * (note.down + file.padding) - eighth * file.ticks_per_quarter).abs(),
  }
}

// Of two that are as near, it's the earlier.
fn nearest_eighth(file: MidiFile, tick: Tick) -> Int {
  (4 * (tick + file.padding) + file.ticks_per_quarter - 1) / (2 * file.ticks_per_quarter)
}

// Keeps the best of the notes that start on each step, in order.
fn one_to_a_step(notes: [Placed]) -> List<Placed> {
  var best: List<Placed?> = List.filled(max_steps, none)
  for note in notes {
    if best[note.start] is some(rival) and not note.is_better_than(rival) { continue }
    best[note.start] = note
  }

  best.filter_map(it => it)
}

// The nearer is better, and then the higher. If a note is doubled, so is the longer.
fn Placed.is_better_than(self, rival: Placed) -> Bool {
  (@miss, rival.key, rival.end) < (rival.miss, @key, @end)
}

fn fewest_octaves(low: Int, high: Int) -> Int? {
  least = (lowest - low).ceil_div(octave)
  most = (highest - high).floor_div(octave)
  if least > most { none } else { 0.clamp(least, most) }
}

pub fn Tune.laid_in(self, song: Song) -> Song {
  // No stall is touched, and nor is the clearance or any setting but the tempo.
  claim never panics
  claim result == Song {
    ..song,
    tempo: @tempo else song.tempo,
    progression: result.progression,
    lead: @lead,
    has_lead: true,
  }

  // The song keeps its chords, and grows just as far as the tune needs.
  claim result.progression.size >= song.progression.size
  claim every bar, chord in result.progression {
    chord == song.progression[bar % song.progression.size]
  }

  claim result.progression.size == song.progression.size
    or any note in @lead { note.end > (result.progression.size - 1) * steps_per_bar }

  end = @lead.map(note => note.end).max() else 0
  grown = song.with_length(max(song.bars(), end.ceil_div(steps_per_bar)))
  Song { ..grown, tempo: @tempo else song.tempo, lead: @lead, has_lead: true }
}
