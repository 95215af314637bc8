// A stall is an accompaniment loop, which repeats for the length of the song.
import json { Json }
import ../rules/folding { Permits }
import ./chords { Progression }
import ./instruments { Instrument }
import ./notes { Note, steps_per_bar }
import ./pitches { Pitch }

pub const max_stalls = 6

pub type Bars = Int where it is 1 | 2 | 4 | 8

// The color of a stall's awnings.
pub type Cloth = Int where 0 <= it < max_stalls

pub data Stall {
  name: Text,
  cloth: Cloth,
  instrument: Instrument,
  bars: Bars,
  notes: List<Note>,
  follows_chords: Bool = true,
  lets_ring: Bool = false,
  is_muted: Bool = false,
  permits: Permits = Permits {},
} where notes.all(note => note.end <= bars * steps_per_bar)

pub Stall is Json

pub fn Stall.title(self) -> Text {
  if @name.is_blank() { "Stall {@cloth + 1}" } else { @name }
}

pub fn Stall.loop_steps(self) -> Int { @bars * steps_per_bar }

// Returns the stall's original notes for the whole song, one repeat after another.
pub fn Stall.lay_out(self, progression: Progression) -> List<Note> {
  spec whole_repeats = progression.size / @bars
  spec steps_left = progression.size % @bars * steps_per_bar
  spec in_time = @notes.filter(note => note.start < steps_left)

  // Each whole repeat has every note of the loop in its place. One that the song's end cuts has
  // those that start in time, and there are no other notes.
  claim result.size == whole_repeats * @notes.size + in_time.size
  claim every repeat in 0..whole_repeats {
    every i, written in @notes {
      is_repeat(result[repeat * @notes.size + i], written, repeat, self, progression)
    }
  }

  claim every i, written in in_time {
    is_repeat(result[whole_repeats * @notes.size + i], written, whole_repeats, self, progression)
  }

  // Nothing hangs over the song's end.
  claim every note in result { note.end <= progression.size * steps_per_bar }

  var laid_out = List<Note>()
  for repeat in 0..progression.size / @bars {
    for note in @notes { laid_out.push(@repeated(note, repeat, progression)) }
  }

  for note in @notes_of_cut_repeat(progression) {
    laid_out.push(@repeated(note, progression.size / @bars, progression))
  }

  laid_out
}

// There are none if the song is a whole number of loops.
fn Stall.notes_of_cut_repeat(self, progression: Progression) -> List<Note> {
  steps_left = progression.size % @bars * steps_per_bar
  @notes.filter(note => note.start < steps_left)
}

fn Stall.repeated(self, note: Note, repeat: Int, progression: Progression) -> Note {
  offset = repeat * @loop_steps()
  start = note.start + offset
  chord = chords.at(progression, start)
  Note {
    start,
    end: min(note.end + offset, progression.size * steps_per_bar),
    pitch: if @follows_chords { chord.nearest(note.pitch) } else { note.pitch },
  }
}

// A repeat of a note is whole loops later, and stops at the song's end. It has the same pitch,
// unless its stall follows the chords, and then it's fitted to the chord of the bar that it starts
// in.
spec fn is_repeat(
  note: Note,
  written: Note,
  repeat: Int,
  stall: Stall,
  progression: Progression,
) -> Bool {
  offset = repeat * stall.bars * steps_per_bar
  end = min(written.end + offset, progression.size * steps_per_bar)
  is_in_place = note.start == written.start + offset and note.end == end
  if not stall.follows_chords { return is_in_place and note.pitch == written.pitch }

  chord = progression[note.start / steps_per_bar]
  is_in_place and chords.is_nearest(chord, written.pitch, note.pitch)
}

// Given a place among the notes that are laid out, returns that note's place in the loop.
pub fn Stall.place_in_loop(self, place: Size, progression: Progression) -> Size {
  whole_count = progression.size / @bars * @notes.size
  if place < whole_count { return place % @notes.size }
  @notes.find(@notes_of_cut_repeat(progression)[place - whole_count])
    else panic("it's one of the loop's")
}

// Whether two notes of the loop have the same pitch in every repeat that has both.
pub fn Stall.are_in_unison(self, a: Note, b: Note, progression: Progression) -> Bool {
  (of_a, of_b) = (@pitches_of(a, progression), @pitches_of(b, progression))
  shared = min(of_a.size, of_b.size)
  of_a[..shared] == of_b[..shared]
}

fn Stall.pitches_of(self, note: Note, progression: Progression) -> List<Pitch> {
  Stall { ..self, notes: [note] }.lay_out(progression).map(repeat => repeat.pitch)
}

// A longer loop is filled with copies of the old one, so it sounds the same. A shorter one is cut.
pub fn Stall.with_bars(self, bars: Bars) -> Stall {
  steps = bars * steps_per_bar
  var notes = List<Note>()
  for repeat in 0..bars.ceil_div(@bars) {
    offset = repeat * @loop_steps()
    for note in @notes.filter(it => it.start < steps) {
      notes.push(Note { ..note, start: note.start + offset, end: min(note.end + offset, steps) })
    }
  }

  Stall { ..self, bars, notes }
}

// Whether going to this length, and back again, would lose any note or part of one.
pub fn Stall.loses_notes_at(self, bars: Bars) -> Bool {
  restored = @with_bars(bars).with_bars(@bars)
  @notes.any(note => not restored.notes.has(note))
}
