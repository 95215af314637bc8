// A stall is an accompaniment loop, which repeats for the length of the song.
import json { Json }
import ../rules/folding { Permits }
import ./chords { Progression }
import ./instruments { Instrument }
import ./notes { Note, bar_count, steps_per_bar }
import ./pitches { Pitch }

pub const max_stalls = 6

pub type Bars = Int where it is 1 | 2 | 4 | 8

// The color of a stall's awnings.
pub type Cloth = Int where 0 <= it < max_stalls

pub data Stall {
  name: Text,
  cloth: Cloth,
  instrument: Instrument,
  bars: Bars,
  notes: List<Note>,
  follows_chords: Bool = true,
  is_muted: Bool = false,
  permits: Permits = Permits {},
} where notes.all(note => note.end <= bars * steps_per_bar)

pub Stall is Json

pub fn Stall.title(self) -> Text {
  if @name.is_blank() { "Stall {@cloth + 1}" } else { @name }
}

pub fn Stall.loop_steps(self) -> Int { @bars * steps_per_bar }

// Returns the stall's original notes for the whole song, one repeat after another.
pub fn Stall.lay_out(self, progression: Progression) -> List<Note> {
  // Each repeat has every note of the loop in its place, and there are no other notes.
  claim result.size == (bar_count / @bars) * @notes.size
  claim every repeat in 0..bar_count / @bars {
    every i, written in @notes {
      is_repeat(result[repeat * @notes.size + i], written, repeat, self, progression)
    }
  }

  var laid_out = List<Note>()
  for repeat in 0..bar_count / @bars {
    offset = repeat * @loop_steps()
    for note in @notes {
      start = note.start + offset
      chord = chords.at(progression, start)
      pitch = if @follows_chords { chord.nearest(note.pitch) } else { note.pitch }
      laid_out.push(Note { start, end: note.end + offset, pitch })
    }
  }

  laid_out
}

// A repeat of a note is whole loops later. It has the same pitch, unless its stall follows the
// chords, and then it's fitted to the chord of the bar that it starts in.
spec fn is_repeat(
  note: Note,
  written: Note,
  repeat: Int,
  stall: Stall,
  progression: Progression,
) -> Bool {
  offset = repeat * stall.bars * steps_per_bar
  is_in_place = note.start == written.start + offset and note.end == written.end + offset
  if not stall.follows_chords { return is_in_place and note.pitch == written.pitch }

  chord = progression[note.start / steps_per_bar]
  is_in_place and chords.is_nearest(chord, written.pitch, note.pitch)
}

// Returns the pitch that a note of the loop has in each repeat.
pub fn Stall.pitches_of(self, note: Note, progression: Progression) -> List<Pitch> {
  Stall { ..self, notes: [note] }.lay_out(progression).map(repeat => repeat.pitch)
}

// A longer loop is filled with copies of the old one, so it sounds the same. A shorter one is cut.
pub fn Stall.with_bars(self, bars: Bars) -> Stall {
  steps = bars * steps_per_bar
  var notes = List<Note>()
  for repeat in 0..bars.ceil_div(@bars) {
    offset = repeat * @loop_steps()
    for note in @notes.filter(it => it.start < steps) {
      notes.push(Note { ..note, start: note.start + offset, end: min(note.end + offset, steps) })
    }
  }

  Stall { ..self, bars, notes }
}

// Whether going to this length, and back again, would lose any note or part of one.
pub fn Stall.loses_notes_at(self, bars: Bars) -> Bool {
  restored = @with_bars(bars).with_bars(@bars)
  @notes.any(note => not restored.notes.has(note))
}
