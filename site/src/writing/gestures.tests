import ../helpers/sample_songs { g4, one_note_song }
import ../music/chords { Progression }
import ../music/examples
import ../music/notation { line, pitch }
import ../music/stalls { Bars, Stall }
import ../rules/arranging
import ../rules/folding { Permits }

// Its first two bars are C major and G major.
const song = Song {
  ..examples.morning_market,
  lead: line("C5 - - - E5 -"),
  stalls: [Stall { name: "Tea", cloth: 0, instrument: :keys, bars: 1, notes: line("C5 -") }],
}

fn at(step: Int, name: Str) -> Cell { Cell { step, pitch: pitch(name) } }

// Wraps a generated cell round, so that it's in a song with these chords.
fn Cell.within(self, progression: Progression) -> Cell {
  Cell { ..self, step: @step % (progression.size * steps_per_bar) }
}

// Every fold shows, as it does while the music is stopped.
fn drawn_in(shown: Song, part: Part) -> List<DrawnAwning> {
  :stall(index) = part else return drawing.of_lead(shown.lead)
  awnings = arranging.awnings(shown, shown.stalls[index])
  awnings.map(awning => DrawnAwning { awning, is_folded: true })
}

fn drag(before: Song, part: Part, path: [Cell], is_at_edge: Bool = false) -> Song {
  var gesture = Gesture(before, part, drawn_in(before, part), path[0], is_at_edge)
  for cell in path { gesture.drag_to(cell) }

  gesture.apply()
}

test "a drag in either direction draws a note, which snaps to the key" {
  expect drag(song, :lead, [at(7, "F♯4"), at(6, "C4")]).lead == line("C5 - - - E5 - G4 -")
  expect drag(Song { ..song, snap_to: none }, :lead, [at(6, "F♯4")]).lead
    == line("C5 - - - E5 - F♯4")
}

test "a new lead note trims those that it lands on" {
  expect drag(song, :lead, [at(2, "G4"), at(4, "G4")]).lead == line("C5 - G4 - - E5")
}

test "a click erases a note, but a drag that comes back changes nothing" {
  expect drag(song, :lead, [at(4, "E5")]).lead == line("C5 - - -")
  expect drag(song, :lead, [at(4, "E5"), at(0, "C5"), at(4, "E5")]) == song
}

test "a note is moved by its body, and stretched by its end" {
  expect drag(song, :lead, [at(5, "E5"), at(6, "G5")]).lead == line("C5 - - - . G5 -")
  expect drag(song, :lead, [at(5, "E5"), at(6, "G5")], is_at_edge: true).lead
    == line("C5 - - - E5 - -")
  expect drag(song, :lead, [at(5, "E5"), at(0, "E5")], is_at_edge: true).lead == line("C5 - - - E5")
}

test "a note that's drawn in any repeat goes into the loop, and stops at its end" {
  expect drag(song, :stall(0), [at(14, "C4"), at(30, "C4")]).stalls[0].notes
    == line("C5 - . . . . B3 -")
}

test "a note that's drawn back past the start of its repeat keeps its own bar's chord" {
  expect drag(song, :stall(0), [at(9, "D4"), at(3, "D4")]).stalls[0].notes == line("D4+C5 -")
}

test "a note that's drawn in an empty cell doesn't cut one that hangs at another pitch" {
  // It starts under C major, so this B4 hangs at C5 for both of its bars.
  long_note = line("B4" + " -".repeat(15))
  before = Song {
    ..song,
    lead: [],
    stalls: [Stall { ..song.stalls[0], bars: 8, notes: long_note }],
  }

  expect drag(before, :stall(0), [at(9, "B4")]).stalls[0].notes
    == long_note + line(". ".repeat(9) + "B4")
}

test "a long note that's stopped by the end of its loop takes the chord where it lands" {
  stall = Stall { ..song.stalls[0], bars: 2, notes: line("C5" + " -".repeat(11)) }
  moved = drag(Song { ..song, lead: [], stalls: [stall] }, :stall(0), [at(0, "C5"), at(8, "F5")])
  expect moved.stalls[0].notes == line(". . . . E5" + " -".repeat(11))
}

test "a note that's drawn or moved takes the nearest note of the chord that it ends up under" (
  progression: Progression,
  bars: Bars,
  cells: (Cell, Cell, Cell),
) {
  (from, to) = (cells.0.within(progression), cells.1.within(progression))
  dropped_at = cells.2.within(progression)
  stall = Stall { ..song.stalls[0], bars, notes: [] }
  drawn = drag(Song { ..song, progression, lead: [], stalls: [stall] }, :stall(0), [from, to])
  note = drawn.stalls[0].lay_out(progression)[from.step / stall.loop_steps()]
  expect note.pitch == chords.at(progression, note.start).nearest(from.pitch)

  // A sideways move keeps the pitch as it was written.
  if dropped_at.pitch == note.pitch { return }
  moved = drag(drawn, :stall(0), [Cell { step: note.start, pitch: note.pitch }, dropped_at])
  landed = moved.stalls[0].lay_out(progression)[dropped_at.step / stall.loop_steps()]
  expect landed.pitch == chords.at(progression, landed.start).nearest(dropped_at.pitch)
  expect moved.stalls[0].notes[0].length() == drawn.stalls[0].notes[0].length()
}

test "an awning can be picked up where it's written, where it has folded to, or in a repeat" {
  expect drag(song, :stall(0), [each(at(0, "C5"), at(0, "C4"), at(9, "B4"))]).stalls[0].notes == []
}

test "however an awning is folded, either of its ends sets where the written note ends" (
  note: Note,
  bars: Bars,
  follows_chords: Bool,
  permits: Permits,
  pressed_repeat: u8,
  crowded_eighth: u8,
  progression: Progression,
  cell: Cell,
) {
  to = cell.within(progression)
  loop_steps = bars * steps_per_bar
  start = note.start % loop_steps
  written = Note { ..note, start, end: min(start + note.length(), loop_steps) }
  stall = Stall { ..song.stalls[0], bars, notes: [written], follows_chords, permits }
  repeats = stall.lay_out(progression)
  repeat = pressed_repeat % repeats.size
  outline = repeats[repeat]
  crowded = outline.start + crowded_eighth % outline.length()
  before = Song {
    ..song,
    progression,
    lead: [Note { ..outline, start: crowded, end: crowded + 1 }],
    stalls: [stall],
  }

  cloth = arranging.awnings(before, stall)[repeat].heard() else outline

  // It keeps at least an eighth, and stays in its repeat.
  end = (to.step + 1 - repeat * loop_steps).clamp(start + 1, loop_steps)
  for shape in [outline, cloth] {
    from = Cell { step: shape.end - 1, pitch: shape.pitch }
    after = drag(before, :stall(0), [from, to], is_at_edge: true)
    stretched = if to.step == from.step { written } else { Note { ..written, end } }
    expect after.stalls[0].notes == if to == from { [] } else { [stretched] }
  }
}

test "any gestures leave a song that can be played, and touch only their own part" (
  progression: Progression,
  bars: Bars,
  strokes: List<(Bool, Cell, Cell, Bool)>,
) {
  var current = Song { ..song, progression, stalls: [song.stalls[0].with_bars(bars)] }
  for (is_lead, first, last, is_at_edge) in strokes {
    (from, to) = (first.within(progression), last.within(progression))
    part: Part = if is_lead { :lead } else { :stall(0) }

    // The first press usually draws a note, and the second then takes hold of it.
    next = drag(drag(current, part, [from]), part, [from, to], is_at_edge: is_at_edge)
    expect if is_lead { next.stalls == current.stalls } else { next.lead == current.lead }
    current = next
  }

  expect arranging.score(current, :making_way).lead.notes == current.lead
}

// Its loop's second repeat is cut after four bars, where it leaves half of this note.
const twelve_bars = one_note_song(g4(29, 36), [], bars: 12)

test "the lead can be written up to the end of a longer song, and no further" {
  drawn = drag(twelve_bars, :lead, [at(90, "G4"), at(93, "G4")])
  expect drawn.lead == [g4(91, 94)]
  expect drag(drawn, :lead, [at(90, "G4"), at(95, "G4")]).lead == [g4(93, 96)]
}

test "a note that the song's end has cut is moved whole" {
  expect drag(twelve_bars, :stall(0), [at(92, "G4"), at(64, "G4")]).stalls[0].notes == [g4(1, 8)]
  expect drag(twelve_bars, :stall(0), [at(92, "G4"), at(62, "G4")]).stalls[0].notes == [g4(57, 64)]
}

test "a click in the cut repeat erases that very note, whatever order the loop's notes are in" {
  var before = copy twelve_bars
  before.stalls[0].notes = [g4(50, 50), g4(9, 9), g4(40, 40), g4(2, 2)]
  expect drag(before, :stall(0), [at(65, "G4")]).stalls[0].notes == before.stalls[0].notes[..3]
}

test "a new note trims one at its pitch, though only one of them reaches the cut repeat" {
  expect drag(twelve_bars, :stall(0), [at(39, "G4"), at(33, "G4")]).stalls[0].notes
    == [g4(29, 33), g4(34, 40)]
}

test "a shortened awning that's nudged by its cloth's end is shortened in no other bar" {
  before = one_note_song(g4(9, 16), [g4(15, 16)], bars: 16)
  expect drag(before, :stall(0), [at(13, "G4"), at(13, "A♭4")], is_at_edge: true) == before
}

// These fit in a loop of one bar, and are so close that they often overlap, in any order.
data Scribble {
  start: Int where 0 <= it < 8,
  end: Int where 0 < it <= 8,
  pitch: Int where 60 <= it <= 65,
} where start < end

type Scribbles = List<Scribble> where 1 <= it.size <= 4
type Nudge = Int where -2 <= it <= 2

fn Scribble.note(self) -> Note { Note { start: @start, end: @end, pitch: @pitch } }

test "a note that's put back where it was changes nothing, however it's held or folded" (
  progression: Progression,
  bars: Bars,
  scribbles: Scribbles,
  crowding: Scribble,
  pressed: u8,
  is_at_edge: Bool,
  rows: Nudge,
) {
  stall = Stall { ..song.stalls[0], bars, notes: scribbles.map(it => it.note()) }
  before = Song { ..song, progression, lead: [crowding.note()], stalls: [stall] }
  drawn = drawn_in(before, :stall(0))
  aimed_at = drawn[pressed % drawn.size].awning
  cloth = aimed_at.heard() else aimed_at.written
  from = Cell { step: cloth.end - 1, pitch: cloth.pitch }
  taken = drawn[find_awning(drawn, from) else panic("it's on an awning")].awning.written
  snaps_back = chords.at(progression, taken.start).nearest(taken.pitch + rows) == taken.pitch
  to = if snaps_back { Cell { ..from, pitch: from.pitch + rows } } else { from }
  expect drag(before, :stall(0), [from, at(0, "C2"), to], is_at_edge: is_at_edge) == before
}

test "a note that lands in its own bar on the pitch that it had there keeps its pitch in every bar" (
  progression: Progression,
  bars: Bars,
  scribble: Scribble,
  pressed: u8,
  eighth: u8,
  rows: Nudge,
) {
  stall = Stall { ..song.stalls[0], bars, notes: [scribble.note()] }
  before = stall.lay_out(progression)
  repeat = pressed % before.size
  from = Cell { step: before[repeat].start, pitch: before[repeat].pitch }
  to = Cell { step: from.step - scribble.start + eighth % steps_per_bar, pitch: from.pitch + rows }
  moved = drag(Song { ..song, progression, lead: [], stalls: [stall] }, :stall(0), [
    from,
    at(0, "C2"),
    to,
  ])
  after = moved.stalls[0].lay_out(progression)
  expect after[repeat].pitch == chords.at(progression, to.step).nearest(to.pitch)
  if after[repeat].pitch == from.pitch {
    expect after.map(note => note.pitch) == before.map(note => note.pitch)
  }
}
