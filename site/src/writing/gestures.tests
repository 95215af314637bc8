import ../music/chords { Progression }
import ../music/examples
import ../music/notation { line, pitch }
import ../music/notes { bar_count, steps_per_bar }
import ../music/stalls { Bars, Stall }
import ../rules/folding { Permits }

// Its first two bars are C major and G major.
const song = Song {
  ..examples.morning_market,
  lead: line("C5 - - - E5 -"),
  stalls: [Stall { name: "Tea", cloth: 0, instrument: :keys, bars: 1, notes: line("C5 -") }],
}

fn at(step: Int, name: Str) -> Cell { Cell { step, pitch: pitch(name) } }

fn drag(before: Song, part: Part, path: [Cell], is_at_edge: Bool = false) -> Song {
  drawn = match part {
    :lead => before.lead.map(written => Awning { written, fold: :keep })
    :stall(index) => arranging.awnings(before, before.stalls[index])
  }

  var gesture = Gesture(before, part, drawn, path[0], is_at_edge)
  for cell in path { gesture.drag_to(cell) }

  gesture.apply(before)
}

test "a drag in either direction draws a note, which snaps to the key" {
  expect drag(song, :lead, [at(7, "F♯4"), at(6, "C4")]).lead == line("C5 - - - E5 - G4 -")
  expect drag(Song { ..song, snap_to: none }, :lead, [at(6, "F♯4")]).lead
    == line("C5 - - - E5 - F♯4")
}

test "a new lead note trims those that it lands on" {
  expect drag(song, :lead, [at(2, "G4"), at(4, "G4")]).lead == line("C5 - G4 - - E5")
}

test "a click erases a note, but a drag that comes back changes nothing" {
  expect drag(song, :lead, [at(4, "E5")]).lead == line("C5 - - -")
  expect drag(song, :lead, [at(4, "E5"), at(0, "C5"), at(4, "E5")]) == song
}

test "a note is moved by its body, and stretched by its end" {
  expect drag(song, :lead, [at(5, "E5"), at(6, "G5")]).lead == line("C5 - - - . G5 -")
  expect drag(song, :lead, [at(5, "E5"), at(6, "G5")], is_at_edge: true).lead
    == line("C5 - - - E5 - -")
  expect drag(song, :lead, [at(5, "E5"), at(0, "E5")], is_at_edge: true).lead == line("C5 - - - E5")
}

test "a note that's drawn in any repeat goes into the loop, and stops at its end" {
  expect drag(song, :stall(0), [at(14, "C4"), at(30, "C4")]).stalls[0].notes
    == line("C5 - . . . . B3 -")
}

test "a note that's drawn back past the start of its repeat keeps its own bar's chord" {
  expect drag(song, :stall(0), [at(9, "D4"), at(3, "D4")]).stalls[0].notes == line("D4+C5 -")
}

test "a note that's drawn in an empty cell doesn't cut one that hangs at another pitch" {
  // It starts under C major, so this B4 hangs at C5 for both of its bars.
  long_note = line("B4" + " -".repeat(15))
  before = Song {
    ..song,
    lead: [],
    stalls: [Stall { ..song.stalls[0], bars: 8, notes: long_note }],
  }

  expect drag(before, :stall(0), [at(9, "B4")]).stalls[0].notes
    == long_note + line(". ".repeat(9) + "B4")
}

test "a long note that's stopped by the end of its loop takes the chord where it lands" {
  stall = Stall { ..song.stalls[0], bars: 2, notes: line("C5" + " -".repeat(11)) }
  moved = drag(Song { ..song, lead: [], stalls: [stall] }, :stall(0), [at(0, "C5"), at(8, "F5")])
  expect moved.stalls[0].notes == line(". . . . E5" + " -".repeat(11))
}

test "a note that's drawn or moved takes the nearest note of the chord that it ends up under" (
  progression: Progression,
  bars: Bars,
  from: Cell,
  to: Cell,
  dropped_at: Cell,
) {
  stall = Stall { ..song.stalls[0], bars, notes: [] }
  drawn = drag(Song { ..song, progression, lead: [], stalls: [stall] }, :stall(0), [from, to])
  note = drawn.stalls[0].lay_out(progression)[from.step / stall.loop_steps()]
  expect note.pitch == chords.at(progression, note.start).nearest(from.pitch)

  // A sideways move keeps the pitch as it was written.
  if dropped_at.pitch == note.pitch { return }
  moved = drag(drawn, :stall(0), [Cell { step: note.start, pitch: note.pitch }, dropped_at])
  landed = moved.stalls[0].lay_out(progression)[dropped_at.step / stall.loop_steps()]
  expect landed.pitch == chords.at(progression, landed.start).nearest(dropped_at.pitch)
  expect landed.length() == note.length()
}

test "an awning can be picked up where it's written, where it has folded to, or in a repeat" {
  expect drag(song, :stall(0), [each(at(0, "C5"), at(0, "C4"), at(9, "B4"))]).stalls[0].notes == []
}

test "however an awning is folded, either of its ends sets where the written note ends" (
  note: Note,
  bars: Bars,
  follows_chords: Bool,
  permits: Permits,
  pressed_repeat: u8,
  crowded_eighth: u8,
  to: Cell,
) {
  loop_steps = bars * steps_per_bar
  start = note.start % loop_steps
  written = Note { ..note, start, end: min(start + note.length(), loop_steps) }
  stall = Stall { ..song.stalls[0], bars, notes: [written], follows_chords, permits }
  repeat = pressed_repeat % (bar_count / bars)
  outline = stall.lay_out(song.progression)[repeat]
  crowded = outline.start + crowded_eighth % outline.length()
  before = Song {
    ..song,
    lead: [Note { ..outline, start: crowded, end: crowded + 1 }],
    stalls: [stall],
  }

  cloth = arranging.awnings(before, stall)[repeat].heard() else outline

  // It keeps at least an eighth, and stays in its repeat.
  end = (to.step + 1 - repeat * loop_steps).clamp(start + 1, loop_steps)
  for shape in [outline, cloth] {
    from = Cell { step: shape.end - 1, pitch: shape.pitch }
    after = drag(before, :stall(0), [from, to], is_at_edge: true)
    expect after.stalls[0].notes == if to == from { [] } else { [Note { ..written, end }] }
  }
}

test "any gestures leave a song that can be played, and touch only their own part" (
  strokes: List<(Bool, Cell, Cell, Bool)>,
) {
  var current = copy song
  for (is_lead, from, to, is_at_edge) in strokes {
    part: Part = if is_lead { :lead } else { :stall(0) }

    // The first press usually draws a note, and the second then takes hold of it.
    next = drag(drag(current, part, [from]), part, [from, to], is_at_edge: is_at_edge)
    expect if is_lead { next.stalls == current.stalls } else { next.lead == current.lead }
    current = next
  }

  expect arranging.score(current, :making_way).lead.notes == current.lead
}
