import ../music/chords { Progression }
import ../music/examples
import ../music/notation { line }
import ../music/stalls { Stall }

// These fit in a loop of two bars, and are so close that they often meet.
data Scribble { start: Int where 0 <= it < 16, end: Int where 0 < it <= 16, is_high: Bool }
  where start < end

fn Scribble.note(self) -> Note {
  Note { start: @start, end: @end, pitch: if @is_high { 62 } else { 61 } }
}

fn song_with(notes: List<Note>) -> Song {
  stall = Stall { name: "Tea", cloth: 0, instrument: :keys, bars: 2, notes }
  Song { ..examples.morning_market, stalls: [stall] }
}

test "a stall's note is changed only by one that lands on it" (
  progression: Progression,
  follows_chords: Bool,
  first: Scribble,
  second: Scribble,
) {
  var song = Song { ..song_with([first.note()]), progression }
  song.stalls[0].follows_chords = follows_chords
  before = song.stalls[0].lay_out(progression)
  added = Stall { ..song.stalls[0], notes: [second.note()] }.lay_out(progression)
  Part.stall(0).write(edit song, second.note())
  after = song.stalls[0].lay_out(progression)

  expect added.all(note => after.has(note))
  for note in before {
    expect after.has(note) or added.any(other => other.pitch == note.pitch and other.overlaps(note))
  }
}

test "a stall's note is trimmed by one that lands on it in every repeat" {
  var song = song_with(line("C4 - - -"))
  Part.stall(0).write(edit song, line(". . C4")[0])
  expect song.stalls[0].notes == line("C4 - C4")
}
