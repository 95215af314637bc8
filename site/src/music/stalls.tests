import ./notation { line, progression }
import ./pitches

const changes = progression("Cmaj Gmaj Amin Fmaj Cmaj Cmaj Dmin Gmaj")

test "a loop that follows the chords takes the nearest note of each" {
  stall = Stall { name: "Tea", cloth: 0, instrument: :keys, bars: 1, notes: line(". C4 -") }
  laid_out = stall.lay_out(changes)
  expect laid_out.map(note => pitches.name(note.pitch)).join(" ") == "C4 B3 C4 C4 C4 C4 D4 B3"
  expect laid_out.map(note => note.start) == [1, 9, 17, 25, 33, 41, 49, 57]
  expect laid_out.all(note => note.length() == 2)
}

test "any other loop repeats exactly" {
  four_bars = "F♯4 - . . . . . . | . . . . . . . . | . . . . . . . . | . . . . . . . A♭3"
  stall = Stall {
    name: "Tea",
    cloth: 0,
    instrument: :keys,
    bars: 4,
    notes: line(four_bars),
    follows_chords: false,
  }

  expect stall.lay_out(changes) == line("{four_bars} | {four_bars}")
}

test "a loop sounds the same when it's lengthened, and is cut when it's shortened" {
  notes = line("C4 . . . . . E4 - | - G4")
  stall = Stall { name: "Tea", cloth: 0, instrument: :keys, bars: 2, notes }
  expect stall.with_bars(each(2, 4, 8)).lay_out(changes) == stall.lay_out(changes)
  expect stall.with_bars(1).notes == line("C4 . . . . . E4 -")
}

test "the last repeat is cut at the song's end, and loses the notes that would start after it" {
  notes = line(". . . . . . . . | G4") + line("C4 . . . . . E4 - | - -")
  stall = Stall { name: "Tea", cloth: 0, instrument: :keys, bars: 2, notes, follows_chords: false }
  laid_out = stall.lay_out(progression("Cmaj ".repeat(9)))
  expect laid_out.size == 14 and laid_out[12..] == line(". ".repeat(64) + "C4 . . . . . E4 -")
}
