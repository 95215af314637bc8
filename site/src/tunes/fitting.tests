import random
import ../music/examples { morning_market }
import ../music/notation { line }
import ../music/notes { Length }
import ../rules/arranging { Version }
import ../sound/midi
import ./reading { read_file }
import ./samples { band, cluttered_run, meters, one_track, plain_run, played }

fn tune_of(bytes: [u8], first_bar: BarNumber = 1) -> Tune {
  file = read_file(bytes)
  fit(file, file.parts[0], first_bar)
}

fn lead_of(text: Str, first_bar: BarNumber = 1) -> List<Note> {
  tune_of(one_track(played(text)), first_bar: first_bar).lead
}

test "sixteenths are thinned to eighths, however the file spells them" {
  tune = tune_of(each(plain_run(), cluttered_run()))
  expect tune == Tune { lead: line("C5 D5 E5 G5 B4 - - -"), tempo: none, octaves: 0, left_out: 2 }
  expect tune.laid_in(morning_market) == Song { ..morning_market, lead: tune.lead }
}

test "a chord gives its top note, which is cut where the next starts" {
  expect lead_of("C4:0-960 G4:0-960 E4:0-960 A3:720-1440") == line("G4 - - A3 - -")
}

test "the nearest note wins even if it's lower, and then the higher, and then the longer" {
  expect lead_of("C5:230-480 C4:245-480") == line(". C4")
  expect lead_of(each("C5:230-480 C4:250-480", "C4:230-480 C5:250-480")) == line(". C5")
  expect lead_of("C4:0-240 C4:0-720") == line("C4 - -")
}

test "halfway goes to the earlier eighth, a note keeps one, and nothing snaps to a key" {
  expect lead_of("C♯4:120-600 F♯4:841-841 E♭4:1200-1561") == line("C♯4 - . . F♯4 E♭4 -")
}

test "a triplet is bent onto the eighths" {
  expect lead_of("C4:0-160 D4:160-320 E4:320-480 F4:480-960") == line("C4 E4 F4 -")
}

test "a pickup ends the first bar" {
  bytes = one_track(meters("1/4@0 4/4@480") + played("G4:0-480 C5:480-2400"))
  expect tune_of(bytes).lead == line(". . . . . . G4 - | C5 - - - - - - -")
  expect tune_of(bytes, first_bar: 2).lead == line("C5 - - - - - - -")
}

test "a note is in or out by the eighth that it goes to, and the last is cut at 32 bars" {
  expect lead_of("C4:0-2400 D4:1800-1810 E4:1801-2160", first_bar: 2) == line("E4")
  expect lead_of("C4:61320-70000 D4:61321-70000") == [Note { start: 255, end: 256, pitch: 60 }]
}

test "what's kept moves by the fewest octaves that make it fit" {
  (text, octaves, lead) = each(
    ("C5:0-480 E6:480-960", -1, "C4 - E5 -"),
    ("C2:0-240 C6:240-480", 0, "C2 C6"),
    ("B1:0-240", 1, "B2"),
    ("C-1:0-240", 3, "C2"),
    ("G9:0-240", -4, "G5"),
    ("C0:0-240 C4:0-240 C9:99999-99999", 0, "C4"),
  )
  tune = tune_of(one_track(played(text)))
  expect (tune.octaves, tune.lead) == (octaves, line(lead))
}

test "a choice is refused if it leaves no notes, or no shift fits" {
  expect lead_of(each("C2:0-480 C♯6:480-960", "D2:0-480 C♯6:480-960")) fails :too_wide
  expect tune_of(band(), first_bar: each(41, Int.max_value())) fails :no_notes
  expect lead_of("C4:61440-62000") fails :no_notes
}

test "the song grows to hold the tune, up to 32 bars, and never shrinks" {
  (first_bar, before, after, taken) =
    each((1, 8, 32, 32), (30, 8, 11, 11), (30, 20, 20, 11), (40, 8, 8, 1))
  tune = tune_of(band(), first_bar: first_bar)
  song = tune.laid_in(morning_market.with_length(before))
  expect (song.bars(), song.tempo, song.lead.size, tune.left_out) == (after, 180, taken, 40 - taken)
}

data Stroke { rest: Int where 0 <= it < 4, length: Int where 1 <= it < 20, pitch: pitches.Pitch }

test "a lead that the page exported comes back note for note, at its tempo" (
  strokes: List<Stroke>,
  bars: Length,
  tempo: Tempo,
  version: Version,
) {
  var lead: List<Note> = [Note { start: 1, end: 2, pitch: 84 }]
  for stroke in strokes {
    start = Step.of(lead[lead.size - 1].end + stroke.rest) else break
    lead.push(Note { start, end: min(start + stroke.length, 256), pitch: stroke.pitch })
  }

  song = Song { ..morning_market.with_length(32), lead, tempo }.with_length(bars)
  tune = tune_of(midi.encode(arranging.score(song, version), tempo, song.step_count()))
  expect tune == Tune { lead: song.lead, tempo, octaves: 0, left_out: 0 }
}

test "a lead with a note on every eighth of 32 bars comes back, and so does one long note" {
  lead = line(each("C2 C2 C6 C6 ".repeat(64), "C4" + " -".repeat(255)))
  song = Song { ..morning_market.with_length(32), lead }
  expect tune_of(midi.encode(arranging.score(song, :making_way), 104, 256)).lead == lead
}

// A slow model of fitting. It takes the steps that README.md gives under “Opening a tune” one after
// another, with time in eighths. There's none if it's refused.
fn fit_slowly(file: MidiFile, first_bar: Int) -> List<Note>? {
  in_eighths = file.parts[0].notes.map(note => Timed {
    key: note.key,
    began: F64(2 * (note.down + file.padding)) / F64(file.ticks_per_quarter),
    ended: F64(2 * (note.up + file.padding)) / F64(file.ticks_per_quarter),
  })

  var kept = List<Timed>()
  for note in in_eighths.sorted_by(it => (it.start(), it.miss(), -it.key, -it.end())) {
    if kept.all(other => other.start() != note.start()) { kept.push(note) }
  }

  from = 8 * (first_bar - 1)
  inside = kept.filter(note => from <= note.start() < from + 256)
  shifts = List.filled_by(21, i => 12 * (i - 10)).sorted_by(it => it.abs())
  shift = try shifts.first_where(it => inside.all(note => 36 <= note.key + it <= 84))
  if inside.is_empty() { return none }

  inside.map(note => {
    next = kept.first_where(other => other.start() > note.start())?.start() else note.end()
    end = min(min(note.end(), next) - from, 256)
    Note { start: note.start() - from, end, pitch: note.key + shift }
  })
}

data Timed { key: Int, began: F64, ended: F64 }

fn rounded(eighths: F64) -> Int { (eighths - 0.5).ceil().to_int() else panic("it's too late") }

fn Timed.start(self) -> Int { rounded(@began) }

fn Timed.end(self) -> Int { max(rounded(@ended), @start() + 1) }

// It's in millionths, so that equal misses on either side compare as equal.
fn Timed.miss(self) -> Int { rounded(1_000_000.0 * (@began - F64(@start())).abs()) }

test "crowded playing is fitted just as the slow model has it, at any number of ticks to a beat" {
  var dice = random.new(u64(each(0..300)))
  ticks_per_quarter = [1, 3, 8, 25, 96][dice.below(5)]
  (low, spread) = (dice.below(68), 1 + dice.below(60))
  var notes = List<Keystroke>()
  for _ in 0..1 + dice.below(40) {
    // They bunch around the song's start and its limit.
    down = dice.below(12 * ticks_per_quarter) + 124 * ticks_per_quarter * dice.below(2)
    up = down + dice.below(4 * ticks_per_quarter)
    notes.push(Keystroke { key: low + dice.below(spread), down, up })
  }

  padding = dice.below(2) * dice.below(4 * ticks_per_quarter)
  part = FilePart { name: "", notes }
  file = MidiFile { ticks_per_quarter, padding, tempo: none, parts: [part] }
  for first_bar in [1, 2, 3, 33, 35] {
    lead: List<Note>? = some(fit(file, part, first_bar).lead) catch _ { none }
    expect lead == fit_slowly(file, first_bar)
  }
}

test "however a file is damaged, it's refused or gives a song with the same stalls" (
  damage: List<(u16, u8)>,
) {
  var bytes = each(cluttered_run(), band(), one_track(meters("1/4@0 4/4@480") + played("G4:0-480")))
  for (place, byte) in damage[..min(damage.size, 6)] {
    bytes[place % bytes.size] = byte
    file = read_file(bytes) catch _ { continue }
    for part in file.parts {
      tune = fit(file, part, 1) catch _ { continue }
      expect tune.laid_in(morning_market).stalls == morning_market.stalls
    }
  }
}
