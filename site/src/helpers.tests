// A small song whose folds were worked out by hand, and ways to read the market's drawing back.
import json
import test_tabs { BrowserTab, css, open_blank_tab, wait }
import ./music/examples { Example }
import ./music/notation { line, progression }
import ./music/notes { Note }
import ./music/pitches
import ./music/shelves { Shelf }
import ./music/songs { Song }
import ./music/stalls { Bars, Stall }
import ./rules/folding { Permits }
import ./sound/speaker { Speaker }
import ./sound/tones { Tone }

// Tea's first note is shortened, its second goes down an octave and its third is kept. Silk's
// notes move to the chord note E5. Fish's first three are dropped, and its last three are kept.
pub const small_song = Song {
  tempo: 120,
  progression: progression("Cmaj Fmaj Cmaj Cmaj Cmaj Cmaj Cmaj Cmaj"),
  lead: line(". . D5 - C5 - -"),
  lead_instrument: :flute,
  clearance: 2,
  stalls: [
    Stall { name: "Tea", cloth: 0, instrument: :keys, bars: 8, notes: line("C5 - - - C5 . . C5") },
    Stall {
      name: "Silk",
      cloth: 1,
      instrument: :strings,
      bars: 8,
      notes: line(". . . . . C5 C5"),
      permits: Permits { octave: false },
    },
    Stall {
      name: "Fish",
      cloth: 2,
      instrument: :guitar,
      bars: 8,
      notes: line(". . . . B4 B4 B4+A4 . | F3 F3"),
      follows_chords: false,
      permits: Permits { octave: false, chord_note: false },
    },
  ],
}

const rush_hour = Example.rush.song()

// It has all six stalls, no two bars alike, and notes at both ends of the range and of the song.
pub const full_song = Song {
  ..rush_hour,
  tempo: 150,
  stalls: rush_hour.stalls + [
    Stall {
      name: "Bells",
      cloth: 5,
      instrument: :reed,
      bars: 2,
      notes: line("C6 - - . A4 - - - | - - C2 . . . C6 -"),
      follows_chords: false,
    },
  ],
}

// Its eighths are counted from 1, as a musician would, and it includes both.
pub fn g4(first: Int, last: Int) -> Note { Note { start: first - 1, end: last, pitch: 67 } }

// Its one stall has one note in eight bars, and doesn't follow the chords, which are C major.
pub fn one_note_song(
  note: Note,
  lead: List<Note>,
  permits: Permits = Permits { late: true },
  bars: Int = 8,
) -> Song {
  Song {
    ..small_song,
    progression: progression("Cmaj ".repeat(bars)),
    lead,
    clearance: 3,
    stalls: [Stall { ..small_song.stalls[0], notes: [note], follows_chords: false, permits }],
  }
}

// It has no lead, and its one stall lets ring and doesn't follow the chords, which are C major.
pub fn ringing_song(notes: List<Note>, loop_bars: Bars = 1) -> Song {
  tea = small_song.stalls[0]
  Song {
    ..one_note_song(g4(1, 1), []),
    stalls: [Stall { ..tea, bars: loop_bars, notes, follows_chords: false, lets_ring: true }],
  }
}

pub const broken_chord = ringing_song(line("C3 . E3 . G3 - C3"))

// Names each note with its first and last eighths, counted from 1, as in "C3:1-6".
pub fn spans(notes: [Note]) -> Text {
  notes.map(note => "{pitches.name(note.pitch)}:{note.start + 1}-{note.end}").join(" ")
}

pub fn saved_song(tab: BrowserTab) -> Song {
  json.decode_saved<Song>(tab.stored(:unsent, "song") else panic("nothing has been saved"))
}

// A blank tab can't be given :unsent storage, so the song is left where earlier builds saved it.
pub fn open_song(song: Song) -> BrowserTab {
  tab = open_blank_tab()
  tab.store(:local, "song", json.encode(song))
  tab.visit("/")
  tab
}

pub fn choose(tab: BrowserTab, target: Str) {
  tab.click("Start from…")
  tab.click(target)
}

pub fn offer(tab: BrowserTab, bytes: [u8]) {
  tab.add_file("tune.mid", "audio/midi", bytes)
  tab.type(css("input[type=file]"), "tune.mid")
}

pub fn open_tune(tab: BrowserTab, bytes: [u8], first_bar: Str = "1") {
  offer(tab, bytes)
  tab.type("Start from bar", first_bar)
  tab.click("Open")
}

pub fn earlier_songs(tab: BrowserTab) -> List<Song> {
  saved = tab.stored(:unsent, "earlier_songs") else return []
  json.decode_saved<Shelf>(saved).entries.map(entry => entry.song)
}

pub fn set_length(tab: BrowserTab, bars: Int) {
  tab.click("Length")
  tab.click(css("[role=option]", text: "{bars} bars"))
}

// Gives the notes that crowd the lead, and then those that are untouched, shortened, moved an
// octave, on another chord note and dropped.
pub fn figures(tab: BrowserTab) -> Text { tab.texts(css(".tally dd")).join(" ") }

pub fn late_stalls(tab: BrowserTab) -> List<Text> { stalls_with(tab, "Come in late") }

// Names the stalls whose booths have this ticked.
pub fn stalls_with(tab: BrowserTab, label: Str) -> List<Text> {
  tab.texts(css(".pen"))[2..].filter(title => {
    tab.texts(css("[aria-label='{title}'] label:has(:checked)")).has(label)
  })
}

// Reads each awning of a stall as its pitch and step, as in "C5@0", with "×0.5" after it if it's
// squeezed to half its length, or "↑" if it's rolled up.
pub fn drawn_awnings(tab: BrowserTab, cloth: Int) -> List<Text> {
  awning = "#market .cloth-{cloth} .awning"
  List.filled_by(tab.count(css(awning)), i => {
    style = tab.attribute(css("{awning}:nth-child({i + 1}) .cloth"), "style") else ""
    [x, y, across, down] = numbers_in(style) else panic("the awning has no transform")
    fold = if down < 1.0 { "↑" } else if across < 1.0 { "×{across}" } else { "" }
    place(x, y) + fold
  })
}

// Reads each tail that shows as its pitch, step and length, as in "C3@1+5".
pub fn drawn_tails(tab: BrowserTab) -> List<Text> {
  List
    .filled_by(tab.count(css(".awning")), i => css(".awning:nth-child({i + 1}) .tail"))
    .filter(tail => tab.count(tail) > 0)
    .filter_map(tail => {
      [x, y, steps, _] =
        numbers_in(tab.attribute(tail, "style") else "") else panic("the tail has no transform")
      expect number(tab, tail, "width") == 20.0
      if steps == 0.0 { none } else { some("{place(x, y)}+{whole(steps)}") }
    })
}

// Reads each note of the lead as its pitch, step and length, as in "D5@2+2".
pub fn drawn_lead(tab: BrowserTab) -> List<Text> {
  List.filled_by(tab.count(css(".lead-note")), i => {
    note = css(".lead-note:nth-child({i + 1})")
    steps = whole(number(tab, note, "width") / 20.0)
    "{place(number(tab, note, "x"), number(tab, note, "y"))}+{steps}"
  })
}

pub fn number(tab: BrowserTab, target: Str, attribute: Str) -> F64 {
  tab.attribute(target, attribute)?.to_float() else panic("the attribute isn't a number")
}

pub fn numbers_in(text: Str) -> List<F64> {
  spaced = text.replace("(", " ").replace(")", " ").replace("px", " ").replace(",", " ")
  spaced.words().list().filter_map(word => word.to_float())
}

fn place(x: F64, y: F64) -> Text { "{pitches.name(85 - whole(y / 10.0))}@{whole(x / 20.0)}" }

fn whole(x: F64) -> Int {
  expect x == x.round()
  x.to_int() else panic("it's too large")
}

// It makes no sound. Its clock is the test's.
pub data FakeSpeaker {}

pub FakeSpeaker is Speaker {
  fn wake(self) -> Bool { true }
  fn now(self) -> F64 { F64(Clock.now().ms()) / 1000.0 }
  fn start(self, _tone: Tone, _time: F64) {}
  fn silence(self, _tone: Tone, _time: F64) {}
}

// The test's clock only catches up with the page's after a wait, so this waits a little at a time.
pub fn listen(time: Duration) {
  for _ in 0..time.ms() / 50 { wait(50ms) }
}

// Finds a place in the market, which has 8 steps to a sign, and 49 rows with a row's margin.
pub fn spot(tab: BrowserTab, steps: F64, pitch: Str) -> (F64, F64) {
  market = tab.bounding_box(css("#market"))
  step_count = F64(8 * tab.count(css(".sign")))
  (market.width * steps / step_count, market.height * (85.5 - F64(notation.pitch(pitch))) / 51.0)
}

pub fn point_at(tab: BrowserTab, steps: F64, pitch: Str) {
  (x, y) = spot(tab, steps, pitch)
  tab.point_at(css("#market"), x, y)
}

pub fn click_at(tab: BrowserTab, steps: F64, pitch: Str) {
  point_at(tab, steps, pitch)
  tab.pointer_down()
  tab.pointer_up()
}
