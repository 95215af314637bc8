// Let ring, as a person meets it on the page.
import test_tabs { BrowserTab, css, open_tab }
import ./helpers/fake_speaker { FakeSpeaker, listen, soundings }
import ./helpers/readings { drawn_awnings, drawn_tails, figures, saved_song, stalls_with }
import ./helpers/sample_songs { broken_chord, ringing_song, spans }
import ./helpers/steps { choose, drag, open_song, point_at, set_length, tick }
import ./music/examples { Example }
import ./music/notation { chord, line }
import ./music/notes { Note }
import ./music/songs { Song }
import ./rules/folding { Permits }
import ./sound/sequencer
import ./sound/speaker { Speaker }

with test_tabs, Speaker = FakeSpeaker {}

fn download(tab: BrowserTab) -> List<u8> {
  tab.click("Download MIDI")
  tab.downloads().last()?.body else panic("nothing was downloaded")
}

// These two give the lead's notes, and then the stall's.
fn exported(tab: BrowserTab, bars: Int) -> List<Text> {
  sequencer.read_parts(download(tab), bars).map(presses => {
    spans(presses.map(press => Note { start: press.down, end: press.up, pitch: press.key }))
  })
}

fn heard(tab: BrowserTab, first_bar: Int, last_bar: Int) -> List<Text> {
  tab.type("Tempo", "180")
  tab.set_frame_rate(1)

  // Play would wait for a note that was sounded as it was written.
  listen(300ms)
  before = soundings().size
  top = Speaker.now() - F64(first_bar - 1) * 8.0 / 6.0
  tab.click(if first_bar == 1 { "Play" } else { "Play from bar {first_bar}" })
  listen(1334ms * (last_bar - first_bar + 1) + 200ms)
  tab.click("Stop")

  var parts: List<List<Note>> = [[], []]
  for it in soundings()[before..] {
    start = eighths(it.from - top)
    if start >= 8 * last_bar { continue }
    parts[it.tone.channel].push(Note { start, end: eighths(it.end() - top), pitch: it.tone.pitch })
  }

  parts.map(part => spans(part.sorted_by(note => (note.start, note.pitch))))
}

// At that tempo there are six to a second.
fn eighths(seconds: F64) -> Int { (6.0 * seconds).round().to_int() else panic("it's too late") }

fn expect_to_play(tab: BrowserTab, stall: Str, lead: Str = "") {
  expect exported(tab, 8) == [lead, stall]
  expect heard(tab, 1, 8) == [lead, stall]
}

// Gives the same spans again and again, through eight bars.
fn repeated(notes: Str, loop_bars: Int = 1) -> Text {
  List
    .filled_by(8 / loop_bars, i => 8 * loop_bars * i)
    .flat_map(offset => {
      notes.words().list().map(word => {
        [name, first, last] = word.replace(":", "-").split('-').list() else panic("it's no span")
        (some(from), some(to)) = (first.to_int(), last.to_int()) else panic("it's no span")
        "{name}:{from + offset}-{to + offset}"
      })
    })
    .join(" ")
}

const rung_chord = "C3:1-6 E3:3-8 G3:5-8 C3:7-8"

test "a broken chord rings to each bar line, and plays as it was written with the switch off" {
  set_time_limit(120s)
  tab = open_song(broken_chord)
  expect_to_play(tab, repeated(rung_chord))
  expect figures(tab) == "0 32 0 0 0 0"
  tick(tab, "Tea", "Let ring")
  expect_to_play(tab, repeated("C3:1-1 E3:3-3 G3:5-6 C3:7-7"))
}

test "it rings the same under a lead that's far away, and the lead doesn't ring" {
  set_time_limit(120s)
  tab = open_song(Song { ..broken_chord, lead: line("G5" + " -".repeat(63)) })
  tab.click(each("As written", "Making way"))
  expect_to_play(tab, repeated(rung_chord), lead: "G5:1-64")
}

test "ringing makes way for the lead, and crowds it only as written" {
  set_time_limit(120s)
  (version, first_bar, counts) = each(
    ("Making way", "C3:1-6 E3:3-5 G3:5-8 C3:7-8", "0 32 0 0 0 0"),
    ("As written", rung_chord, "1 32 0 0 0 0"),
  )
  tab = open_song(Song { ..broken_chord, lead: line(". . . . . E3"), clearance: 2 })
  tab.click(version)
  expect figures(tab) == counts
  expect_to_play(tab, repeated(rung_chord).replace(rung_chord, first_bar), lead: "E3:6-6")
}

const across_the_bar = line(". . . . C3 - - -") + line(". . . . . . G3 - | - -")
const eight_bars = repeated("C3:5-8 G3:7-16", loop_bars: 2)

test "a note that crosses a bar line rings to the next" {
  set_time_limit(120s)
  expect_to_play(open_song(ringing_song(across_the_bar, loop_bars: 2)), eight_bars)
}

test "a last repeat that's cut rings no further than the song's end" {
  set_time_limit(120s)
  tab = open_song(ringing_song(across_the_bar, loop_bars: 2))
  set_length(tab, 9)
  last_bar = "C3:69-72 G3:71-72"
  expect exported(tab, 9) == ["", "{eight_bars} {last_bar}"] and heard(tab, 9, 9) == ["", last_bar]
}

test "in a stall that follows the chords, it's the fitted pitch that's struck again" {
  set_time_limit(120s)
  var song = ringing_song(line("E3 . . . G3"))
  song.progression[1] = chord("Dmaj")
  song.stalls[0].follows_chords = true
  in_c_major = repeated("E3:1-8 G3:5-8")
  expect_to_play(open_song(song), in_c_major.replace("E3:9-16 G3:13-16", "F♯3:9-12 F♯3:13-16"))
}

test "a drag on a tail writes a new note, and leaves the old one as it was written" {
  set_time_limit(120s)
  tab = open_song(broken_chord)
  tab.click("Write Tea")
  drag(tab, [(5.5, "E3"), (6.5, "E3")])
  expect spans(saved_song(tab).stalls[0].notes) == "C3:1-1 E3:3-3 G3:5-6 E3:6-7 C3:7-7"
  bar = "C3:1-6 E3:3-5 G3:5-8 E3:6-8 C3:7-8"
  expect exported(tab, 8) == ["", repeated(bar)] and heard(tab, 1, 1) == ["", bar]
}

test "the switch is one step to undo, is saved with the song, and gives back the same file" {
  set_time_limit(120s)
  tab = open_tab("/")
  tab.click("Lead on the line")
  dry = download(tab)
  tick(tab, "Mangoes", "Let ring")
  tab.click("Undo")
  expect stalls_with(tab, "Let ring") == [] and not tab.is_checked("Lead on the line")
  tab.click("Redo")
  expect stalls_with(tab, "Let ring") == ["Mangoes"]
  tab.reload()
  expect stalls_with(tab, "Let ring") == ["Mangoes"]
  choose(tab, "Night Train")
  choose(tab, css(".earlier [role=menuitem]"))
  expect stalls_with(tab, "Let ring") == ["Mangoes"] and download(tab) != dry
  tick(tab, "Mangoes", "Let ring")
  expect download(tab) == dry
}

test "each stall has the switch and the lead doesn't, and it's off in the examples and new stalls" {
  tab = open_song(broken_chord)
  choose(tab, each(Example.all).title)
  tab.click("Open a stall")
  expect tab.count(css("label", text: "Let ring")) == saved_song(tab).stalls.size
  expect stalls_with(tab, "Let ring") == []
}

test "the ringing is drawn as a tail after each awning, and pointing at it finds an empty cell" {
  tab = open_song(ringing_song(broken_chord.stalls[0].notes, loop_bars: 8))
  expect drawn_awnings(tab, 0) == ["C3@0", "E3@2", "G3@4", "C3@6"]
  expect drawn_tails(tab) == ["C3@1+5", "E3@3+5", "G3@6+2", "C3@7+1"]
  tab.click("Write Tea")
  point_at(tab, 7.9, "E3")
  expect tab.attribute(css("#market"), "data-grip") == "draw"
  expect tab.texts(css(".caption")) == ["E3 in bar 1, eighth 8"]
  tick(tab, "Tea", "Let ring")
  expect drawn_awnings(tab, 0) == ["C3@0", "E3@2", "G3@4", "C3@6"] and drawn_tails(tab) == []
}

test "a tail folds with its awning" {
  (lead, permits, tails) = each<(Text, Permits, List<Text>)>(
    (". C4", Permits {}, []),
    ("C4", Permits { late: true }, ["C4@2+6"]),
    ("C4 . . . . D3", Permits {}, ["C3@2+3"]),
    ("C4", Permits { octave: false, chord_note: false }, []),
  )
  var song = Song { ..ringing_song(line("C4 - . G5"), loop_bars: 8), lead: line(lead) }
  song.stalls[0].permits = permits
  tab = open_song(song)
  expect drawn_tails(tab) == tails + ["G5@4+4"]
  tab.click(each("As written", "Lead on the line"))
  expect drawn_tails(tab) == ["C4@2+6", "G5@4+4"]
}

const tail_on_the_line = Song {
  ..ringing_song(line("C4+G5"), loop_bars: 8),
  lead: line(". . . . . . D4"),
}

test "a tail that's in the lead's way is drawn short, or marked as written, and is explained" {
  tab = open_song(tail_on_the_line)
  expect drawn_tails(tab) == ["C4@1+5", "G5@1+7"] and tab.count(css(".crowding")) == 0
  point_at(tab, 0.5, "C4")
  expect tab.texts(css(".caption"))[0]
    == "Tea: C4 in bar 1 is clear of the lead, and plays as written."
      + " Its tail would crowd the lead. To make way, it stops ringing early."
  point_at(tab, 0.5, "G5")
  expect tab.texts(css(".caption"))[0].ends_with("plays as written.")
  tab.click("As written")
  expect drawn_tails(tab) == ["C4@1+7", "G5@1+7"] and tab.count(css(".crowding")) == 1
}

test "a tail doesn't spread out again until the train is past all of it" {
  set_time_limit(120s)
  tab = open_song(tail_on_the_line)
  tab.set_frame_rate(4)
  tab.click("Play")
  listen(3s)
  expect drawn_tails(tab)[0] == "C4@1+5"
  listen(1500ms)
  expect drawn_tails(tab)[0] == "C4@1+7"
}

test "the notes after a dropped one keep their own tails, which are drawn if muted but chosen" {
  set_time_limit(120s)
  var song = Song { ..ringing_song(line("C4 G4 C5"), loop_bars: 8), lead: line("C4 . . . . B4") }
  song.stalls[0].permits = Permits { octave: false, chord_note: false }
  tab = open_song(song)
  expect_to_play(tab, "G4:2-8 C5:3-5", lead: "C4:1-1 B4:6-6")
  expect figures(tab) == "0 2 0 0 0 1" and drawn_tails(tab) == ["G4@2+6", "C5@3+2"]
  tab.click("As written")
  expect figures(tab) == "2 3 0 0 0 0" and tab.count(css(".crowding")) == 2
  for label in ["Write Tea", "Mute Tea"] { tab.click(label) }

  expect tab.count(css(".awning")) == 3 and tab.count(css(".crowding")) == 2
  expect figures(tab) == "0 0 0 0 0 0" and exported(tab, 8) == ["C4:1-1 B4:6-6"]
  tab.click("Just look")
  expect tab.count(css(".awning")) == 0
}
