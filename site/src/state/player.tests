import random
import tasks
import test_tabs { BrowserTab, css, open_blank_tab }
import ../helpers/fake_speaker { FakeSpeaker, listen, soundings }
import ../helpers/readings { drawn_awnings, number }
import ../helpers/sample_songs { crowded_song, full_song, g4, one_note_song, small_song }
import ../helpers/steps { open_song, press_keys, set_length, tick }
import ../music/notation { line }
import ../music/pitches
import ../music/songs { Song }
import ../music/stalls { Stall }
import ../rules/arranging { Version }

with test_tabs, Speaker = FakeSpeaker {}

// Lists the channel and pitch of all that the speaker sounds, this many seconds into the music.
fn heard_at(seconds: F64) -> Text {
  all = soundings()
  time = all[0].from + seconds
  var held = List<Text>()
  for it in all {
    if it.until is some(until) and until <= time {
      expect it.from <= time
    } else if it.from <= time {
      held.push("{it.tone.channel}:{pitches.name(it.tone.pitch)}")
    }
  }

  held.sorted().join(" ")
}

// A step of the small song takes a quarter of a second.
test "the folded notes are what's heard, each time round" {
  set_time_limit(120s)
  tab = open_song(small_song)
  tab.set_frame_rate(2)
  tab.click("Play")
  listen(19s)
  for lap in [0.0, 16.0] {
    expect heard_at(lap + 0.49) == "1:C5"
    expect heard_at(lap + 0.51) == "0:D5"
    expect heard_at(lap + 1.1) == "0:C5 1:C4"
    expect heard_at(lap + 1.6) == "0:C5 2:E5 3:A4"
    expect heard_at(lap + 2.6) == ""
  }
}

// Names a tone, and the step of the full song on which the speaker starts or silences it.
fn cue(tone: Tone, time: F64) -> Text {
  steps = (time - Speaker.start.calls[0].args.time) / 0.2
  expect (steps - steps.round()).abs() < 0.005
  describe(steps.round().to_int() else panic("it's too late"), tone)
}

fn describe(step: Int, tone: Tone) -> Text {
  "{step.zero_pad(3)} {tone.channel} {tone.instrument.name} {pitches.name(tone.pitch)}"
}

test "every note of six stalls and eight bars starts and ends on time, twice round" {
  set_time_limit(5m)
  tab = open_song(full_song)
  tab.set_frame_rate(1)
  tab.click("Play")

  // By now the speaker has been told of the last step, but not of the one after it.
  listen(25400ms)
  score = arranging.score(full_song, :making_way)
  var starts = List<Text>(), ends = List<Text>()
  for channel, track in [score.lead] + score.backing {
    for note in Set.of(track.notes) {
      tone = Tone { channel, instrument: track.instrument, pitch: note.pitch }
      starts.extend([describe(note.start, tone), describe(64 + note.start, tone)])
      ends.extend([describe(note.end, tone), describe(64 + note.end, tone)])
    }
  }

  expect Speaker.start.calls.map(call => cue(call.args.tone, call.args.time)).sorted()
    == starts.sorted()
  listen(200ms)
  expect Speaker.silence.calls.map(call => cue(call.args.tone, call.args.time)).sorted()
    == ends.sorted()
}

test "a note that lasts the whole song is struck again each time round" {
  set_time_limit(120s)
  tab = open_song(Song { ..small_song, tempo: 180, lead: line("C5" + " -".repeat(63)), stalls: [] })
  tab.set_frame_rate(2)
  tab.click("Play")
  listen(11s)
  expect Speaker.start.calls.size == 2
}

test "a late note is struck once, as the lead leaves, and is held to its written end" {
  open_song(one_note_song(g4(1, 8), [g4(1, 1)])).click("Play")
  listen(2300ms)
  expect [0.24, 0.26, 1.99, 2.01].map(seconds => heard_at(seconds)) == ["0:G4", "1:G4", "1:G4", ""]
  expect Speaker.start.calls.size == 2
}

test "as written, the crowding is heard" {
  tab = open_song(small_song)
  tab.click("As written")
  tab.click("Play")
  listen(2s)
  expect heard_at(0.9) == "0:D5 1:C5" and heard_at(1.1) == "0:C5 1:C5 3:B4"
}

test "a note that's already sounding makes way when the clearance grows" {
  tab = open_song(Song { ..small_song, clearance: 0 })
  tab.click("Play")
  listen(550ms)
  tab.type("Clearance", "2")
  listen(1s)
  expect heard_at(0.6) == "0:D5 1:C5" and heard_at(0.76) == "0:D5"
}

test "the stalls are heard as written as soon as the lead is taken off or erased" {
  tab = open_song(small_song)
  tab.click("Play")
  listen(550ms)
  tab.click(each("Lead on the line", "Erase the lead"))
  listen(1500ms)
  expect [0.6, 0.76, 1.1, 1.6].map(seconds => heard_at(seconds))
    == ["0:D5", "1:C5", "1:C5 3:B4", "2:C5 3:A4 3:B4"]
}

test "the tempo sets the length of a step" {
  tab = open_song(small_song)
  tab.type("Tempo", "60")
  tab.click("Play")
  listen(2s)
  expect tab.is_visible("60 bpm") and heard_at(0.99) == "1:C5" and heard_at(1.01) == "0:D5"
}

test "a song that's lengthened goes on from where it was, on any time round" {
  set_time_limit(120s)
  lead = line("C4 D4 E4 F4 G4" + " .".repeat(51) + " A4")
  tab = open_song(Song { ..small_song, tempo: 150, lead, stalls: [] })
  tab.set_frame_rate(1)
  tab.click("Play from bar 8")
  listen(500ms)
  set_length(tab, 9)
  listen(2900ms)
  set_length(tab, 10)
  listen(1s)
  expect [0.1, 1.7, 3.3, 3.5, 3.7, 3.9, 4.1].map(seconds => heard_at(seconds))
    == ["0:A4", "", "0:C4", "0:D4", "0:E4", "0:F4", "0:G4"]
}

test "from bar 12, a cut note is heard making way, and then the top of the song" {
  set_time_limit(120s)
  tab = open_song(one_note_song(g4(29, 36), [g4(1, 1), g4(95, 96)], bars: 12))
  tab.set_frame_rate(1)
  tab.click("Play from bar 11")
  tab.click("Play from bar 12")
  listen(3s)

  // The first sound is on the 93rd eighth.
  expect [0.01, 0.49, 0.51, 0.99, 1.01, 1.26].map(seconds => heard_at(seconds))
    == ["1:G4", "1:G4", "0:G4", "0:G4", "0:G4", ""]
  expect Speaker.start.calls.size == 3
}

test "a note that's held into the chosen bar is heard as it folded, and Play is still the top" {
  tab = open_song(one_note_song(g4(5, 16), [g4(1, 1), g4(6, 6), g4(16, 16)]))
  tab.click("Play from bar 2")
  listen(2s)
  tab.click("Stop")
  tab.click("Play")
  listen(500ms)
  expect [0.01, 1.8, 2.2].map(seconds => heard_at(seconds)) == ["1:G3", "0:G4 1:G3", "0:G4"]
}

test "a song that's shortened from under the train goes back to the top" {
  set_time_limit(120s)
  tab = open_song(one_note_song(g4(1, 1), [g4(73, 96)], bars: 12))
  tab.set_frame_rate(4)
  tab.click("Play from bar 10")
  listen(550ms)
  set_length(tab, 8)
  listen(1s)
  expect [0.74, 0.76, 1.01].map(seconds => heard_at(seconds)) == ["0:G4", "1:G4", ""]
  expect tab.texts(css(".lit .lantern")) == ["1"]
}

test "Stop leaves nothing sounding, and Play starts from the top" {
  tab = open_song(small_song)
  tab.click("Play")
  listen(1100ms)
  tab.click("Stop")
  listen(900ms)
  tab.click("Play")
  listen(1s)
  expect heard_at(1.05) == "0:C5 1:C4" and heard_at(1.2) == "" and heard_at(2.2) == "1:C5"
}

// Lists each pair of a lead tone and another tone that overlap in time, within this many semitones.
// The lead is known by its flute, since a note that's sounded as it's written borrows its channel.
fn clashes(clearance: Int) -> List<Text> {
  heard = soundings().map(it => (it.tone, it.from, it.end()))
  var pairs = List<Text>()
  for i, (lead, from, until) in heard {
    for j, (other, start, end) in heard {
      is_close = (lead.pitch - other.pitch).abs() <= clearance
      if i != j and lead.instrument == :flute and is_close and max(from, start) < min(until, end) {
        pairs.push("{pitches.name(other.pitch)} on {pitches.name(lead.pitch)}")
      }
    }
  }

  pairs
}

// The stall's note is clear of the lead, but wouldn't be if it lasted into the top of the song.
const call_and_answer = Song {
  ..small_song,
  lead: line("C5"),
  stalls: [Stall { ..small_song.stalls[0], notes: line(". C5") }],
}

test "a quick Stop and Play doesn't start the lead over the last of a backing note" {
  tab = open_song(call_and_answer)
  tab.press("p")
  listen(400ms)
  tab.press("p")
  tab.press("p")
  listen(300ms)
  tab.press("p")
  expect Speaker.start.calls.size == 4 and clashes(2) == []
}

test "Play doesn't start the lead over a note that was sounded as it was written" {
  tab = open_song(call_and_answer)
  tab.click("Write Tea")
  press_keys(tab, "up enter enter space")
  listen(1s)
  tab.click("Stop")
  expect Speaker.start.calls.size == 4 and clashes(2) == []
}

test "a note that's written just after Stop isn't sounded over the last of the lead" {
  tab = open_song(Song { ..call_and_answer, lead: line("C5 - - -") })
  tab.click("Write Tea")
  press_keys(tab, "up space")
  listen(900ms)
  press_keys(tab, "space enter")
  expect Speaker.start.calls.last()?.args.tone.pitch == 72 and clashes(2) == []
}

test "however playing, stopping and writing follow each other, the lead has its clearance" {
  set_time_limit(120s)
  tab = open_song(Song { ..call_and_answer, tempo: 180, lead: line("C5 ".repeat(64)) })
  tab.set_frame_rate(1)
  tab.click("Write Tea")
  press_keys(tab, "up")
  var dice = random.new(each(1, 2))
  for _ in 0..40 {
    listen(50ms * dice.below(4))
    keys = if dice.below(2) == 0 { "space" } else { "enter escape" }
    for key in keys.words() { tab.press(key) }
  }

  if tab.is_visible("Stop") { tab.click("Stop") }
  on_c5 = Speaker.start.calls.map(call => call.args.tone).filter(tone => tone.pitch == 72)
  expect on_c5.count(tone => tone.instrument == :flute) >= 5
  expect on_c5.count(tone => tone.instrument == :keys) >= 5
  expect clashes(2) == []
}

test "however quickly the music is sent from bar to bar, the lead has its clearance" {
  set_time_limit(120s)

  // Each odd bar's backing note would crowd the lead of each even bar.
  stall = Stall { ..small_song.stalls[0], bars: 2, notes: line("C5 C5 C5 - - - - -") }
  lead = line(". . . . . . . . C5 C5 C5 - - - - - ".repeat(4))
  tab = open_song(Song { ..small_song, tempo: 180, lead, stalls: [stall] })
  tab.set_frame_rate(1)
  var dice = random.new(each(1, 2))
  for _ in 0..30 {
    tab.press_in("Play from bar {1 + dice.below(8)}", "enter")
    listen(50ms * dice.below(6))
  }

  tab.click("Stop")
  instruments = Speaker.start.calls.map(call => call.args.tone.instrument)
  expect instruments.count(it => it == :flute) >= 5 and instruments.count(it => it == :keys) >= 5
  expect clashes(2) == []
}

type Meddling = widen | narrow | switch_lead | new_tune | mute | switch_permit | undo | restart

fn meddle(tab: BrowserTab, meddling: Meddling) {
  match meddling {
    :widen => tab.type("Clearance", "9")
    :narrow => tab.type("Clearance", "3")
    :switch_lead => tab.click("Lead on the line")
    :new_tune => tab.click("Make up a tune")
    :mute => tab.click("Mute Umbrellas")
    :switch_permit => tick(tab, "Umbrellas", "Move it an octave")
    :undo => tab.press("ctrl+z")
    :restart => press_keys(tab, "p p")
  }
}

test "whatever is changed while the music plays, the lead has its clearance" {
  set_time_limit(120s)
  tab = open_song(Song { ..full_song, clearance: 3 })
  tab.set_frame_rate(1)
  tab.click("Play")
  var dice = random.new(1), meddlings = List<Meddling>()
  for _ in 0..5 { meddlings.extend(Meddling.all) }

  dice.shuffle(edit meddlings)
  for meddling in meddlings {
    listen(50ms * (1 + dice.below(6)))
    meddle(tab, meddling)
  }

  tab.click("Stop")
  expect Speaker.start.calls.count(call => call.args.tone.channel == tones.lead_channel) >= 10
  expect clashes(3) == []
}

test "whenever Let ring is flipped while the music plays, the lead has its clearance" {
  set_time_limit(120s)
  stall = Stall { ..small_song.stalls[0], bars: 1, notes: line("C5 . . E5") }
  lead = line(". . D5 . . . F5 . ".repeat(8))
  tab = open_song(Song { ..small_song, tempo: 180, lead, stalls: [stall] })
  tab.set_frame_rate(1)
  tab.click("Play")
  var dice = random.new(1)
  for _ in 0..20 {
    listen(50ms * (1 + dice.below(8)))
    tick(tab, "Tea", "Let ring")
  }

  tab.click("Stop")
  expect Speaker.start.calls.count(call => call.args.tone.instrument == :flute) >= 5
  expect clashes(2) == []
}

test "two notes that fold onto each other sound as one" {
  stall = Stall { ..small_song.stalls[0], notes: line("C4+C5") }
  open_song(Song { ..small_song, lead: line("C5"), stalls: [stall] }).click("Play")
  listen(1s)
  expect heard_at(0.1) == "0:C5 1:C4"
}

test "a note that folds onto a longer one sounds as one with it" {
  stall = Stall { ..small_song.stalls[0], notes: line("C4 - - -") + line("C5 -") }
  open_song(Song { ..small_song, lead: line("C5"), stalls: [stall] }).click("Play")
  listen(1200ms)
  expect [0.1, 0.9, 1.1].map(seconds => heard_at(seconds)) == ["0:C5 1:C4", "1:C4", ""]
}

test "flipping the signal doesn't strike a note again that both versions are holding" {
  stall = Stall { ..small_song.stalls[0], notes: line("C5 - - - - - - -") }
  tab = open_song(Song { ..small_song, lead: line(". . . . . . C5"), stalls: [stall] })
  for label in ["Play", "As written", "Making way"] {
    tab.click(label)
    listen(300ms)
  }

  expect heard_at(0.8) == "1:C5" and Speaker.start.calls.size == 1
}

// Names each pitch that a part has a note begin on, once for each step at which it does.
fn strikes(song: Song, version: Version) -> Set<Text> {
  score = arranging.score(song, version)
  var found = Set<Text>()
  for channel, track in [score.lead] + score.backing {
    for note in track.notes {
      found.add(describe(note.start, Tone {
        channel,
        instrument: track.instrument,
        pitch: note.pitch,
      }))
    }
  }

  found
}

test "however notes pile up, a pitch is struck once wherever any of them begins" {
  set_time_limit(120s)
  song = crowded_song(each(1, 2, 3))
  tab = open_song(song)
  tab.set_frame_rate(1)
  tab.click("Play")
  listen(3400ms)
  expect Speaker.start.calls.map(call => cue(call.args.tone, call.args.time)).sorted()
    == strikes(song, :making_way).keys().sorted()
  expect Speaker.silence.calls.size == Speaker.start.calls.size
}

test "however the signal is flipped, a held pitch is struck again only where a note begins" {
  set_time_limit(120s)
  song = crowded_song(each(1, 2, 3))
  tab = open_song(song)
  tab.set_frame_rate(1)
  tab.click("Play")
  for _ in 0..13 {
    listen(250ms)
    tab.press("c")
  }

  endings = Speaker.silence.calls.map(call => cue(call.args.tone, call.args.time))
  starts = Speaker.start.calls.map(call => cue(call.args.tone, call.args.time))
  struck_again = starts.filter(start => endings.has(start))
  (as_written, making_way) = (strikes(song, :as_written), strikes(song, :making_way))
  expect not struck_again.is_empty()
  expect struck_again.filter(it => not as_written.has(it) and not making_way.has(it)) == []
}

test "a browser with no sound says so" {
  tab = open_song(small_song)
  Speaker.wake.answer_next(false)
  tab.click("Play")
  expect tab.is_visible("This browser can’t make sound.") and tab.is_visible("Play")
}

test "after the page hangs, the music goes on from where it was" {
  open_song(small_song).click("Play")
  _ = tasks.sleep(10s)
  listen(1s)
  expect heard_at(10.2) == "1:C5" and heard_at(10.4) == "0:D5"
}

test "the train keeps time with the sound, and the awnings spread out behind it" {
  set_time_limit(120s)
  tab = open_song(small_song)
  tab.set_frame_rate(20)
  tab.click("Play")
  listen(1s)
  expect 72.0 <= number(tab, css(".playhead"), "x") <= 80.0 and tab.count(css(".engine")) > 0
  expect drawn_awnings(tab, 0) == ["C5@0×0.5", "C4@4", "C5@7"]
  listen(2500ms)
  expect tab.texts(css(".lit .lantern")) == ["2"]
  expect drawn_awnings(tab, 0) == ["C5@0", "C5@4", "C5@7"]
  tab.click("Stop")
  expect drawn_awnings(tab, 0) == ["C5@0×0.5", "C4@4", "C5@7"]
}

test "on a phone, the page fits, a finger only looks, and the view follows the train" {
  set_time_limit(120s)
  tab = open_blank_tab()
  tab.add_touch_screen()
  tab.resize(390, 800)
  tab.visit("/")
  tab.type("Tempo", "180")
  tab.set_frame_rate(4)
  expect not tab.overflows_horizontally(css("html"))
  expect tab.texts(css(".pen[aria-pressed=true]")) == ["Just look"]
  tab.click("Play")
  listen(2500ms)
  expect tab.bounding_box(css("#market")).x < 0.0
    and 100.0 < tab.bounding_box(css(".playhead")).x < 200.0
}
