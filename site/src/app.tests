import test_tabs { css, open_tab, wait }
import ./helpers/readings { drawn_awnings, drawn_lead, figures, number }
import ./helpers/sample_songs { full_song, g4, one_note_song, small_song }
import ./helpers/steps { choose, open_song }
import ./music/songs { Song }
import ./rules/arranging
import ./sound/midi
import ./sound/sequencer { Press }

with test_tabs

test "a first visit shows a market that has already made way" {
  tab = open_tab("/")
  expect drawn_lead(tab)[..4] == ["E5@0+3", "D5@3+1", "C5@4+2", "G4@6+2"]
  expect drawn_awnings(tab, 0)[..2] == ["E4@0×0.75", "C4@0"]
}

test "the steps that README.md gives a newcomer show the figures that it says" {
  tab = open_tab("/")
  for label in ["Play", "As written"] { tab.click(label) }

  expect figures(tab) == "39 144 0 0 0 0"
  tab.click("Making way")
  expect figures(tab) == "0 105 7 5 22 5" and tab.value("Clearance") == "3"
  tab.type("Clearance", "6")
  expect figures(tab) == "0 82 7 7 37 11"
  tab.click("Lead on the line")
  expect figures(tab) == "0 144 0 0 0 0"
}

test "each kind of fold is drawn and counted" {
  tab = open_song(small_song)
  expect drawn_lead(tab) == ["D5@2+2", "C5@4+3"]
  expect drawn_awnings(tab, 0) == ["C5@0×0.5", "C4@4", "C5@7"]
  expect drawn_awnings(tab, 1) == ["E5@5", "E5@6"]
  expect drawn_awnings(tab, 2) == ["B4@4↑", "B4@5↑", "B4@6↑", "A4@6", "F3@8", "F3@9"]
  expect figures(tab) == "0 4 1 1 2 3"
}

test "a late awning folds from the front, and counts as shortened" {
  tab = open_song(one_note_song(g4(1, 8), [g4(1, 1)]))
  expect drawn_awnings(tab, 0) == ["G4@1×0.875"] and figures(tab) == "0 0 1 0 0 0"
  expect (number(tab, css(".outline"), "x"), number(tab, css(".outline"), "width")) == (0.0, 160.0)
  tab.click("Lead on the line")
  expect drawn_awnings(tab, 0) == ["G4@0"] and figures(tab) == "0 1 0 0 0 0"
}

test "the comparison switch shows the stalls as written, and marks what's in the way" {
  tab = open_song(small_song)
  tab.click("As written")
  expect drawn_awnings(tab, 0) == ["C5@0", "C5@4", "C5@7"]
  expect figures(tab) == "7 11 0 0 0 0" and tab.count(css(".crowding")) == 7
  tab.click("Making way")
  expect figures(tab) == "0 4 1 1 2 3" and tab.count(css(".crowding")) == 0
}

test "the clearance sets the width of the ballast, and what has to fold" {
  tab = open_song(small_song)
  ballast = css(".ballast[x='40']")
  expect (number(tab, ballast, "y"), number(tab, ballast, "height")) == (90.0, 50.0)
  tab.type("Clearance", "0")
  expect (number(tab, ballast, "y"), number(tab, ballast, "height")) == (110.0, 10.0)
  expect tab.is_visible("0 semitones") and figures(tab) == "0 8 0 1 2 0"
}

test "taking the lead off restores every stall, and putting it back folds them again" {
  tab = open_song(small_song)
  tab.click("Lead on the line")
  expect drawn_lead(tab) == [] and figures(tab) == "0 11 0 0 0 0"
  expect drawn_awnings(tab, 0) == ["C5@0", "C5@4", "C5@7"]
  expect drawn_awnings(tab, 1) == ["C5@5", "C5@6"]
  expect tab.count(css(".track")) == 0
  tab.click("Lead on the line")
  expect (tab.attribute(css(".track .rails"), "d") else "").contains(" 60 115.0 ")
  expect figures(tab) == "0 4 1 1 2 3"
}

test "a sweep of the slider is undone in one step" {
  tab = open_song(small_song)
  for semitones in ["3", "4", "5"] { tab.type("Clearance", semitones) }
  tab.click("Undo")
  expect tab.value("Clearance") == "2" and tab.is_disabled("Undo")
  tab.click("Redo")
  expect tab.value("Clearance") == "5" and tab.is_disabled("Redo")
}

test "the real synthesizer plays the first example without a fault" {
  tab = open_tab("/")
  tab.click("Play")
  wait(1s)

  // Measuring the playhead moves this test to Chromium, which has Web Audio.
  expect tab.bounding_box(css(".playhead")).height > 0.0
  tab.click("Stop")
  expect tab.browser_messages() == []
}

test "each example opens, and Undo brings back the song that it replaced" {
  (title, tempo) = each(("Night Train", "84"), ("Rush Hour", "138"), ("An empty street", "104"))
  tab = open_song(small_song)
  choose(tab, title)
  expect tab.value("Tempo") == tempo
  tab.click("Undo")
  expect figures(tab) == "0 4 1 1 2 3"
}

test "the MIDI file has the version that's being heard" {
  tab = open_song(small_song)
  tab.click("Download MIDI")
  tab.click("As written")
  tab.click("Download MIDI")
  tea_strikes_c4: List<u8> = [0x91, 60]
  expect tab.downloads().map(file => (file.name, file.body.contains(tea_strikes_c4)))
    == [("melody-making-way.mid", true), ("melody-as-written.mid", false)]
  half_second_beat: List<u8> = [0xff, 0x51, 3, 0x07, 0xa1, 0x20]
  expect tab.downloads()[0].body.contains(half_second_beat)
}

test "the MIDI file has all of the song as it is now" {
  tab = open_song(full_song)
  tab.type("Clearance", "1")
  tab.click("Download MIDI")
  score = arranging.score(Song { ..full_song, clearance: 1 }, :making_way)
  expect tab.downloads().map(file => file.body) == [midi.encode(score, 150, 64)]
}

test "the MIDI file of a longer song goes on to its last bar" {
  tab = open_song(one_note_song(g4(29, 36), [], bars: 12))
  tab.click("Download MIDI")
  expect sequencer.read_parts(tab.downloads()[0].body, 12)
    == [[], [Press { key: 67, down: 28, up: 36 }, Press { key: 67, down: 92, up: 96 }]]
}

test "the keys do what the guide says, except while a name is being typed" {
  tab = open_song(small_song)
  tab.press("c")
  tab.press_in("Name of stall 1", "c")
  expect figures(tab) == "7 11 0 0 0 0"
  tab.click("Lead on the line")
  tab.press("ctrl+z")
  expect tab.is_checked("Lead on the line")
  tab.press("ctrl+shift+z")
  expect not tab.is_checked("Lead on the line")
  tab.press("p")
  expect tab.is_visible("Stop")
}

test "random use never breaks the page" {
  set_time_limit(120s)
  open_song(small_song.with_length(each(8, 13))).run_random_steps(120)
}
