import test_tabs { css, open_tab }
import ../helpers/readings { drawn_lead, earlier_songs, figures, saved_song }
import ../helpers/sample_songs { spans }
import ../helpers/steps { choose, expect_nothing_changed, offer, open_tune, open_worked_song }
import ../music/examples { Example, morning_market }
import ../music/notation { line }
import ../music/songs { Song }
import ../tunes/samples {
  band, cluttered_run, event, meta, meters, note, one_track, plain_run, played, run,
}

with test_tabs

test "an opened tune becomes the lead, and the page says what it took" {
  tab = open_tab("/")
  offer(tab, each(plain_run(), cluttered_run()))
  expect tab.value("Start from bar") == "1" and tab.is_checked("Track 1 (7)")
  tab.click("Open")
  expect drawn_lead(tab) == ["C5@0+1", "D5@1+1", "E5@2+1", "G5@3+1", "B4@4+4"]
  expect tab.is_visible("Took 5 notes from Track 1, and left out 2.")
  expect saved_song(tab) == Song { ..morning_market, lead: line("C5 D5 E5 G5 B4 - - -") }
  expect tab.count(css("dialog")) == 0 and earlier_songs(tab) == []
}

const hymn = "G4:0-480 C5:480-2400 E5:2400-3840"

test "a hymn that closes its pickup with a short last bar opens" {
  tab = open_tab("/")
  open_tune(tab, one_track(meters("1/4@0 4/4@480 3/4@2400") + played(hymn)))
  expect drawn_lead(tab) == ["G4@6+2", "C5@8+8", "E5@16+6"]
}

test "a key that's struck twice and let go once lengthens the later notes of its pitch" {
  (extra_strike, track_end) = (event(0, "90 3c 50"), meta(3840, 0x2f, []))
  tab = open_tab("/")
  open_tune(tab, one_track(played("C4:0-480 C4:960-1440 C4:1920-2400") + [extra_strike, track_end]))
  expect spans(saved_song(tab).lead) == "C4:1-4 C4:5-8 C4:9-16"
  expect tab.is_visible("Took 3 notes from Track 1, and left out 1.")
}

test "the page says how far a tune was moved" {
  (notes, notice) = each(
    ("C5:0-480 E6:480-960", "2 notes from Track 1, and left out 0. The tune went down an octave"),
    ("C0:0-480", "1 note from Track 1, and left out 0. The tune went up 2 octaves"),
  )
  tab = open_tab("/")
  open_tune(tab, one_track(played(notes)))
  expect tab.is_visible("Took {notice} to fit.")
}

test "the parts are listed, and the song grows to hold what's taken from the chosen bar" {
  (bar, taken) = each(("1", 32), ("30", 11))
  tab = open_tab("/")
  offer(tab, band())
  expect tab.texts(css(".parts label")) == ["Voice (40)", "Piano (3)"]
  tab.type("Start from bar", bar)
  tab.click("Open")
  expect tab.texts("Length") == ["{taken} bars"] and tab.value("Tempo") == "180"
  expect tab.is_visible("Took {taken} notes from Voice, and left out {40 - taken}.")
}

test "after a refused choice, another can be made" {
  tab = open_tab("/")
  open_tune(tab, band(), first_bar: "41")
  expect tab.texts(css("dialog [role=alert]"))
    == ["This part has no notes that start in the 32 bars from there."]
  tab.click("Piano (3)")
  expect tab.count(css("dialog [role=alert]")) == 0
  tab.type("Start from bar", "1")
  tab.click("Open")
  expect drawn_lead(tab) == ["G4@0+4"]
}

test "an exported lead comes back, the song as it was is put away, and one Undo restores it" {
  tab = open_tab("/")
  choose(tab, "Night Train")
  tab.click("Download MIDI")
  choose(tab, "Morning Market")
  tab.type("Tempo", "91")
  tab.click("Lead on the line")
  offer(tab, tab.downloads()[0].body)
  for label in ["Lead (27)", "Open"] { tab.click(label) }

  expect saved_song(tab) == Song { ..morning_market, tempo: 84, lead: Example.night.song().lead }
  expect tab.is_checked("Lead on the line") and figures(tab) == "0 102 10 4 20 8"
  before = Song { ..morning_market, tempo: 91, has_lead: false }
  expect earlier_songs(tab) == [before]
  tab.click("Undo")
  expect saved_song(tab) == before and earlier_songs(tab) == [before]
}

test "a refused file says why, and changes nothing" {
  other_bars =
    "Its bars aren’t all four quarter notes long. Only the first and last may be shorter."
  (bytes, reason) = each<(List<u8>, Text)>(
    (one_track(meters("3/4@0") + played(run)), other_bars),
    (one_track(meters("4/4@0 3/4@7680") + played(run + " C5:9120-10560")), other_bars),
    (one_track(meters("1/4@0 4/4@480 3/4@2400") + played(hymn + " C5:3840-4320")), other_bars),
    (one_track(meters("1/4@0 4/4@480 3/4@2880") + played(hymn)), other_bars),
    (plain_run()[..plain_run().size - 10], "It’s damaged, or has been cut short."),
    ("Twinkle, twinkle, little star".bytes, "It isn’t a Standard MIDI File."),
    (one_track(note("C2", 0, 480, channel: 10)), "It has no notes, apart from any drums."),
    (plain_run() + List.filled(1_048_576, u8(0)), "It’s over 1 MB."),
  )
  tab = open_worked_song()
  offer(tab, bytes)
  expect tab.is_visible("“tune.mid” can’t be opened. {reason}")
  expect_nothing_changed(tab)
}

test "a part that's too wide is refused, and changes nothing" {
  tab = open_worked_song()
  open_tune(tab, one_track(played("C2:0-480 C♯6:480-960")))
  expect tab.is_visible("No shift by octaves fits these notes between C2 and C6.")
  tab.click("Cancel")
  expect_nothing_changed(tab)
}

test "nothing is opened from what isn't a bar's number, and nothing by cancelling" {
  tab = open_worked_song()
  open_tune(tab, band(), first_bar: each("0", "", "1.5"))
  expect tab.is_visible("Enter a bar’s number, from 1.")
  for key in ["ctrl+z", "escape"] { tab.press_in("Cancel", key) }

  expect_nothing_changed(tab)
}

test "a tune goes into the song as another tab has left it" {
  tab = open_tab("/")
  offer(tab, plain_run())
  open_tab("/").type("Clearance", "7")
  tab.click("Open")
  expect saved_song(tab).clearance == 7 and saved_song(tab).lead.size == 5
  expect earlier_songs(tab) == [Song { ..morning_market, clearance: 7 }]
}
