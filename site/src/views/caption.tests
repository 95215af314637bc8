import test_tabs { BrowserTab, css }
import ../helpers/sample_songs { g4, one_note_song, small_song }
import ../helpers/steps { open_song, point_at }
import ../music/notation { line }
import ../music/stalls { Stall }
import ../rules/folding { Permits }

with test_tabs

fn story(tab: BrowserTab, steps: F64, pitch: Str) -> Text {
  point_at(tab, steps, pitch)
  tab.texts(css(".caption"))[0]
}

test "pointing at an awning says what it does, and why it does nothing gentler" {
  tab = open_song(small_song)
  expect story(tab, 0.5, "C5")
    == "Tea: C5 in bar 1 is 2 semitones from the lead’s D5."
      + " To make way, it is shortened from 4 eighths to 2."
  expect story(tab, 4.5, "C4")
    == "Tea: C5 in bar 1 is right on the lead’s C5."
      + " To make way, it moves down an octave to C4. Shortening costs over half of it."
  expect story(tab, 5.5, "E5")
    == "Silk: C5 in bar 1 is right on the lead’s C5."
      + " To make way, it moves up to the chord’s E5."
      + " Shortening costs over half of it. It may not change octave."
  expect story(tab, 5.5, "B4")
    == "Fish: B4 in bar 1 is 1 semitone from the lead’s C5."
      + " To make way, it is dropped."
      + " Shortening costs over half of it. It may not change octave. It may not change note."
  expect story(tab, 8.5, "F3") == "Fish: F3 in bar 2 is clear of the lead, and plays as written."
}

test "pointing at a late awning, or at its outline, names the note that it waits for" {
  tab = open_song(one_note_song(g4(1, 8), line("G4 A4 C5")))
  expect story(tab, each(0.5, 5.5), "G4")
    == "Tea: G4 in bar 1 is 2 semitones from the lead’s A4."
      + " To make way, it comes in late by 2 eighths."
}

test "a note that comes in very late says why it does nothing gentler" {
  permits = Permits { late: true, octave: false, chord_note: false }
  expect story(open_song(one_note_song(g4(1, 8), [g4(3, 5)], permits: permits)), 6.5, "G4")
    == "Tea: G4 in bar 1 is right on the lead’s G4. To make way, it comes in late by 5 eighths."
      + " Shortening or coming in late costs over half of it."
      + " It may not change octave. It may not change note."
}

test "a note that's moved says why it didn't come in late" {
  (permits, reason) = each(
    (Permits { late: true }, "Shortening or coming in late costs over half of it."),
    (
      Permits { late: true, shorten: false },
      "It may not be shortened. Coming in late costs over half of it.",
    ),
    (Permits {}, "Shortening costs over half of it. It may not come in late."),
    (Permits { shorten: false }, "It may not be shortened or come in late."),
  )
  expect story(open_song(one_note_song(g4(1, 8), [g4(1, 5)], permits: permits)), 6.5, "G3")
    == "Tea: G4 in bar 1 is right on the lead’s G4. To make way, it moves down an octave to G3. {reason}"
}

test "there's room for a long story, so the page doesn't jump" {
  set_time_limit(120s)
  permits = Permits { late: true, shorten: false, octave: false, chord_note: false }
  var song = one_note_song(g4(1, 16), line("A♭5" + " -".repeat(12)), permits: permits)
  song.clearance = 12
  song.stalls[0].name = "Paper umbrellas"
  song.stalls[0].notes[0].pitch += 1
  tab = open_song(song)
  for width in [360, 420, 760, 1260, 1460] {
    tab.resize(width, 900)
    expect story(tab, 1.5, "C4") == "C4 in bar 1, eighth 2"
    height = tab.bounding_box(css(".caption")).height
    expect story(tab, 1.5, "A♭4").contains("comes in late by 13 eighths. It may not be shortened.")
    expect (width, tab.bounding_box(css(".caption")).height) == (width, height)
  }
}

test "pointing anywhere else names the place" {
  tab = open_song(small_song)
  expect story(tab, 2.5, "D5") == "Lead: D5 in bar 1, eighth 3"
  expect story(tab, 63.5, "C6") == "C6 in bar 8, eighth 8"
}

test "of two awnings on a cell, it's the chosen stall's, or else the last that isn't muted" {
  var song = one_note_song(g4(1, 2), [], permits: Permits {})
  song.stalls.push(Stall { ..song.stalls[0], name: "Figs", cloth: 1 })
  (labels, stall) = each<(List<Text>, Text)>(
    (["Just look"], "Figs"),
    (["Write Tea"], "Tea"),
    (["Just look", "Mute Figs"], "Tea"),
  )
  tab = open_song(song)
  for label in labels { tab.click(label) }

  expect story(tab, 0.5, "G4") == "{stall}: G4 in bar 1 is clear of the lead, and plays as written."
}
