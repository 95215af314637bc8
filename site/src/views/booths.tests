import test_tabs { css }
import ../helpers/fake_speaker { FakeSpeaker, listen }
import ../helpers/readings { drawn_awnings, drawn_lead, figures, late_stalls, saved_song }
import ../helpers/sample_songs { g4, one_note_song, small_song }
import ../helpers/steps { choose, open_song, press_keys, tick }
import ../music/notation { line }
import ../music/songs { Song }
import ../music/stalls { Stall }
import ../sound/speaker { Speaker }

with test_tabs, Speaker = FakeSpeaker {}

test "as each permit is withdrawn, a note takes the next gentlest way" {
  tab = open_song(small_song)
  tick(tab, "Tea", "Shorten a note")
  expect drawn_awnings(tab, 0)[0] == "C4@0"
  tick(tab, "Tea", "Move it an octave")
  expect drawn_awnings(tab, 0)[0] == "G4@0"
  tick(tab, "Tea", "Pick another chord note")
  expect drawn_awnings(tab, 0)[0] == "C5@0↑"
}

test "coming in late is a permit of its own, which is saved" {
  tab = open_song(one_note_song(g4(1, 8), [g4(1, 1)]))
  tick(tab, "Tea", "Come in late")
  expect drawn_awnings(tab, 0) == ["G3@0"]
  for label in ["Come in late", "Shorten a note", "Move it an octave", "Pick another chord note"] {
    tick(tab, "Tea", label)
  }

  tab.reload()
  expect drawn_awnings(tab, 0) == ["G4@1×0.875"] and figures(tab) == "0 0 1 0 0 0"
}

test "only the examples' pads may come in late, and a new stall may not" {
  (title, pad) = each(
    ("Morning Market", "Silk"),
    ("Night Train", "Lanterns"),
    ("Rush Hour", "Umbrellas"),
    ("An empty street", ""),
  )
  tab = open_song(small_song)
  choose(tab, title)
  tab.click("Open a stall")
  expect late_stalls(tab).join(" ") == pad
}

test "a new chord moves the stalls that follow it, and no others" {
  tab = open_song(Song { ..small_song, has_lead: false })
  tick(tab, "Silk", "Follow the chords")
  tab.type("Root of bar 1", "A")
  expect drawn_awnings(tab, 0)[0] == "C♯5@0" and drawn_awnings(tab, 1)[0] == "C5@5"
  tab.type("Chord of bar 1", "sus4")
  expect drawn_awnings(tab, 0)[0] == "D5@0"
}

test "a muted stall isn't drawn, counted or heard, and the others play their chosen sounds" {
  tab = open_song(small_song)
  tab.click("Mute Tea")
  tab.type("Sound of the lead", "Reed")
  tab.type("Sound of Silk", "Marimba")
  expect tab.count(css(".awning")) == 8 and figures(tab) == "0 3 0 0 2 3"
  tab.click("Play")
  listen(1300ms)
  expect Speaker.start.calls.map(call => call.args.tone.instrument) == [:reed, :reed, :marimba]
  tab.click("As written")
  expect figures(tab) == "5 8 0 0 0 0"
}

test "a shorter loop repeats more often" {
  tab = open_song(small_song)
  tab.type("Loop of Silk", "2 bars")
  expect tab.count(css("#market .cloth-1 .awning")) == 8
}

test "a person is told when a shorter loop erases notes, and Undo brings them back" {
  tab = open_song(small_song)
  tab.type("Loop of Fish", "1 bar")
  expect tab.is_visible("The shorter loop cut notes from Fish. Undo brings them back.")
  tab.click("Undo")
  expect drawn_awnings(tab, 2)[4..] == ["F3@8", "F3@9"]
}

test "after a trip to another length of loop, a person has all their notes or has been warned" {
  set_time_limit(120s)
  bar = "C4 . . . . . . . "
  notes = line(each(bar, bar.repeat(4), bar.repeat(3) + "D4", "C4" + " -".repeat(9)))
  tab = open_song(Song { ..small_song, stalls: [Stall { ..small_song.stalls[2], bars: 4, notes }] })
  for length in [each("1 bar", "2 bars", "8 bars"), "4 bars"] { tab.type("Loop of Fish", length) }

  saved = saved_song(tab)
  is_intact = notes.all(note => saved.stalls[0].notes.has(note))
  expect is_intact != tab.has_text(css("body"), "cut notes from Fish")
}

test "erasing the lead restores every note" {
  tab = open_song(small_song)
  tab.click("Erase the lead")
  expect figures(tab) == "0 11 0 0 0 0" and tab.is_disabled("Erase the lead")
}

test "new notes snap to the chosen key" {
  tab = open_song(Song { ..small_song, lead: [] })
  tab.type("Snap new notes to", "C major / A minor")
  press_keys(tab, "up up enter enter")
  expect drawn_lead(tab) == ["D5@0+1"]
}

test "a new stall takes a free color and is ready to write in, and there's room for six" {
  tab = open_song(small_song)
  tab.click("Remove Silk")
  for _ in 0..4 { tab.click("Open a stall") }

  expect tab.texts(css(".pen"))[2..] == ["Tea", "Fish", "Stall 2", "Stall 4", "Stall 5", "Stall 6"]
  expect tab.texts(css(".pen[aria-pressed=true]")) == ["Stall 6"]
  expect not tab.is_visible("Open a stall")
}

test "the pen stays with its stall as others go, and is put down if that one goes" {
  tab = open_song(small_song)
  tab.click("Write Silk")
  tab.click("Remove Tea")
  expect tab.texts(css(".pen[aria-pressed=true]")) == ["Silk"]
  tab.click("Remove Silk")
  expect tab.texts(css(".pen[aria-pressed=true]")) == ["Just look"]
  tab.click("Remove Fish")
  expect figures(tab) == "0 0 0 0 0 0"
}

test "a pen that was put down doesn't pick up a stall of the next song" {
  tab = open_song(small_song)
  tab.click("Write Silk")
  tab.click("Remove Silk")
  choose(tab, "Rush Hour")
  expect tab.texts(css(".pen[aria-pressed=true]")) == ["Just look"]
}

test "however its stall goes and its color comes back, the pen stays down" {
  tab = open_song(small_song)
  tab.click("Open a stall")
  expect tab.texts(css(".pen[aria-pressed=true]")) == ["Stall 4"]
  going = each("Remove Stall 4", "Undo", "Start from…|An empty street")
  coming = each(if going == "Undo" { "Redo" } else { "Undo" }, "Start from…|Morning Market")
  for label in "{going}|{coming}".split('|') { tab.click(label) }

  expect tab.count(css(".pen .cloth-3")) == 1
  expect tab.texts(css(".pen[aria-pressed=true]")) == ["Just look"]
}

test "typing a name is one step to undo" {
  tab = open_song(small_song)
  for name in ["", "N", "Noodles"] { tab.type("Name of stall 2", name) }

  expect tab.is_visible("Write Noodles")
  tab.click("Undo")
  expect tab.value("Name of stall 2") == "Silk"
}

test "a made-up tune goes on the line, and the stalls make way for it" {
  tab = open_song(Song { ..small_song, has_lead: false })
  tab.click("Make up a tune")
  expect drawn_lead(tab).size > 20 and figures(tab).starts_with("0 ")
}

test "a double click removes only one stall" {
  tab = open_song(small_song)
  tab.double_click("Remove Tea")
  expect drawn_awnings(tab, 1) == ["E5@5", "E5@6"]
    and tab.texts(css(".pen"))[2..] == ["Silk", "Fish"]
}
