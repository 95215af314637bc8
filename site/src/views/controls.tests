import test_tabs { BrowserTab, css, open_tab }
import ../helpers/readings { figures, number, saved_song }
import ../helpers/sample_songs { g4, one_note_song, small_song }
import ../helpers/steps { open_song, set_length }
import ../music/examples { morning_market }
import ../music/notation { chord }
import ../music/notes { Note }
import ../music/songs { Song }

with test_tabs

// Finds the place this far along a slider's track, which stops short by half a thumb at each end.
fn along(tab: BrowserTab, slider: Str, part: F64) -> (F64, F64) {
  box = tab.bounding_box(slider)
  (8.0 + (box.width - 16.0) * part, box.height / 2.0)
}

fn point_along(tab: BrowserTab, slider: Str, part: F64) {
  (x, y) = along(tab, slider, part)
  tab.point_at(slider, x, y)
}

fn drag_slider(tab: BrowserTab, slider: Str, path: [F64]) {
  point_along(tab, slider, path[0])
  tab.pointer_down()
  for part in path[1..] { point_along(tab, slider, part) }

  tab.pointer_up()
}

test "each of two drags of a slider is a step to undo" {
  tab = open_song(Song { ..small_song, clearance: 3 })
  drag_slider(tab, "Clearance", [3, 4, 5].map(semitones => F64(semitones) / 12.0))
  drag_slider(tab, "Clearance", [5, 7, 9].map(semitones => F64(semitones) / 12.0))
  expect tab.value("Clearance") == "9"
  tab.click("Undo")
  expect tab.value("Clearance") == "5"
  tab.click("Undo")
  expect tab.value("Clearance") == "3" and tab.is_disabled("Undo")
}

type Handling = drag | drag_off_the_end | swipe | tap | arrows

// Moves a slider toward the far side from where it is, so that its value always changes.
fn handle(tab: BrowserTab, slider: Str, handling: Handling) {
  (least, most) = (number(tab, slider, "min"), number(tab, slider, "max"))
  from = ((tab.value(slider).to_float() else panic("it's a number")) - least) / (most - least)
  way = if from < 0.5 { 1.0 } else { -1.0 }
  match handling {
    :drag => drag_slider(tab, slider, [from, from + 0.2 * way, from + 0.4 * way])
    :drag_off_the_end => drag_slider(tab, slider, [from, from + 0.2 * way, 0.5 + 0.7 * way])
    :swipe => {
      (x, y) = along(tab, slider, from)
      tab.finger_down(slider, x, y)
      for part in [0.2, 0.4] {
        tab.finger_move(slider, along(tab, slider, from + part * way).0, y)
      }

      tab.finger_up()
    }
    :tap => {
      (x, y) = along(tab, slider, from + 0.4 * way)
      tab.finger_down(slider, x, y)
      tab.finger_up()
    }
    :arrows => for _ in 0..2 {
      tab.press_in(slider, if way > 0.0 { "right" } else { "left" })
    }
  }
}

test "however a slider is handled, each press is a step to undo, and so is each run of arrows" {
  set_time_limit(5m)
  slider = each("Clearance", "Tempo")
  tab = open_song(small_song)
  var stops = List<Text>(), last: Handling? = none
  for first in Handling.all {
    for second in Handling.all {
      for handling in [first, second] {
        before = tab.value(slider)
        if handling != :arrows or last != :arrows { stops.push(before) }
        handle(tab, slider, handling)
        expect tab.value(slider) != before
        last = handling
      }
    }
  }

  for stop in stops.reversed() {
    tab.press("ctrl+z")
    expect tab.value(slider) == stop
  }

  expect tab.is_disabled("Undo")
}

const cut_warning = "The shorter song cut notes from the lead. Undo brings them back."

test "added bars repeat the chords and have no lead, and taking them off again costs nothing" {
  tab = open_tab("/")
  set_length(tab, 12)
  chords = morning_market.progression + ["Cmaj", "Gmaj", "Amin", "Emin"].map(chord)
  expect saved_song(tab) == Song { ..morning_market, progression: chords }
  expect figures(tab) == "0 177 7 5 22 5" and tab.value("Chord of bar 12") == "minor"
  tab.reload()
  expect tab.texts("Length") == ["12 bars"]
  set_length(tab, 8)
  expect saved_song(tab) == morning_market and not tab.is_visible(cut_warning)
}

test "the keyboard sets only the length that's picked, and none of those on the way" {
  tab = open_song(one_note_song(g4(1, 1), [g4(185, 192)], bars: 32))
  tab.press_in("Length", "enter")
  for key in ["home", "down", "2", "4", "enter"] { tab.press(key) }

  expect saved_song(tab) == one_note_song(g4(1, 1), [g4(185, 192)], bars: 24)
  tab.click("Undo")
  expect tab.texts("Length") == ["32 bars"] and tab.is_disabled("Undo")
}

test "a person is warned just when a shorter song costs the lead a note, or part of one" {
  (last, left) = each<(Note, List<Note>)>(
    (g4(71, 72), [g4(71, 72)]),
    (g4(71, 73), [g4(71, 72)]),
    (g4(73, 73), []),
  )
  before = Song { ..one_note_song(g4(1, 64), [last], bars: 12), has_lead: each(true, false) }
  tab = open_song(before)
  set_length(tab, 9)
  expect saved_song(tab) == Song { ..before, progression: before.progression[..9], lead: left }
  expect tab.is_visible(cut_warning) == (left != [last])
  tab.click("Undo")
  expect saved_song(tab) == before
}

test "the pen's cursor goes when the song is shortened from under it" {
  set_time_limit(120s)
  tab = open_song(small_song)
  set_length(tab, 9)
  tab.focus(css("#market"))
  for key in ("up up" + " right".repeat(80)).words() { tab.press(key) }

  expect tab.texts(css(".caption")) == ["C♯5 in bar 9, eighth 8"]
  for key in ["enter", "ctrl+z", "enter", "enter"] { tab.press(key) }

  expect tab.count(css(".cursor")) == 0 and saved_song(tab) == small_song
}
