import json
import random
import test_tabs { css, open_tab }
import ../helpers/fake_speaker { FakeSpeaker }
import ../helpers/readings { drawn_awnings, drawn_lead, figures, saved_song }
import ../helpers/sample_songs { g4, one_note_song, small_song, spans }
import ../helpers/steps { click_at, drag, open_song, point_at, press_keys, spot }
import ../music/examples { Example, morning_market }
import ../music/notation { line, pitch }
import ../music/pitches
import ../music/songs { Song }
import ../music/stalls { Stall }
import ../rules/folding { Permits }
import ../sound/speaker { Speaker }

with test_tabs, Speaker = FakeSpeaker {}

test "a drawn lead note is heard, the stalls make way for it, and one Undo takes it back" {
  tab = open_song(small_song)
  drag(tab, [(8.5, "G3"), (9.5, "G3")])
  expect drawn_lead(tab) == ["D5@2+2", "C5@4+3", "G3@8+2"] and figures(tab) == "0 2 1 1 2 5"
  expect Speaker.start.calls.map(call => call.args.tone.pitch) == [55]
  tab.click("Undo")
  expect drawn_lead(tab) == ["D5@2+2", "C5@4+3"] and tab.is_disabled("Undo")
}

test "a note is moved by its middle, stretched by its end and erased by a click" {
  tab = open_song(small_song)
  drag(tab, [(3.3, "D5"), (1.3, "G5")])
  drag(tab, [(6.8, "C5"), (9.5, "C5")])
  expect drawn_lead(tab) == ["G5@0+2", "C5@4+6"]
  drag(tab, [(0.5, "G5"), (0.5, "G5")])
  expect drawn_lead(tab) == ["C5@4+6"]
}

test "a stall is written in only once it's chosen" {
  tab = open_song(small_song)
  tab.click("Just look")
  drag(tab, [(9.5, "A3"), (9.5, "A3")])
  expect tab.is_disabled("Undo")
  tab.click("Write Silk")
  drag(tab, [(9.5, "A3"), (9.5, "A3")])
  drag(tab, [(5.3, "E5"), (5.3, "E5")])
  expect drawn_awnings(tab, 1) == ["E5@6", "A3@9"]
}

test "Escape abandons a drag" {
  tab = open_song(small_song)
  point_at(tab, 2.5, "D5")
  tab.pointer_down()
  expect drawn_lead(tab) == ["D5@2+2", "C5@4+3"]
  point_at(tab, 20.5, "D5")
  expect drawn_lead(tab) == ["C5@4+3", "D5@20+2"]
  tab.press("escape")
  tab.pointer_up()
  expect drawn_lead(tab) == ["D5@2+2", "C5@4+3"] and tab.is_disabled("Undo")
}

test "a second finger is ignored, and a canceled touch writes nothing" {
  tab = open_song(small_song)
  (x, y) = spot(tab, 10.5, "C5")
  tab.finger_down(css("#market"), x, y)
  tab.finger_down(css("#market"), x + 100.0, y, finger: 2)
  tab.finger_up(finger: 2)
  expect drawn_lead(tab) == ["D5@2+2", "C5@4+3", "C5@10+1"]
  tab.cancel_touch()
  expect drawn_lead(tab) == ["D5@2+2", "C5@4+3"]
}

test "the keyboard can draw, stretch, move and erase" {
  tab = open_song(small_song)
  press_keys(tab, "up up enter right enter")
  expect drawn_lead(tab)[0] == "C♯5@0+2"
  press_keys(tab, "shift+enter left enter enter down enter")
  expect drawn_lead(tab)[0] == "C5@0+1"
  press_keys(tab, "enter enter")
  expect drawn_lead(tab) == ["D5@2+2", "C5@4+3"]
}

test "in a small window, the keyboard's cursor stays in sight, even with the mouse at rest there" {
  set_time_limit(120s)
  tab = open_song(small_song)
  tab.resize(360, 240)
  tab.focus(css("#market"))
  point_at(tab, 0.5, "C4")
  legs = [
    ("right", 24, "C4 in bar 4"),
    ("up", 24, "C6 in bar 4"),
    ("left", 24, "C6 in bar 1"),
    ("down", 48, "C2 in bar 1"),
  ]
  for (key, count, place) in legs {
    for _ in 0..count { tab.press(key) }

    expect tab.texts(css(".caption")) == ["{place}, eighth 1"]
    (cursor, frame) = (tab.bounding_box(css(".cursor")), tab.bounding_box(css("#scroller")))
    expect frame.x <= cursor.x and cursor.x + cursor.width <= frame.x + frame.width
    expect 0.0 <= cursor.y and cursor.y + cursor.height <= 240.0
  }
}

test "a shortened awning is stretched by its cloth's end, with the pointer or the keyboard" {
  tab = open_song(one_note_song(g4(9, 16), [g4(15, 16)]))
  tab.click("Write Tea")
  expect drawn_awnings(tab, 0) == ["G4@8×0.75"]
  if each(true, false) {
    drag(tab, [(13.8, "G4"), (11.5, "G4")])
  } else {
    press_keys(tab, "up" + " down".repeat(5) + " right".repeat(13) + " shift+enter left left enter")
  }

  expect saved_song(tab).stalls[0].notes == [g4(9, 12)]
}

test "a gesture ends when another tab changes the song under it" {
  tab = open_song(small_song)
  press_keys(tab, "up right right right right enter")
  tab.store(each(:local, :unsent), "song", json.encode(Song { ..small_song, lead: [] }))
  press_keys(tab, "right")
  expect drawn_lead(tab) == []
}

test "writing in a lead that's switched off puts it back" {
  tab = open_song(small_song)
  tab.click("Lead on the line")
  press_keys(tab, "up enter enter")
  expect tab.is_checked("Lead on the line") and drawn_lead(tab) == ["C5@0+1", "D5@2+2", "C5@4+3"]
}

// Gives the way in a straight line from each corner to the next, through every row and eighth.
// A corner is an eighth, counted from 1, and a pitch.
fn straight(corners: [(Int, Str)]) -> List<(F64, Text)> {
  var way: List<(F64, Text)> = [(F64(corners[0].0) - 0.7, corners[0].1)]
  for i in 1..corners.size {
    (from, to) = (corners[i - 1], corners[i])
    (across, up) = (to.0 - from.0, pitch(to.1) - pitch(from.1))
    moves = max(across.abs(), up.abs())
    for move in 1..=moves {
      eighth = from.0 + across * move / moves
      way.push((F64(eighth) - 0.7, pitches.name(pitch(from.1) + up * move / moves)))
    }
  }

  way
}

test "a part's last note is dragged across others, and harms none of them" {
  set_time_limit(120s)
  tab = open_tab("/")
  drag(tab, straight([(59, "D5"), (29, "G4")]))
  others = morning_market.lead[..morning_market.lead.size - 1]
  expect saved_song(tab).lead == (others + [g4(29, 32)]).sorted_by(note => note.start)
  for label in ["As written", "Write Mangoes"] { tab.click(label) }

  drag(tab, straight([(8, "C5"), (2, "G5")]))
  expect saved_song(tab).stalls[1].notes == line("G4 C5+G5 E5 G5 E5 C5 E5")
}

test "the keyboard takes a note across another, and leaves that one alone" {
  tab = open_song(Example.empty.song())
  for (steps, name) in [(0.5, "C4"), (2.5, "E4"), (4.5, "G4")] { click_at(tab, steps, name) }

  press_keys(tab, "enter up up left left left enter")
  expect spans(saved_song(tab).lead) == "C4:1-1 A4:2-2 E4:3-3"
}

test "a note that covers two others on its way leaves them both" {
  tab = open_song(Song { ..Example.empty.song(), lead: line("C4 . . . D4 E4 . . | G4 - . . C5") })
  drag(tab, straight([(9, "G4"), (9, "A4"), (2, "A4")]))
  expect spans(saved_song(tab).lead) == "C4:1-1 A4:2-3 D4:5-5 E4:6-6 C5:13-13"
}

test "where a note is let go settles the result, whatever it passed on the way" {
  set_time_limit(120s)
  notes = line("E4 G4 E4 G4 . C4 - D4")
  stall = Stall { ..small_song.stalls[0], bars: 1, notes, follows_chords: false }
  before = Song { ..small_song, lead: notes, stalls: [stall] }
  tab = open_tab("/")
  tab.store(:unsent, "song", json.encode(before))
  for label in ["As written", each("Write the lead", "Write Tea")] { tab.click(label) }

  // They're the last note, the body and the end of the one before it, and an empty cell.
  grips: List<(F64, Text)> = [(7.3, "D4"), (5.3, "C4"), (6.8, "C4"), (4.5, "A4")]
  var dice = random.new(1)
  for turn in 0..12 {
    way = List.filled_by(4, _ => (F64(dice.below(8)) + 0.5, pitches.name(64 + dice.below(4))))
    from = grips[turn % grips.size]
    var results = List<Song>()
    for rest in [way, way[3..]] {
      drag(tab, [from] + rest)
      results.push(saved_song(tab))
      tab.press("ctrl+z")
    }

    expect results[0] == results[1] and saved_song(tab) == before
  }
}

test "a note that's nudged, and snaps back, changes no bar and leaves no step to undo" {
  tab = open_tab("/")
  for label in ["Lead on the line", "Write Silk"] { tab.click(label) }

  if each(true, false) {
    drag(tab, straight([(12, "D4"), (12, "E♭4")]))
  } else {
    press_keys(tab, "up" + " down".repeat(10) + " right".repeat(8) + " enter up enter")
  }

  expect saved_song(tab) == Song { ..morning_market, has_lead: false }
  tab.click("Undo")
  expect tab.is_checked("Lead on the line") and tab.is_disabled("Undo")
}

test "a note that snaps back to its pitch, but later in its bar, moves as if it were dragged level" {
  tab = open_tab("/")
  for label in ["Lead on the line", "Write Mangoes"] { tab.click(label) }

  drag(tab, straight([(11, "D5"), (12, "E♭5")]))
  song = saved_song(tab)
  expect song.stalls[1].notes == line("G4 C5 . E5+G5 E5 C5 E5 C5")
  played = spans(song.stalls[1].lay_out(song.progression))
  expect ["E5:4-4", "D5:12-12", "F5:36-36", "F5:52-52"].all(note => played.contains(note))
}

test "while the train is far off, an awning isn't found where it will fold to" {
  set_time_limit(120s)
  song = Song { ..one_note_song(g4(41, 42), [g4(41, 42)], permits: Permits {}), tempo: 50 }
  tab = open_song(song)
  tab.set_frame_rate(4)
  for label in ["Write Tea", "Play"] { tab.click(label) }

  point_at(tab, 40.5, "G3")
  expect tab.texts(css(".caption")) == ["G3 in bar 6, eighth 1"]
  click_at(tab, 40.5, "G3")
  expect spans(saved_song(tab).stalls[0].notes) == "G3:41-41 G4:41-42"
  for label in ["Stop", "Undo"] { tab.click(label) }

  expect saved_song(tab) == song
  click_at(tab, 40.5, "G3")
  expect saved_song(tab).stalls[0].notes == []
}

test "a click on an empty cell erases a note that's where the new one would snap to" {
  tab = open_tab("/")
  for label in ["As written", "Write Silk"] { tab.click(label) }

  click_at(tab, 3.5, "F4")
  expect spans(saved_song(tab).stalls[0].notes) == "C5:1-8"
}
