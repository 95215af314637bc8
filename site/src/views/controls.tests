import test_tabs { BrowserTab }
import ../helpers { open_song, small_song }
import ../music/songs { Song }

with test_tabs

// Puts the pointer this far along a slider's track, which stops short by half a thumb at each end.
fn point_along(tab: BrowserTab, slider: Str, part: F64) {
  box = tab.bounding_box(slider)
  tab.point_at(slider, 8.0 + (box.width - 16.0) * part, box.height / 2.0)
}

fn drag(tab: BrowserTab, slider: Str, path: [F64]) {
  point_along(tab, slider, path[0])
  tab.pointer_down()
  for part in path[1..] { point_along(tab, slider, part) }

  tab.pointer_up()
}

test "each of two drags of a slider is a step to undo" {
  tab = open_song(Song { ..small_song, clearance: 3 })
  drag(tab, "Clearance", [3, 4, 5].map(semitones => F64(semitones) / 12.0))
  drag(tab, "Clearance", [5, 7, 9].map(semitones => F64(semitones) / 12.0))
  expect tab.value("Clearance") == "9"
  tab.click("Undo")
  expect tab.value("Clearance") == "5"
  tab.click("Undo")
  expect tab.value("Clearance") == "3" and tab.is_disabled("Undo")
}
