// Start from… and opening a tune replace the song, and mustn't cost anyone their saved work.
import test_tabs { BrowserTab, css, open_tab }
import ./helpers { FakeSpeaker, choose, click_at, drawn_lead, earlier_songs, open_tune, saved_song }
import ./music/examples { morning_market }
import ./music/songs { Song }
import ./sound/speaker { Speaker }
import ./tunes/samples { plain_run }
import ./views/tools { no_room }

with test_tabs, Speaker = FakeSpeaker {}

const at_91 = Song { ..morning_market, tempo: 91 }

test "with no room, a change that couldn't be saved doesn't let the saved song be replaced" {
  set_time_limit(120s)
  tab = open_tab("/")
  tab.type("Tempo", "91")
  tab.set_storage_full(true)
  choose(tab, "An empty street")
  expect tab.is_visible(no_room)
  click_at(tab, 28.5, "G4")
  lead = drawn_lead(tab)
  expect lead.has("G4@28+1") and tab.has_text(css("body"), "couldn't be saved")
  if each(true, false) {
    choose(tab, "An empty street")
  } else {
    open_tune(tab, plain_run())
    expect tab.texts(css("dialog [role=alert]")) == [no_room]
  }

  expect saved_song(tab) == at_91 and earlier_songs(tab) == [] and drawn_lead(tab) == lead
  tab.reload()
  expect tab.value("Tempo") == "91" and drawn_lead(tab) == lead.filter(note => note != "G4@28+1")
}
