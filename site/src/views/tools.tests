import json
import test_tabs { BrowserTab, css, open_blank_tab, open_tab, wait }
import ../helpers/readings { earlier_songs, saved_song }
import ../helpers/sample_songs { full_song, small_song }
import ../helpers/steps { choose, open_song }
import ../music/examples { Example }

with test_tabs

const entry = ".earlier [role=menuitem]"

// The top entry is at place 1.
fn choose_entry(tab: BrowserTab, place: Int) { choose(tab, css("{entry}:nth-of-type({place})")) }

fn listed(tab: BrowserTab) -> List<Text> {
  tab.click("Start from…")
  entries = tab.texts(css(entry))
  expect tab.is_visible("Earlier songs") == not entries.is_empty()
  tab.press("escape")
  entries
}

fn saved_tempos(tab: BrowserTab) -> List<Int> { earlier_songs(tab).map(song => song.tempo) }

fn put_away_at_tempo(tab: BrowserTab, tempo: Int) {
  tab.type("Tempo", "{tempo}")
  choose(tab, "Night Train")
}

test "a replaced song outlasts a reload, until ten others have been put away" {
  set_time_limit(120s)
  tab = open_tab("/")
  put_away_at_tempo(tab, 91)
  choose(tab, "Rush Hour")
  tab.reload()
  expect listed(tab).size == 1
  choose_entry(tab, 1)
  expect saved_song(tab) == Song { ..examples.morning_market, tempo: 91 } and listed(tab).size == 1
  for tempo in 92..=101 { put_away_at_tempo(tab, tempo) }

  expect listed(tab).size == 10 and saved_tempos(tab) == [101, 100, 99, 98, 97, 96, 95, 94, 93, 92]
  choose_entry(tab, 10)
  expect tab.value("Tempo") == "92" and saved_tempos(tab).last() == 92
}

test "no built-in song is listed, and nor is one that's been changed back into one" {
  tab = open_tab("/")
  expect listed(tab) == []
  for tempo in ["91", "104"] { tab.type("Tempo", tempo) }

  for example in Example.all.reversed() { choose(tab, example.title) }

  expect listed(tab) == []
}

test "an entry shows its stalls' names, and the reader's own date and time when it was put away" {
  tab = open_blank_tab()
  tab.set_time_zone("Asia/Tokyo")
  tab.store(:local, "song", json.encode(small_song))
  tab.visit("/")
  choose(tab, "An empty street")
  wait(5m)
  tab.click("Open a stall")
  choose(tab, "An empty street")
  wait(6h)
  tab.click("Remove Stall 1")
  choose(tab, "Night Train")
  expect listed(tab) == [
    "No stalls Mar 2, 2027, 12:05 AM",
    "Stall 1, Stall 2 Mar 1, 2027, 6:05 PM",
    "Tea, Silk, Fish Mar 1, 2027, 6:00 PM",
  ]
}

test "an entry opens exactly as it was, and stays, and the song that it replaces goes on top" {
  var mine = Song { ..full_song, has_lead: false, snap_to: none }
  mine.stalls[1].is_muted = true
  tab = open_song(mine)
  choose(tab, "Night Train")
  tab.type("Tempo", "60")
  choose_entry(tab, 1)
  expect saved_song(tab) == mine and saved_tempos(tab) == [60, 150]

  // It's open already, so nothing is replaced.
  choose_entry(tab, 2)
  expect saved_tempos(tab) == [60, 150]
  wait(1m)
  choose_entry(tab, 1)
  expect tab.value("Tempo") == "60" and saved_tempos(tab) == [150, 60]
  expect listed(tab)[0].ends_with("9:01 AM")
}

test "opening an entry can be undone, and Undo and Redo leave the list alone" {
  tab = open_song(small_song)
  choose(tab, "Night Train")
  tab.type("Tempo", "60")
  choose_entry(tab, 1)
  before = listed(tab)
  steps = [
    ("Undo", "60"), ("Undo", "84"), ("Undo", "120"), ("Redo", "84"), ("Redo", "60"),
    ("Redo", "120"),
  ]
  for (button, tempo) in steps {
    wait(1m)
    tab.click(button)
    expect tab.value("Tempo") == tempo and listed(tab) == before and saved_tempos(tab) == [60, 120]
  }
}

test "the oldest of ten opens even as the song that it replaces takes the last room" {
  set_time_limit(120s)
  tab = open_tab("/")
  for tempo in 91..=100 { put_away_at_tempo(tab, tempo) }

  tab.type("Tempo", "101")
  choose_entry(tab, 10)
  expect saved_song(tab) == Song { ..examples.morning_market, tempo: 91 }
  expect saved_tempos(tab) == [101, 100, 99, 98, 97, 96, 95, 94, 93, 92]
  choose(tab, "Night Train")
  expect saved_tempos(tab)[0] == 91
}

test "two tabs share one list, and neither loses what the other put away" {
  (first, second) = (open_tab("/"), open_tab("/"))
  put_away_at_tempo(first, 91)
  missed = first.stored(:unsent, "earlier_songs")
  put_away_at_tempo(second, 92)
  expect saved_tempos(first) == [92, 91] and listed(first).size == 2

  // This is as if the other tab had saved so lately that this one hadn't heard yet.
  first.store(
    :unsent,
    "earlier_songs",
    missed?.replace(`"tempo":91`, `"tempo":70`),
    is_heard: false,
  )
  put_away_at_tempo(first, 93)
  expect saved_tempos(second) == [93, 70] and listed(second).size == 2
}

test "a saved song isn't replaced if there's no room to put it away" {
  tab = open_tab("/")
  put_away_at_tempo(tab, 91)
  tab.type("Tempo", "92")
  tab.set_storage_full(true)
  choose(tab, "Rush Hour")
  expect tab.has_text(css("body"), "no room in this browser to put your song away")
  expect tab.value("Tempo") == "92" and listed(tab).size == 1
  tab.set_storage_full(false)
  put_away_at_tempo(tab, 93)
  expect tab.value("Tempo") == "84" and saved_tempos(tab) == [93, 91]
}

test "a browser that can save nothing still starts from any song, and lists what it replaced" {
  tab = open_tab("/")
  tab.set_storage_full(true)
  choose(tab, "Rush Hour")
  for tempo in [91, 92] { put_away_at_tempo(tab, tempo) }

  expect tab.value("Tempo") == "84" and listed(tab).size == 2
  choose_entry(tab, 2)
  expect tab.value("Tempo") == "91" and tab.has_text(css("body"), "couldn't be saved")
}
