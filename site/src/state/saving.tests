// The open song is saved in the browser, and one that an earlier build saved still opens.
import json
import test_tabs { BrowserTab, TabStorageArea, css, open_blank_tab, open_tab }
import ../helpers/readings { drawn_awnings, drawn_lead, figures, late_stalls, stalls_with }
import ../helpers/sample_songs { g4, one_note_song, small_song }
import ../helpers/steps { choose, open_song, press_keys }

with test_tabs

test "the song outlasts a reload" {
  tab = open_song(small_song)
  tab.type("Clearance", "0")
  tab.reload()
  expect figures(tab) == "0 8 0 1 2 0"
}

test "Undo can't erase another tab's work" {
  tab = open_song(small_song)
  tab.type("Clearance", "5")
  open_tab("/").type("Clearance", "7")
  expect tab.value("Clearance") == "7" and tab.is_disabled("Undo")
}

test "the page goes on working when it can't save" {
  tab = open_song(small_song)
  tab.set_storage_full(true)
  tab.type("Clearance", "12")
  expect tab.is_visible("12 semitones") and tab.has_text(css("body"), "couldn't be saved")
}

test "a saved song that can't be read gives way to the first example" {
  tab = open_song(small_song)
  tab.store(:local, "song", `{"tempo": 0}`)
  tab.reload()
  expect tab.is_visible("3 semitones")
}

const unreadable_warning = "The song that’s saved in this browser can’t be read"

test "a person is told that their song can't be read, before a change takes its place" {
  area: TabStorageArea = each(:local, :unsent)
  text = each("", "\{", json.encode(small_song).replace(`"stet_version":2`, `"stet_version":3`))
  tab = open_tab("/")
  expect not tab.has_text(css("main"), unreadable_warning)
  tab.store(area, "song", text)
  tab.reload()
  expect tab.has_text(css("main"), unreadable_warning) and tab.stored(area, "song") == text
  tab.type("Clearance", "5")
  expect not tab.has_text(css("main"), unreadable_warning)
  tab.reload()
  expect tab.value("Clearance") == "5" and not tab.has_text(css("main"), unreadable_warning)
}

// Opens a song as the first version of the page saved it. Its first stall's cloth is 3.
fn open_old_song(second_cloth: Int) -> BrowserTab {
  chords = List.filled(8, Text(`{"root":0,"quality":"major"}`)).join(",")
  saved = """
    \{"tempo":90,"progression":[{chords}],"snap_to":7,"lead":[\{"start":2,"end":4,"pitch":74}],
    "lead_instrument":"reed","has_lead":false,"clearance":4,"stalls":[
    \{"name":"Tea","cloth":3,"instrument":"keys","bars":8,"notes":[\{"start":1,"end":2,"pitch":60}]},
    \{"name":"Silk","cloth":{second_cloth},"instrument":"keys","bars":8,"notes":[]}]}
    """
  tab = open_blank_tab()
  tab.store(:local, "song", saved)
  tab.visit("/")
  tab
}

test "a song that the first version saved opens as it was" {
  tab = open_old_song(1)
  expect ["Tempo", "Clearance"].map(slider => tab.value(slider)) == ["90", "4"]
  expect drawn_awnings(tab, 3) == ["C4@1"] and drawn_lead(tab) == []
  tab.click("Lead on the line")
  tab.reload()
  expect drawn_awnings(tab, 3) == ["C4@1"] and drawn_lead(tab) == ["D5@2+2"]
}

test "a song in the legacy slot opens, and is left there for a rollback to find" {
  tab = open_blank_tab()
  tab.store(:local, "song", json.encode(small_song))
  tab.visit("/")
  expect figures(tab) == "0 4 1 1 2 3"
  tab.type("Clearance", "0")
  tab.reload()
  expect figures(tab) == "0 8 0 1 2 0" and tab.stored(:local, "song") == json.encode(small_song)
}

// This was saved before a note could come in late.
const old_morning_market: [u8] = embed "morning_market_before_late.json"

test "Morning Market comes in late if it's opened afresh, but not if it was saved before" {
  tab = open_tab("/")
  tab.store(:unsent, "song", old_morning_market.utf8())
  tab.reload()
  expect late_stalls(tab) == [] and figures(tab) == "0 105 5 7 22 5"
  choose(tab, "Morning Market")
  expect late_stalls(tab) == ["Silk"] and figures(tab) == "0 105 7 5 22 5"
  expect drawn_awnings(tab, 0).has("E4@28×0.5") and drawn_awnings(tab, 0).has("E4@44×0.5")
}

test "no stall rings in a song that was saved before there was a switch" {
  tab = open_tab("/")
  tab.store(:unsent, "song", old_morning_market.utf8())
  tab.reload()
  expect stalls_with(tab, "Let ring") == [] and not tab.has_text(css("main"), unreadable_warning)
}

test "old stalls that shared a cloth each get their own, so the pen writes in the chosen one" {
  tab = open_old_song(3)
  tab.click("Write Silk")
  press_keys(tab, "up enter enter")
  expect tab.texts(css(".pen[aria-pressed=true]")) == ["Silk"]
  expect drawn_awnings(tab, 0) == ["C4@1"] and drawn_awnings(tab, 1) == ["C5@0"]
}

test "a song that's saved now is refused if two of its stalls share a cloth" {
  tab = open_song(small_song)
  expect tab.is_visible("Write Fish")
  tab.store(:local, "song", json.encode(small_song).replace(`"cloth":2`, `"cloth":0`))
  tab.reload()
  expect tab.is_visible("Write Mangoes") and not tab.is_visible("Write Fish")
}

test "a saved song is refused if its lead runs past its end" {
  tab = open_song(one_note_song(g4(1, 1), [g4(95, 96)], bars: 12))
  expect drawn_lead(tab) == ["G4@94+2"]
  tab.store(:local, "song", tab.stored(:local, "song")?.replace(`"end":96`, `"end":97`))
  tab.reload()
  expect tab.has_text(css("main"), unreadable_warning)
}
