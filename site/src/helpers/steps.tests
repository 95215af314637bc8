// The things that a person does on the page.
import json
import test_tabs { BrowserTab, css, open_blank_tab, open_tab }
import ../music/examples { morning_market }
import ../music/notation
import ../music/songs { Song }
import ./readings { earlier_songs, saved_song }

// A blank tab can't be given :unsent storage, so the song is left in the legacy slot.
pub fn open_song(song: Song) -> BrowserTab {
  tab = open_blank_tab()
  tab.store(:local, "song", json.encode(song))
  tab.visit("/")
  tab
}

pub fn choose(tab: BrowserTab, target: Str) {
  tab.click("Start from…")
  tab.click(target)
}

pub fn offer(tab: BrowserTab, bytes: [u8]) {
  tab.add_file("tune.mid", "audio/midi", bytes)
  tab.type(css("input[type=file]"), "tune.mid")
}

pub fn open_tune(tab: BrowserTab, bytes: [u8], first_bar: Str = "1") {
  offer(tab, bytes)
  tab.type("Start from bar", first_bar)
  tab.click("Open")
}

pub fn set_length(tab: BrowserTab, bars: Int) {
  tab.click("Length")
  tab.click(css("[role=option]", text: "{bars} bars"))
}

// Flips a switch or a permit in a stall's booth.
pub fn tick(tab: BrowserTab, stall: Str, label: Str) {
  tab.click(css("[aria-label={stall}] label", text: label))
}

// Finds a place in the market, which has 8 steps to a sign, and 49 rows with a row's margin.
pub fn spot(tab: BrowserTab, steps: F64, pitch: Str) -> (F64, F64) {
  market = tab.bounding_box(css("#market"))
  step_count = F64(8 * tab.count(css(".sign")))
  (market.width * steps / step_count, market.height * (85.5 - F64(notation.pitch(pitch))) / 51.0)
}

pub fn point_at(tab: BrowserTab, steps: F64, pitch: Str) {
  (x, y) = spot(tab, steps, pitch)
  tab.point_at(css("#market"), x, y)
}

// Presses at the first of these places, passes through the others and lets go at the last.
pub fn drag(tab: BrowserTab, way: [(F64, Text)]) {
  point_at(tab, way[0].0, way[0].1)
  tab.pointer_down()
  for (steps, pitch) in way[1..] { point_at(tab, steps, pitch) }

  tab.pointer_up()
}

pub fn click_at(tab: BrowserTab, steps: F64, pitch: Text) { drag(tab, [(steps, pitch)]) }

// Each word is a key, which is pressed in the market.
pub fn press_keys(tab: BrowserTab, keys: Str) {
  for key in keys.words() { tab.press_in(css("#market"), key) }
}

// Its song is one that would be put away, and it has a step to undo and one to redo.
pub fn open_worked_song() -> BrowserTab {
  tab = open_tab("/")
  tab.type("Tempo", "91")
  for label in ["Lead on the line", "Undo"] { tab.click(label) }

  tab
}

// This is for a tab from `open_worked_song`, and uses up its step to undo.
pub fn expect_nothing_changed(tab: BrowserTab) {
  expect tab.count(css("dialog")) == 0 and earlier_songs(tab) == []
  expect saved_song(tab) == Song { ..morning_market, tempo: 91 } and tab.is_enabled("Redo")
  tab.click("Undo")
  expect saved_song(tab) == morning_market and tab.is_disabled("Undo")
}
