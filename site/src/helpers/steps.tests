// The things that a person does on the page.
import json
import test_tabs { BrowserTab, css, open_blank_tab }
import ../music/notation
import ../music/songs { Song }

// A blank tab can't be given :unsent storage, so the song is left where earlier builds saved it.
pub fn open_song(song: Song) -> BrowserTab {
  tab = open_blank_tab()
  tab.store(:local, "song", json.encode(song))
  tab.visit("/")
  tab
}

pub fn choose(tab: BrowserTab, target: Str) {
  tab.click("Start from…")
  tab.click(target)
}

pub fn offer(tab: BrowserTab, bytes: [u8]) {
  tab.add_file("tune.mid", "audio/midi", bytes)
  tab.type(css("input[type=file]"), "tune.mid")
}

pub fn open_tune(tab: BrowserTab, bytes: [u8], first_bar: Str = "1") {
  offer(tab, bytes)
  tab.type("Start from bar", first_bar)
  tab.click("Open")
}

pub fn set_length(tab: BrowserTab, bars: Int) {
  tab.click("Length")
  tab.click(css("[role=option]", text: "{bars} bars"))
}

// Flips a switch or a permit in a stall's booth.
pub fn tick(tab: BrowserTab, stall: Str, label: Str) {
  tab.click(css("[aria-label={stall}] label", text: label))
}

// Finds a place in the market, which has 8 steps to a sign, and 49 rows with a row's margin.
pub fn spot(tab: BrowserTab, steps: F64, pitch: Str) -> (F64, F64) {
  market = tab.bounding_box(css("#market"))
  step_count = F64(8 * tab.count(css(".sign")))
  (market.width * steps / step_count, market.height * (85.5 - F64(notation.pitch(pitch))) / 51.0)
}

pub fn point_at(tab: BrowserTab, steps: F64, pitch: Str) {
  (x, y) = spot(tab, steps, pitch)
  tab.point_at(css("#market"), x, y)
}

// Presses at the first of these places, passes through the others and lets go at the last.
pub fn drag(tab: BrowserTab, way: [(F64, Text)]) {
  point_at(tab, way[0].0, way[0].1)
  tab.pointer_down()
  for (steps, pitch) in way[1..] { point_at(tab, steps, pitch) }

  tab.pointer_up()
}

pub fn click_at(tab: BrowserTab, steps: F64, pitch: Text) { drag(tab, [(steps, pitch)]) }

// Each word is a key, which is pressed in the market.
pub fn press_keys(tab: BrowserTab, keys: Str) {
  for key in keys.words() { tab.press_in(css("#market"), key) }
}
