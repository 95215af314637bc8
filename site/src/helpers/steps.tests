// The things that a person does on the page.
import json
import test_tabs { BrowserTab, css, open_blank_tab }
import ../music/notation
import ../music/songs { Song }

// A blank tab can't be given :unsent storage, so the song is left where earlier builds saved it.
pub fn open_song(song: Song) -> BrowserTab {
  tab = open_blank_tab()
  tab.store(:local, "song", json.encode(song))
  tab.visit("/")
  tab
}

pub fn choose(tab: BrowserTab, target: Str) {
  tab.click("Start from…")
  tab.click(target)
}

pub fn offer(tab: BrowserTab, bytes: [u8]) {
  tab.add_file("tune.mid", "audio/midi", bytes)
  tab.type(css("input[type=file]"), "tune.mid")
}

pub fn open_tune(tab: BrowserTab, bytes: [u8], first_bar: Str = "1") {
  offer(tab, bytes)
  tab.type("Start from bar", first_bar)
  tab.click("Open")
}

pub fn set_length(tab: BrowserTab, bars: Int) {
  tab.click("Length")
  tab.click(css("[role=option]", text: "{bars} bars"))
}

// Finds a place in the market, which has 8 steps to a sign, and 49 rows with a row's margin.
pub fn spot(tab: BrowserTab, steps: F64, pitch: Str) -> (F64, F64) {
  market = tab.bounding_box(css("#market"))
  step_count = F64(8 * tab.count(css(".sign")))
  (market.width * steps / step_count, market.height * (85.5 - F64(notation.pitch(pitch))) / 51.0)
}

pub fn point_at(tab: BrowserTab, steps: F64, pitch: Str) {
  (x, y) = spot(tab, steps, pitch)
  tab.point_at(css("#market"), x, y)
}

pub fn click_at(tab: BrowserTab, steps: F64, pitch: Str) {
  point_at(tab, steps, pitch)
  tab.pointer_down()
  tab.pointer_up()
}
