import test_tabs { BrowserTab, css, open_blank_tab, open_tab }
import ../helpers/fake_speaker { FakeSpeaker, listen }
import ../helpers/readings { drawn_awnings, drawn_lead }
import ../helpers/sample_songs { g4, one_note_song }
import ../helpers/steps { drag, open_song, point_at, set_length }
import ../music/songs { Song }
import ../music/stalls { Stall }
import ../sound/speaker { Speaker }

with test_tabs, Speaker = FakeSpeaker {}

fn song_of(bars: Int) -> Song {
  Song { ..one_note_song(g4(29, 36), [], bars: bars), tempo: 180 }
}

fn scrolled(tab: BrowserTab) -> F64 {
  tab.bounding_box(css("#scroller")).x + 1.0 - tab.bounding_box(css(".street")).x
}

test "bars are as wide at every length, and only the market scrolls" {
  set_time_limit(120s)
  (window, bar_width) = each((1440, 169.25), (390, 131.5))
  for bars in [8, 13, 32] {
    tab = open_song(song_of(bars))
    tab.resize(window, 900)
    market = tab.bounding_box(css("#market"))
    last_sign = tab.bounding_box(css(".sign:nth-child({bars})"))
    expect (market.width - F64(bars) * bar_width).abs() < 0.5
    expect (market.height - 510.0 * bar_width / 160.0).abs() < 0.5
    expect (last_sign.x - market.x - F64(bars - 1) * bar_width).abs() < 0.5
    expect not tab.overflows_horizontally(css("html"))
    tab.close()
  }
}

test "the last bar of a longer song is drawn, and can be written in" {
  tab = open_song(song_of(12))
  tab.scroll_by(css("#scroller"), 2000.0, 0.0)
  expect drawn_awnings(tab, 0) == ["G4@28", "G4@92"]
  drag(tab, [(94.5, "G4"), (95.5, "G4")])
  expect drawn_lead(tab) == ["G4@94+2"] and drawn_awnings(tab, 0) == ["G4@28", "G4@92×0.5"]
  expect tab.texts(css(".caption"))[0].starts_with("Tea: G4 in bar 12 is right on the lead’s G4.")
}

// The song has an awning to each bar, and every one that's in view has to be there.
fn expect_awnings_in_view(tab: BrowserTab) {
  frame = tab.bounding_box(css("#scroller"))
  in_view = tab.bounding_boxes(css(".sign")).filter(sign => sign.overlaps(frame))
  cloths = tab.bounding_boxes(css(".cloth"))
  expect not in_view.is_empty() and cloths.size <= 11
  for sign in in_view { expect cloths.any(cloth => (cloth.x - sign.x).abs() < 2.0) }
}

test "the awnings in view are drawn, however the view came there, and few others" {
  set_time_limit(120s)
  var song = song_of(32)
  song.stalls[0] = Stall { ..song.stalls[0], bars: 1, notes: [g4(1, 8)] }
  tab = open_song(song)
  tab.resize(1440, 900)
  for distance in [0.0, 190.0, 170.0, 1500.0, 9999.0, -1500.0] {
    tab.scroll_by(css("#scroller"), distance, 0.0)
    expect_awnings_in_view(tab)
  }

  tab.resize(1100, 900)
  expect_awnings_in_view(tab)
  set_length(tab, 9)
  expect_awnings_in_view(tab)
  tab.click("Undo")
  expect_awnings_in_view(tab)
}

test "the view follows the train, but not while the pen is in the market" {
  set_time_limit(120s)
  tab = open_song(song_of(32))
  tab.resize(1440, 900)
  tab.set_frame_rate(4)
  tab.click("Play")
  listen(5s)
  expect scrolled(tab) > 100.0 and 500.0 < tab.bounding_box(css(".playhead")).x < 540.0
  point_at(tab, 40.5, "C5")
  held = scrolled(tab)
  listen(1s)
  expect scrolled(tab) == held
  tab.hover("Stop")
  listen(500ms)
  expect scrolled(tab) > held + 100.0 and 500.0 < tab.bounding_box(css(".playhead")).x < 540.0
}

test "on a touch screen, the view stays still for as long as a part is chosen" {
  set_time_limit(120s)
  tab = open_blank_tab()
  tab.add_touch_screen()
  tab.resize(390, 800)
  tab.visit("/")
  tab.type("Tempo", "180")
  tab.set_frame_rate(4)
  for label in ["Write the lead", "Play"] { tab.click(label) }

  listen(2500ms)
  expect scrolled(tab) == 0.0
}

test "a bar's number plays from there to the end and then from the top, with the train in view" {
  set_time_limit(120s)
  tab = open_tab("/")
  set_length(tab, 12)
  tab.type("Tempo", "180")
  tab.set_frame_rate(4)
  tab.click("Play from bar 10")
  listen(650ms)
  for bar in ["10", "11", "12", "1"] {
    expect tab.texts(css(".lit .lantern")) == [bar]
    (train, frame) = (tab.bounding_box(css(".playhead")), tab.bounding_box(css("#scroller")))
    expect frame.x < train.x < frame.x + frame.width
    if bar != "1" { listen(1350ms) }
  }
}

test "the view waits for someone who reaches for a sign, and goes on once they pick a bar" {
  set_time_limit(120s)
  tab = open_song(song_of(32))
  tab.set_frame_rate(4)
  tab.click("Play")
  tab.hover("Play from bar 20")
  held = scrolled(tab)
  listen(500ms)
  expect held > 1000.0 and scrolled(tab) == held
  tab.click("Play from bar 20")
  listen(500ms)
  moved_on = scrolled(tab)
  listen(500ms)
  expect scrolled(tab) > moved_on and tab.texts(css(".lit .lantern")) == ["20"]
}
