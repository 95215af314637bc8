// When a click closes a menu, a list or the dialog, a second one does nothing to what lay behind.
import test_tabs { BrowserTab, css, open_tab, wait }
import ./helpers/fake_speaker { FakeSpeaker }
import ./helpers/readings { saved_song }
import ./helpers/sample_songs { g4, spans }
import ./helpers/steps { choose, click_at, offer, point_at }
import ./music/examples { Example, morning_market }
import ./music/songs { Song }
import ./sound/speaker { Speaker }
import ./tunes/samples { one_track, played }

with test_tabs, Speaker = FakeSpeaker {}

fn open_window() -> BrowserTab {
  tab = open_tab("/")
  tab.resize(1400, 1000)
  tab
}

fn offer_long_note(tab: BrowserTab) { offer(tab, one_track(played("C5:0-15360"))) }

test "a double click on a length leaves the lead alone, and a later click writes in it" {
  tab = open_window()
  tab.click("Length")
  tab.double_click(css("[role=option]", text: "16 bars"))
  expect saved_song(tab) == morning_market.with_length(16) and Speaker.start.calls.is_empty()
  wait(1s)
  click_at(tab, 28.5, "G4")
  expect saved_song(tab).lead.has(g4(29, 29))
}

test "a double click on an earlier song opens it as it was, and one on Open takes the tune whole" {
  set_time_limit(120s)
  tab = open_window()
  tab.type("Tempo", "91")
  choose(tab, "Night Train")
  tab.click("Start from…")
  tab.double_click(css(".earlier [role=menuitem]"))
  expect saved_song(tab) == Song { ..morning_market, tempo: 91 }
  offer_long_note(tab)
  tab.double_click("Open")
  expect spans(saved_song(tab).lead) == "C5:1-64"
}

test "clicks that begin in the market all count, however soon after a menu has closed" {
  tab = open_window()
  choose(tab, "An empty street")
  click_at(tab, 28.5, "G4")
  point_at(tab, 30.5, "G4")
  tab.double_click(css("#market"))
  expect saved_song(tab).lead == [g4(29, 29)]
  tab.click("Undo")
  expect saved_song(tab).lead == [g4(29, 29), g4(31, 31)]
}

test "a double tap on a choice does only what one tap does, though the finger strays a little" {
  set_time_limit(120s)
  (menu, choice, expected) = each(
    ("Start from…", "Night Train", Example.night.song()),
    ("Length", "16 bars", morning_market.with_length(16)),
  )
  tab = open_window()
  tab.tap(menu)
  (item, main) = (tab.bounding_box(css("button", text: choice)), tab.bounding_box(css("main")))

  // The Tempo slider is behind the first of them there, and the market is behind the second.
  (x, y) = (item.x - main.x + 10.0, item.y - main.y + item.height / 2.0)
  for stray in [0.0, 10.0] {
    tab.finger_down(css("main"), x + stray, y)
    tab.finger_up()
    wait(100ms)
  }

  expect saved_song(tab) == expected
}
