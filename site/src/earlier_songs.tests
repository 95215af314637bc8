// Start from… and opening a tune put the song that they replace into Earlier songs, and mustn't
// cost anyone their saved work.
import json
import random
import test_tabs { BrowserTab, css, open_blank_tab, open_tab, wait }
import ./helpers/fake_speaker { FakeSpeaker }
import ./helpers/readings { drawn_lead, earlier_songs, saved_song }
import ./helpers/sample_songs { full_song, small_song, spans }
import ./helpers/steps {
  choose, click_at, expect_nothing_changed, open_song, open_tune, open_worked_song, spot,
}
import ./music/examples { Example, morning_market }
import ./music/notation { line }
import ./music/songs { Song }
import ./sound/speaker { Speaker }
import ./tunes/samples { keystroke, note, one_track, plain_run }
import ./views/tools { no_room }

with test_tabs, Speaker = FakeSpeaker {}

const at_91 = Song { ..morning_market, tempo: 91 }

const entry = ".earlier [role=menuitem]"

// The top entry is at place 1.
fn choose_entry(tab: BrowserTab, place: Int) { choose(tab, css("{entry}:nth-of-type({place})")) }

fn listed(tab: BrowserTab) -> List<Text> {
  tab.click("Start from…")
  entries = tab.texts(css(entry))
  expect tab.is_visible("Earlier songs") == not entries.is_empty()
  tab.press("escape")
  entries
}

fn saved_tempos(tab: BrowserTab) -> List<Int> { earlier_songs(tab).map(song => song.tempo) }

fn put_away_at_tempo(tab: BrowserTab, tempo: Int) {
  tab.type("Tempo", "{tempo}")
  choose(tab, "Night Train")
}

test "a replaced song outlasts a reload, until ten others have been put away" {
  set_time_limit(120s)
  tab = open_tab("/")
  put_away_at_tempo(tab, 91)
  choose(tab, "Rush Hour")
  tab.reload()
  expect listed(tab).size == 1
  choose_entry(tab, 1)
  expect saved_song(tab) == at_91 and listed(tab).size == 1
  for tempo in 92..=101 { put_away_at_tempo(tab, tempo) }

  expect listed(tab).size == 10 and saved_tempos(tab) == [101, 100, 99, 98, 97, 96, 95, 94, 93, 92]
  choose_entry(tab, 10)
  expect tab.value("Tempo") == "92" and saved_tempos(tab).last() == 92
}

test "no built-in song is listed, and nor is one that's been changed back into one" {
  tab = open_tab("/")
  expect listed(tab) == []
  for tempo in ["91", "104"] { tab.type("Tempo", tempo) }

  for example in Example.all.reversed() { choose(tab, example.title) }

  expect listed(tab) == []
}

test "an entry shows its stalls' names, and the reader's own date and time when it was put away" {
  tab = open_blank_tab()
  tab.set_time_zone("Asia/Tokyo")
  tab.store(:local, "song", json.encode(small_song))
  tab.visit("/")
  choose(tab, "An empty street")
  wait(5m)
  tab.click("Open a stall")
  choose(tab, "An empty street")
  wait(6h)
  tab.click("Remove Stall 1")
  choose(tab, "Night Train")
  expect listed(tab) == [
    "No stalls Mar 2, 2027, 12:05 AM",
    "Stall 1, Stall 2 Mar 1, 2027, 6:05 PM",
    "Tea, Silk, Fish Mar 1, 2027, 6:00 PM",
  ]
}

test "an entry opens exactly as it was, and stays, and the song that it replaces goes on top" {
  var mine = Song { ..full_song, has_lead: false, snap_to: none }
  mine.stalls[1].is_muted = true
  tab = open_song(mine)
  choose(tab, "Night Train")
  tab.type("Tempo", "60")
  choose_entry(tab, 1)
  expect saved_song(tab) == mine and saved_tempos(tab) == [60, 150]

  // It's open already, so nothing is replaced.
  choose_entry(tab, 2)
  expect saved_tempos(tab) == [60, 150]
  wait(1m)
  choose_entry(tab, 1)
  expect tab.value("Tempo") == "60" and saved_tempos(tab) == [150, 60]
  expect listed(tab)[0].ends_with("9:01 AM")
}

test "opening an entry can be undone, and Undo and Redo leave the list alone" {
  tab = open_song(small_song)
  choose(tab, "Night Train")
  tab.type("Tempo", "60")
  choose_entry(tab, 1)
  before = listed(tab)
  steps = [
    ("Undo", "60"), ("Undo", "84"), ("Undo", "120"), ("Redo", "84"), ("Redo", "60"),
    ("Redo", "120"),
  ]
  for (button, tempo) in steps {
    wait(1m)
    tab.click(button)
    expect tab.value("Tempo") == tempo and listed(tab) == before and saved_tempos(tab) == [60, 120]
  }
}

test "the oldest of ten opens even as the song that it replaces takes the last room" {
  set_time_limit(120s)
  tab = open_tab("/")
  for tempo in 91..=100 { put_away_at_tempo(tab, tempo) }

  tab.type("Tempo", "101")
  choose_entry(tab, 10)
  expect saved_song(tab) == at_91
  expect saved_tempos(tab) == [101, 100, 99, 98, 97, 96, 95, 94, 93, 92]
  choose(tab, "Night Train")
  expect saved_tempos(tab)[0] == 91
}

test "two tabs share one list, and neither loses what the other put away" {
  (first, second) = (open_tab("/"), open_tab("/"))
  put_away_at_tempo(first, 91)
  missed = first.stored(:unsent, "earlier_songs")
  put_away_at_tempo(second, 92)
  expect saved_tempos(first) == [92, 91] and listed(first).size == 2

  // This is as if the other tab had saved so lately that this one hadn't heard yet.
  first.store(
    :unsent,
    "earlier_songs",
    missed?.replace(`"tempo":91`, `"tempo":70`),
    is_heard: false,
  )
  put_away_at_tempo(first, 93)
  expect saved_tempos(second) == [93, 70] and listed(second).size == 2
}

test "a saved song isn't replaced if there's no room to put it away" {
  tab = open_tab("/")
  put_away_at_tempo(tab, 91)
  tab.type("Tempo", "92")
  tab.set_storage_full(true)
  choose(tab, "Rush Hour")
  expect tab.has_text(css("body"), "no room in this browser to put your song away")
  expect tab.value("Tempo") == "92" and listed(tab).size == 1
  tab.set_storage_full(false)
  put_away_at_tempo(tab, 93)
  expect tab.value("Tempo") == "84" and saved_tempos(tab) == [93, 91]
}

test "a browser that can save nothing still starts from any song, and lists what it replaced" {
  tab = open_tab("/")
  tab.set_storage_full(true)
  choose(tab, "Rush Hour")
  for tempo in [91, 92] { put_away_at_tempo(tab, tempo) }

  expect tab.value("Tempo") == "84" and listed(tab).size == 2
  choose_entry(tab, 2)
  expect tab.value("Tempo") == "91" and tab.has_text(css("body"), "couldn't be saved")
}

test "with no room, a change that couldn't be saved doesn't let the saved song be replaced" {
  set_time_limit(120s)
  tab = open_tab("/")
  tab.type("Tempo", "91")
  tab.set_storage_full(true)
  choose(tab, "An empty street")
  expect tab.is_visible(no_room)
  click_at(tab, 28.5, "G4")
  lead = drawn_lead(tab)
  expect lead.has("G4@28+1") and tab.has_text(css("body"), "couldn't be saved")
  if each(true, false) {
    choose(tab, "An empty street")
  } else {
    open_tune(tab, plain_run())
    expect tab.texts(css("dialog .alert")) == [no_room]
  }

  expect saved_song(tab) == at_91 and earlier_songs(tab) == [] and drawn_lead(tab) == lead
  tab.reload()
  expect tab.value("Tempo") == "91" and drawn_lead(tab) == lead.filter(it => it != "G4@28+1")
}

test "opening the same tune again replaces nothing" {
  tab = open_tab("/")
  for _ in 0..2 { open_tune(tab, plain_run()) }

  tab.click("Undo")
  expect saved_song(tab) == morning_market and earlier_songs(tab) == []
}

test "a saved song isn't replaced by a tune if there's no room to put it away" {
  tab = open_worked_song()
  tab.set_storage_full(true)
  open_tune(tab, plain_run())
  expect tab.has_text(css("dialog"), "no room in this browser to put your song away")
  tab.click("Cancel")
  tab.set_storage_full(false)
  expect_nothing_changed(tab)
}

// This is the song that a reload would open.
fn stored_song(tab: BrowserTab) -> Song {
  text = tab.stored(:unsent, "song") else tab.stored(:local, "song") else return morning_market
  json.decode_saved<Song>(text)
}

// The songs below are told apart by their tempo and the number of notes in their lead.
fn mark(song: Song) -> (Text, Int) { ("{song.tempo}", song.lead.size) }

fn mark_on_screen(tab: BrowserTab) -> (Text, Int) {
  (tab.value("Tempo"), tab.count(css(".lead-note")))
}

type Replacement = example | earlier_song | tune

fn replace_song(tab: BrowserTab, replacement: Replacement, variety: Size) {
  match replacement {
    :example => choose(tab, Example.all[variety].title)
    :earlier_song => {
      tab.click("Start from…")
      last = css(".earlier [role=menuitem]:last-child")
      if tab.count(last) > 0 { tab.click(last) } else { tab.press("escape") }
    }
    :tune => {
      notes = List.filled_by(3 + variety, beat => note("C4", 480 * beat, 480 * beat + 240))
      open_tune(tab, one_track(notes.flat_map(events => events)))
      if tab.is_visible("Cancel") { tab.click("Cancel") }
    }
  }
}

test "whenever the storage fills or empties, no saved song is replaced without being kept" {
  set_time_limit(120s)
  tab = open_song(small_song)
  var dice = random.new(each(1, 2, 3)), is_full = true, tries = List<(Text, Int)>()
  for turn in 0..30 {
    tab.set_storage_full(is_full)
    match dice.below(6) {
      0 | 1 | 2 => tab.type("Tempo", "{140 + turn}")
      3 => for _ in 0..=dice.below(2) { tab.press("ctrl+z") }
      4 => tab.reload()
      else => {}
    }

    if dice.below(3) == 0 { is_full = not is_full }
    tab.set_storage_full(is_full)
    (open, saved, listed) = (mark_on_screen(tab), stored_song(tab), earlier_songs(tab))
    replacement = Replacement.all[dice.below(3)]
    replace_song(tab, replacement, dice.below(4))
    if mark_on_screen(tab) == open {
      expect stored_song(tab) == saved and earlier_songs(tab) == listed
      continue
    }

    // If the open song had changes that weren't saved, it's enough to keep it with those.
    is_kept = earlier_songs(tab).any(song => song == saved or mark(song) == open)
    is_only_a_try = replacement == :tune and tries.has(mark(saved))
    expect is_kept or is_only_a_try or Example.all.any(example => example.song() == saved)
    if replacement == :tune { tries.push(mark_on_screen(tab)) }
  }
}

// Each of its twelve bars starts with a half note, and they rise by semitones from C4.
fn rising_file() -> List<u8> {
  notes = List.filled_by(12, bar => keystroke(60 + bar, 1920 * bar, 1920 * bar + 960))
  one_track(notes.flat_map(events => events))
}

test "tries at a tune take no place in Earlier songs, until one is changed or started from" {
  set_time_limit(120s)
  tab = open_tab("/")
  tab.type("Tempo", "91")
  choose(tab, "Night Train")
  for bar in 1..=12 { open_tune(tab, rising_file(), first_bar: "{bar}") }

  expect spans(saved_song(tab).lead) == "B4:1-4" and earlier_songs(tab) == [at_91]
  tab.click("Undo")
  expect spans(saved_song(tab).lead) == "B♭4:1-4 B4:9-12"
  tab.click("Redo")
  expect spans(saved_song(tab).lead) == "B4:1-4"

  tab.type("Tempo", "90")
  changed = saved_song(tab)
  open_tune(tab, rising_file())
  expect earlier_songs(tab) == [changed, at_91] and changed.tempo == 90
  tried = saved_song(tab)
  choose(tab, "An empty street")
  expect earlier_songs(tab) == [tried, changed, at_91] and tried.lead.size == 12
}

test "a song of one's own is put away, though the last tune happened to leave it as it was" {
  mine = Song { ..small_song, lead: line("B4 - - -") }
  tab = open_song(mine)
  for bar in ["12", "1"] { open_tune(tab, rising_file(), first_bar: bar) }

  expect earlier_songs(tab) == [mine]
}

test "tries at a tune need no room, but work that was saved after one does" {
  set_time_limit(120s)
  tab = open_song(small_song)
  open_tune(tab, rising_file())
  tab.set_storage_full(true)
  for bar in ["10", "11", "12"] { open_tune(tab, rising_file(), first_bar: bar) }

  expect drawn_lead(tab) == ["B4@0+4"] and earlier_songs(tab) == [small_song]
  tab.set_storage_full(false)
  tab.type("Tempo", "90")
  tab.set_storage_full(true)
  tab.press("ctrl+z")
  open_tune(tab, rising_file())
  expect tab.texts(css("dialog .alert")) == [no_room] and saved_song(tab).tempo == 90
}

test "after a reload a try is put away like any song, but a new one still isn't" {
  set_time_limit(120s)
  (first, second) = (one_track(note("C4", 0, 960)), one_track(note("E4", 0, 960)))
  tab = open_tab("/")
  tab.type("Tempo", "91")
  open_tune(tab, first)
  tab.reload()
  open_tune(tab, second)
  with_first = Song { ..at_91, lead: line("C4 - - -") }
  expect earlier_songs(tab) == [with_first, at_91]
  open_tune(tab, first)
  expect saved_song(tab) == with_first and earlier_songs(tab) == [with_first, at_91]
}

test "with no room, a change to a saved built-in song is listed until a reload" {
  set_time_limit(120s)
  tab = open_tab("/")
  choose(tab, "Night Train")
  tab.set_storage_full(true)
  click_at(tab, 28.5, "G4")
  choose(tab, "Rush Hour")
  [only] = listed(tab) else panic("there isn't just one entry")
  expect tab.value("Tempo") == "138" and only.starts_with("Lanterns, Tea, Jasmine, Noodles ")
  tab.reload()
  expect saved_song(tab) == Example.night.song() and tab.value("Tempo") == "84"
  expect listed(tab) == []
}

test "a list that couldn't be saved is saved once there's room, though nothing is added to it" {
  tab = open_tab("/")
  tab.set_storage_full(true)
  put_away_at_tempo(tab, 91)
  tab.set_storage_full(false)
  choose(tab, "Rush Hour")
  expect earlier_songs(tab) == [at_91]
}

test "choosing the open song says nothing, unless a finger is changing it just then" {
  tab = open_tab("/")
  choose(tab, "Morning Market")
  expect not tab.has_text(css("body"), "Opened")
  (x, y) = spot(tab, 28.5, "G4")
  tab.finger_down(css("#market"), x, y)
  choose(tab, "Morning Market")
  expect tab.has_text(css("body"), "Opened") and tab.is_disabled("Undo")
}

test "Make up a tune puts nothing away, and one Undo brings back the old lead" {
  tab = open_tab("/")
  tab.type("Tempo", "91")
  tab.click("Make up a tune")
  expect saved_song(tab).lead != at_91.lead and listed(tab) == []
  tab.click("Undo")
  expect saved_song(tab) == at_91
}

type Move = tune | tempo | undo | redo | example

test "Earlier songs has all that was replaced, but for a try that another tune replaced" {
  set_time_limit(120s)
  tab = open_song(small_song)
  tab.type("Tempo", "60")
  var dice = random.new(1), listed = List<Song>(), last_try: Song? = none
  for turn in 0..40 {
    before = saved_song(tab)
    move = if dice.below(3) == 0 { Move.tune } else { Move.all[dice.below(Move.all.size)] }
    match move {
      :tune => replace_song(tab, :tune, dice.below(3))
      :tempo => tab.type("Tempo", "{140 + turn}")
      :undo => tab.press("ctrl+z")
      :redo => tab.press("ctrl+shift+z")
      :example => replace_song(tab, :example, turn % 4)
    }

    is_tune = move == :tune
    if (is_tune or move == :example) and saved_song(tab) != before {
      is_try = is_tune and before == last_try
      if not is_try and Example.all.all(example => example.song() != before) {
        listed = [before] + listed.filter(song => song != before)
        listed.truncate(10)
      }

      if is_tune { last_try = saved_song(tab) }
    }

    expect earlier_songs(tab) == listed
  }
}
