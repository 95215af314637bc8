// Start from… and opening a tune replace the song, and mustn't cost anyone their saved work.
import json
import random
import test_tabs { BrowserTab, css, open_tab }
import ./helpers/fake_speaker { FakeSpeaker }
import ./helpers/readings { drawn_lead, earlier_songs, saved_song }
import ./helpers/sample_songs { small_song, spans }
import ./helpers/steps { choose, click_at, open_song, open_tune }
import ./music/examples { Example, morning_market }
import ./music/notation { line }
import ./music/songs { Song }
import ./sound/speaker { Speaker }
import ./tunes/samples { keystroke, note, one_track, plain_run }
import ./views/tools { no_room }

with test_tabs, Speaker = FakeSpeaker {}

const at_91 = Song { ..morning_market, tempo: 91 }

test "with no room, a change that couldn't be saved doesn't let the saved song be replaced" {
  set_time_limit(120s)
  tab = open_tab("/")
  tab.type("Tempo", "91")
  tab.set_storage_full(true)
  choose(tab, "An empty street")
  expect tab.is_visible(no_room)
  click_at(tab, 28.5, "G4")
  lead = drawn_lead(tab)
  expect lead.has("G4@28+1") and tab.has_text(css("body"), "couldn't be saved")
  if each(true, false) {
    choose(tab, "An empty street")
  } else {
    open_tune(tab, plain_run())
    expect tab.texts(css("dialog .alert")) == [no_room]
  }

  expect saved_song(tab) == at_91 and earlier_songs(tab) == [] and drawn_lead(tab) == lead
  tab.reload()
  expect tab.value("Tempo") == "91" and drawn_lead(tab) == lead.filter(it => it != "G4@28+1")
}

// This is the song that a reload would open.
fn stored_song(tab: BrowserTab) -> Song {
  text = tab.stored(:unsent, "song") else tab.stored(:local, "song") else return morning_market
  json.decode_saved<Song>(text)
}

// The songs below are told apart by their tempo and the number of notes in their lead.
fn mark(song: Song) -> (Text, Int) { ("{song.tempo}", song.lead.size) }

fn mark_on_screen(tab: BrowserTab) -> (Text, Int) {
  (tab.value("Tempo"), tab.count(css(".lead-note")))
}

type Replacement = example | earlier_song | tune

fn replace_song(tab: BrowserTab, replacement: Replacement, variety: Size) {
  match replacement {
    :example => choose(tab, Example.all[variety].title)
    :earlier_song => {
      tab.click("Start from…")
      last = css(".earlier [role=menuitem]:last-child")
      if tab.count(last) > 0 { tab.click(last) } else { tab.press("escape") }
    }
    :tune => {
      notes = List.filled_by(3 + variety, beat => note("C4", 480 * beat, 480 * beat + 240))
      open_tune(tab, one_track(notes.flat_map(events => events)))
      if tab.is_visible("Cancel") { tab.click("Cancel") }
    }
  }
}

test "whenever the storage fills or empties, no saved song is replaced without being kept" {
  set_time_limit(120s)
  tab = open_song(small_song)
  var dice = random.new(each(1, 2, 3)), is_full = true, tries = List<(Text, Int)>()
  for turn in 0..30 {
    tab.set_storage_full(is_full)
    match dice.below(6) {
      0 | 1 | 2 => tab.type("Tempo", "{140 + turn}")
      3 => for _ in 0..=dice.below(2) { tab.press("ctrl+z") }
      4 => tab.reload()
      else => {}
    }

    if dice.below(3) == 0 { is_full = not is_full }
    tab.set_storage_full(is_full)
    (open, saved, listed) = (mark_on_screen(tab), stored_song(tab), earlier_songs(tab))
    replacement = Replacement.all[dice.below(3)]
    replace_song(tab, replacement, dice.below(4))
    if mark_on_screen(tab) == open {
      expect stored_song(tab) == saved and earlier_songs(tab) == listed
      continue
    }

    // If the open song had changes that weren't saved, it's enough to keep it with those.
    is_kept = earlier_songs(tab).any(song => song == saved or mark(song) == open)
    is_only_a_try = replacement == :tune and tries.has(mark(saved))
    expect is_kept or is_only_a_try or Example.all.any(example => example.song() == saved)
    if replacement == :tune { tries.push(mark_on_screen(tab)) }
  }
}

// Each of its twelve bars starts with a half note, and they rise by semitones from C4.
fn rising_file() -> List<u8> {
  notes = List.filled_by(12, bar => keystroke(60 + bar, 1920 * bar, 1920 * bar + 960))
  one_track(notes.flat_map(events => events))
}

test "tries at a tune take no place in Earlier songs, until one is changed or started from" {
  set_time_limit(120s)
  tab = open_tab("/")
  tab.type("Tempo", "91")
  choose(tab, "Night Train")
  for bar in 1..=12 { open_tune(tab, rising_file(), first_bar: "{bar}") }

  expect spans(saved_song(tab).lead) == "B4:1-4" and earlier_songs(tab) == [at_91]
  tab.click("Undo")
  expect spans(saved_song(tab).lead) == "B♭4:1-4 B4:9-12"
  tab.click("Redo")
  expect spans(saved_song(tab).lead) == "B4:1-4"

  tab.type("Tempo", "90")
  changed = saved_song(tab)
  open_tune(tab, rising_file())
  expect earlier_songs(tab) == [changed, at_91] and changed.tempo == 90
  tried = saved_song(tab)
  choose(tab, "An empty street")
  expect earlier_songs(tab) == [tried, changed, at_91] and tried.lead.size == 12
}

test "a song of one's own is put away, though the last tune happened to leave it as it was" {
  mine = Song { ..small_song, lead: line("B4 - - -") }
  tab = open_song(mine)
  for bar in ["12", "1"] { open_tune(tab, rising_file(), first_bar: bar) }

  expect earlier_songs(tab) == [mine]
}

test "tries at a tune need no room, but work that was saved after one does" {
  set_time_limit(120s)
  tab = open_song(small_song)
  open_tune(tab, rising_file())
  tab.set_storage_full(true)
  for bar in ["10", "11", "12"] { open_tune(tab, rising_file(), first_bar: bar) }

  expect drawn_lead(tab) == ["B4@0+4"] and earlier_songs(tab) == [small_song]
  tab.set_storage_full(false)
  tab.type("Tempo", "90")
  tab.set_storage_full(true)
  tab.press("ctrl+z")
  open_tune(tab, rising_file())
  expect tab.texts(css("dialog .alert")) == [no_room] and saved_song(tab).tempo == 90
}

type Move = tune | tempo | undo | redo | example

test "Earlier songs has all that was replaced, but for a try that another tune replaced" {
  set_time_limit(120s)
  tab = open_song(small_song)
  tab.type("Tempo", "60")
  var dice = random.new(1), listed = List<Song>(), last_try: Song? = none
  for turn in 0..40 {
    before = saved_song(tab)
    move = if dice.below(3) == 0 { Move.tune } else { Move.all[dice.below(Move.all.size)] }
    match move {
      :tune => replace_song(tab, :tune, dice.below(3))
      :tempo => tab.type("Tempo", "{140 + turn}")
      :undo => tab.press("ctrl+z")
      :redo => tab.press("ctrl+shift+z")
      :example => replace_song(tab, :example, turn % 4)
    }

    is_tune = move == :tune
    if (is_tune or move == :example) and saved_song(tab) != before {
      is_try = is_tune and before == last_try
      if not is_try and Example.all.all(example => example.song() != before) {
        listed = [before] + listed.filter(song => song != before)
        listed.truncate(10)
      }

      if is_tune { last_try = saved_song(tab) }
    }

    expect earlier_songs(tab) == listed
  }
}
