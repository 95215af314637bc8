// Reads back what the page shows, and what it has saved.
import json
import test_tabs { BrowserTab, css }
import ../music/pitches
import ../music/shelves { Shelf }
import ../music/songs { Song }

pub fn saved_song(tab: BrowserTab) -> Song {
  json.decode_saved<Song>(tab.stored(:unsent, "song") else panic("nothing has been saved"))
}

pub fn earlier_songs(tab: BrowserTab) -> List<Song> {
  saved = tab.stored(:unsent, "earlier_songs") else return []
  json.decode_saved<Shelf>(saved).entries.map(entry => entry.song)
}

// Gives the notes that crowd the lead, and then those that are untouched, shortened, moved an
// octave, on another chord note and dropped.
pub fn figures(tab: BrowserTab) -> Text { tab.texts(css(".tally dd")).join(" ") }

pub fn late_stalls(tab: BrowserTab) -> List<Text> { stalls_with(tab, "Come in late") }

// Names the stalls whose booths have this ticked.
pub fn stalls_with(tab: BrowserTab, label: Str) -> List<Text> {
  tab.texts(css(".pen"))[2..].filter(title => {
    tab.texts(css("[aria-label='{title}'] label:has(:checked)")).has(label)
  })
}

// Reads each awning of a stall as its pitch and step, as in "C5@0", with "×0.5" after it if it's
// squeezed to half its length, or "↑" if it's rolled up.
pub fn drawn_awnings(tab: BrowserTab, cloth: Int) -> List<Text> {
  awning = "#market .cloth-{cloth} .awning"
  List.filled_by(tab.count(css(awning)), i => {
    style = tab.attribute(css("{awning}:nth-child({i + 1}) .cloth"), "style") else ""
    [x, y, across, down] = numbers_in(style) else panic("the awning has no transform")
    fold = if down < 1.0 { "↑" } else if across < 1.0 { "×{across}" } else { "" }
    place(x, y) + fold
  })
}

// Reads each tail that shows as its pitch, step and length, as in "C3@1+5".
pub fn drawn_tails(tab: BrowserTab) -> List<Text> {
  List
    .filled_by(tab.count(css(".awning")), i => css(".awning:nth-child({i + 1}) .tail"))
    .filter(tail => tab.count(tail) > 0)
    .filter_map(tail => {
      [x, y, steps, _] =
        numbers_in(tab.attribute(tail, "style") else "") else panic("the tail has no transform")
      expect number(tab, tail, "width") == 20.0
      if steps == 0.0 { none } else { some("{place(x, y)}+{whole(steps)}") }
    })
}

// Reads each note of the lead as its pitch, step and length, as in "D5@2+2".
pub fn drawn_lead(tab: BrowserTab) -> List<Text> {
  List.filled_by(tab.count(css(".lead-note")), i => {
    note = css(".lead-note:nth-child({i + 1})")
    steps = whole(number(tab, note, "width") / 20.0)
    "{place(number(tab, note, "x"), number(tab, note, "y"))}+{steps}"
  })
}

pub fn number(tab: BrowserTab, target: Str, attribute: Str) -> F64 {
  tab.attribute(target, attribute)?.to_float() else panic("the attribute isn't a number")
}

pub fn numbers_in(text: Str) -> List<F64> {
  spaced = text.replace("(", " ").replace(")", " ").replace("px", " ").replace(",", " ")
  spaced.words().list().filter_map(word => word.to_float())
}

fn place(x: F64, y: F64) -> Text { "{pitches.name(85 - whole(y / 10.0))}@{whole(x / 20.0)}" }

fn whole(x: F64) -> Int {
  expect x == x.round()
  x.to_int() else panic("it's too large")
}
