import ./examples { morning_market }

// Morning Market's own tempo is 104, so one of these is the example itself.
type Variation = Int where 91 <= it <= 104

fn at_tempo(tempo: Variation) -> Song { Song { ..morning_market, tempo } }

fn minute(count: Int) -> Moment {
  Moment.checked_from_ms(count * 60_000) else panic("it's too late")
}

test "the shelf has the last ten different songs that aren't built in, whatever the clock says" (
  visits: List<(Variation, u8)>,
) {
  var shelf = Shelf()
  for (tempo, time) in visits { shelf.put_away(at_tempo(tempo), minute(time)) }

  var newest = List<Entry>()
  for (tempo, time) in visits.reversed() {
    if tempo != 104 and newest.size < 10 and newest.all(entry => entry.song.tempo != tempo) {
      newest.push(Entry { song: at_tempo(tempo), put_away_at: minute(time) })
    }
  }

  expect shelf.entries == newest
}

test "a full shelf loses nothing to a song that's on it or built in, and its oldest to a new one" {
  var shelf = Shelf()
  for tempo in 91..=100 { shelf.put_away(at_tempo(tempo), minute(0)) }

  shelf.put_away(at_tempo(95), minute(1))
  for example in Example.all { shelf.put_away(example.song(), minute(2)) }

  expect shelf.entries.map(entry => entry.song.tempo) == [95, 100, 99, 98, 97, 96, 94, 93, 92, 91]
  shelf.put_away(at_tempo(101), minute(3))
  expect shelf.entries.map(entry => entry.song.tempo) == [101, 95, 100, 99, 98, 97, 96, 94, 93, 92]
}

test "any song is read back from a saved shelf exactly" (song: Song) {
  var shelf = Shelf()
  shelf.put_away(song, minute(1))
  saved = json.encode(shelf)
  expect json.decode_saved<Shelf>(saved).entries == shelf.entries
  expect saved.contains(`"stet_version":2`)
}
