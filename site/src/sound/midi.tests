import codec
import sha256
import ../helpers/sample_songs { full_song, g4, one_note_song }
import ../music/examples { Example }
import ../music/notation { line }
import ../music/songs { Song }
import ../music/stalls { max_stalls }
import ../rules/arranging { Version }
import ./sequencer { Press, Reader }

test "a small file has the bytes that the standard asks for" {
  lead = Track { name: "L", instrument: :flute, notes: line("C4 - - D4") }
  score = Score { lead, backing: [Track { ..lead, is_muted: true }] }
  expected = """
    4d546864 00000006 0001 0002 0060
    4d54726b 0000000b 00ff5103 07a120 00ff2f00
    4d54726b 0000001e 00ff03014c 00c049
    00903c5a 8110803c5a 00903e5a 30803e5a 9640ff2f00
    """
  expect codec.hex(encode(score, 120, 64)) == expected.words().list().join("")
}

test "a note inside a longer one of the same pitch doesn't cut it short" {
  notes = line("C4 - - -") + line(". C4")
  expect [0, 1, 2, 4].map(step => events_at(notes, step).map(event => event.0))
    == [[note_on], [note_off, note_on], [], [note_off]]
}

// Each note presses its key, which stays down until it's struck again or no note needs it.
fn expected_presses(notes: [Note], eighth: Int) -> List<Press> {
  var presses = List<Press>()
  for note in notes {
    same_key = notes.filter(other => other.pitch == note.pitch)
    var end = note.start + 1
    while same_key.any(it => it.start < end < it.end) and same_key.all(it => it.start != end) {
      end += 1
    }

    press = Press { key: note.pitch, down: note.start * eighth, up: end * eighth }
    if not presses.has(press) { presses.push(press) }
  }

  presses
}

fn expect_to_read_back(score: Score, tempo: Tempo, eighths: Int) {
  parts = [score.lead] + score.backing.filter(track => not track.is_muted)
  file = encode(score, tempo, eighths)
  var reader = Reader { bytes: file }
  expect reader.next(4) == "MThd".bytes and reader.number(4) == 6 and reader.number(2) == 1
  expect reader.number(2) == parts.size + 1
  eighth = reader.number(2) / 2

  // The first track only sets the tempo.
  expect reader.presses(0, 0) == []
  for channel, part in parts {
    expect reader.presses(channel, eighths * eighth).sorted_by(press => (press.down, press.key))
      == expected_presses(part.notes, eighth).sorted_by(press => (press.down, press.key))
  }

  expect reader.at == file.size
}

type Backing = List<Track> where it.size <= max_stalls

test "any score reads back note for note" (lead: Track, backing: Backing, tempo: Tempo) {
  expect_to_read_back(Score { lead, backing }, tempo, 256)
}

test "a song with six stalls reads back note for note" {
  expect_to_read_back(
    arranging.score(full_song, each(:as_written, :making_way)),
    full_song.tempo,
    64,
  )
}

test "every pitch, the longest note and an overlong name read back" {
  scale = List.filled_by(49, i => Note { start: i, end: i + 1, pitch: 36 + i })
  lead = Track { name: "♪".repeat(50), instrument: :flute, notes: scale }
  drone = Track { name: "", instrument: :bass, notes: line("C2+C6" + " -".repeat(255)) }
  expect_to_read_back(Score { lead, backing: [drone] }, 50, 256)
}

test "a late note's key goes down at its new start, and comes up at its written end" {
  file = encode(arranging.score(one_note_song(g4(1, 8), [g4(1, 1)]), :making_way), 120, 64)
  var reader = Reader { bytes: file, at: 14 }
  expect reader.presses(0, 0) == []
  expect reader.presses(0, 64 * 48) == [Press { key: 67, down: 0, up: 48 }]
  expect reader.presses(1, 64 * 48) == [Press { key: 67, down: 48, up: 8 * 48 }]
}

test "every track of a twelve-bar song lasts twelve bars, and its cut note makes way" {
  song = one_note_song(g4(29, 36), [g4(95, 96)], bars: 12)
  file = encode(arranging.score(song, :making_way), 120, song.step_count())
  var reader = Reader { bytes: file, at: 14 }
  expect reader.presses(0, 0) == []
  expect reader.presses(0, 96 * 48) == [Press { key: 67, down: 94 * 48, up: 96 * 48 }]
  expect reader.presses(1, 96 * 48).map(press => (press.key, press.down / 48, press.up / 48))
    == [(67, 28, 36), (67, 92, 94)]
}

// Each digest is of an example's files at every clearance, from the last build that had no late
// notes.
test "a song in which no stall may come in late is exported as it always was" {
  (example, digest) = each(
    (Example.morning, "b73a47595306d47fec744827157f08126e66f879c208e409b177284d4bd88fba"),
    (Example.night, "127dbbed713ec110686f73a603fc3d761f15c5c543349b51967f02a5fc465d22"),
    (Example.rush, "e5805c0bef7af306058ec8e4747f814597bfa6fcd92e4bd5a831da761a0fdc68"),
  )
  var song = example.song(), files = List<u8>()
  for edit stall in song.stalls { stall.permits.late = false }

  for clearance in 0..=12 {
    song.clearance = clearance
    files.append(encode(arranging.score(song, :making_way), song.tempo, song.step_count()))
  }

  expect codec.hex(sha256.sha256(files)) == digest
}

// The digest is from the last build in which every song had eight bars.
test "an eight-bar song is exported as it was before a song could be longer" {
  var files = List<u8>()
  for song in Example.all.map(example => example.song()) + [full_song] {
    for clearance in 0..=12 {
      for version in [Version.making_way, Version.as_written] {
        files.append(
          encode(
            arranging.score(Song { ..song, clearance }, version),
            song.tempo,
            song.step_count(),
          )
        )
      }
    }
  }

  expect codec.hex(sha256.sha256(files))
    == "3c41295bddc9343471dc6c6a020e631bf67ab6198a8e1890ab81169f6481925f"
}
