import codec
import ../helpers { full_song }
import ../music/notation { line }
import ../music/stalls { max_stalls }

test "a small file has the bytes that the standard asks for" {
  lead = Track { name: "L", instrument: :flute, notes: line("C4 - - D4") }
  score = Score { lead, backing: [Track { ..lead, is_muted: true }] }
  expected = """
    4d546864 00000006 0001 0002 0060
    4d54726b 0000000b 00ff5103 07a120 00ff2f00
    4d54726b 0000001e 00ff03014c 00c049
    00903c5a 8110803c5a 00903e5a 30803e5a 9640ff2f00
    """
  expect codec.hex(encode(score, 120)) == expected.words().list().join("")
}

test "a note inside a longer one of the same pitch doesn't cut it short" {
  notes = line("C4 - - -") + line(". C4")
  expect [0, 1, 2, 4].map(step => events_at(notes, step).map(event => event.0))
    == [[note_on], [note_off, note_on], [], [note_off]]
}

// Reads a file as a sequencer would, by the standard, and with none of the writer's constants.
type Reader { bytes: [u8], at: Int = 0 }

// A key, and the ticks at which it goes down and comes up.
data Press { key: Int, down: Int, up: Int }

fn Reader.next(edit self, count: Int) -> List<u8> {
  @at += count
  @bytes[@at - count..@at]
}

fn Reader.number(edit self, size: Int) -> Int {
  var number = 0
  for byte in @next(size) { number = number * 256 + byte }

  number
}

fn Reader.quantity(edit self) -> Int {
  var quantity = 0
  loop {
    byte = @number(1)
    quantity = quantity * 128 + byte % 128
    if byte < 128 { return quantity }
  }
}

// Reads a track, which has to keep to its channel, last this many ticks and leave no key down.
fn Reader.presses(edit self, channel: Int, ticks: Int) -> List<Press> {
  expect @next(4) == "MTrk".bytes
  size = @number(4)
  end = @at + size
  var presses = List<Press>(), held = Map<Int, Int>(), tick = 0
  loop {
    tick += @quantity()
    status = @number(1)
    key = @number(1)
    if status == 0xff {
      _ = @next(@quantity())
      if key == 0x2f { break }
    } else if status == 0x90 + channel {
      expect 0 < @number(1) < 128 and not held.has(key)
      held[key] = tick
    } else if status == 0x80 + channel {
      expect @number(1) < 128
      down = held.swap_remove(key) else panic("the key isn't down")
      presses.push(Press { key, down, up: tick })
    } else {
      expect status == 0xc0 + channel
    }
  }

  expect @at == end and tick == ticks and held.is_empty()
  presses
}

// Each note presses its key, which stays down until it's struck again or no note needs it.
fn expected_presses(notes: [Note], eighth: Int) -> List<Press> {
  var presses = List<Press>()
  for note in notes {
    same_key = notes.filter(other => other.pitch == note.pitch)
    var end = note.start + 1
    while same_key.any(it => it.start < end < it.end) and same_key.all(it => it.start != end) {
      end += 1
    }

    press = Press { key: note.pitch, down: note.start * eighth, up: end * eighth }
    if not presses.has(press) { presses.push(press) }
  }

  presses
}

fn expect_to_read_back(score: Score, tempo: Tempo) {
  parts = [score.lead] + score.backing.filter(track => not track.is_muted)
  file = encode(score, tempo)
  var reader = Reader { bytes: file }
  expect reader.next(4) == "MThd".bytes and reader.number(4) == 6 and reader.number(2) == 1
  expect reader.number(2) == parts.size + 1
  eighth = reader.number(2) / 2

  // The first track only sets the tempo.
  expect reader.presses(0, 0) == []
  for channel, part in parts {
    expect reader.presses(channel, 64 * eighth).sorted_by(press => (press.down, press.key))
      == expected_presses(part.notes, eighth).sorted_by(press => (press.down, press.key))
  }

  expect reader.at == file.size
}

type Backing = List<Track> where it.size <= max_stalls

test "any score reads back note for note" (lead: Track, backing: Backing, tempo: Tempo) {
  expect_to_read_back(Score { lead, backing }, tempo)
}

test "a song with six stalls reads back note for note" {
  expect_to_read_back(arranging.score(full_song, each(:as_written, :making_way)), full_song.tempo)
}

test "every pitch, the longest note and an overlong name read back" {
  scale = List.filled_by(49, i => Note { start: i, end: i + 1, pitch: 36 + i })
  lead = Track { name: "♪".repeat(50), instrument: :flute, notes: scale }
  drone = Track { name: "", instrument: :bass, notes: line("C2+C6" + " -".repeat(63)) }
  expect_to_read_back(Score { lead, backing: [drone] }, 50)
}
