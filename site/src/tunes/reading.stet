// Reads a Standard MIDI File. Any program may have written it, so nothing in it is trusted.
import unicode
import ../music/songs { Tempo, max_tempo, min_tempo }
import ./files {
  FilePart, Flaw, Keystroke, MidiFile, MidiKey, Tick, TicksPerQuarter, max_file_size,
}
import ./meters { Meter }

type Channel = Int where 0 <= it < 16

// Musicians count channels from 1, and know this one as 10.
const drum_channel = 9

// A name is only for the list, where more than this wouldn't show.
const max_name_size = 200

const track_name = 0x03
const end_of_track = 0x2f
const set_tempo = 0x51
const time_signature = 0x58

pub fn read_file(bytes: [u8]) -> MidiFile fails Flaw {
  // Whatever the bytes are, they're either read or refused.
  claim never panics
  claim terminates
  claim (fails :too_large) == (bytes.size > 1_048_576)
  claim if succeeds { not result.parts.is_empty() }

  if bytes.size > max_file_size { fail Flaw.too_large }
  if not bytes.starts_with("MThd") { fail Flaw.not_midi }

  var reader = Reader { bytes }
  header = reader.chunk().body
  (some(format), some(track_count), some(division)) =
    (header.be16(0), header.be16(2), header.be16(4)) else fail Flaw.damaged
  if format > 1 { fail Flaw.other_format }
  if division >= 0x8000 { fail Flaw.not_in_beats }
  ticks_per_quarter = TicksPerQuarter.of(division) else fail Flaw.damaged

  // The standard says to pass over other kinds of chunk. Some programs pad the file's end, too.
  var tracks = List<Track>()
  while tracks.size < track_count {
    decreases reader.bytes.size

    chunk = reader.chunk()
    if chunk.kind == "MTrk".bytes { tracks.push(read_track(chunk.body)) }
  }

  var parts = List<FilePart>()
  for i, track in tracks { parts.append(track.parts(i + 1)) }

  padding = meters.check_bars(meters_of(tracks), ticks_per_quarter, parts)
  if parts.is_empty() { fail Flaw.no_parts }
  tempo = tracks.filter_map(track => track.first_tempo).min_by(mark => mark.tick)?.tempo
  MidiFile { ticks_per_quarter, padding, tempo, parts }
}

// Where two tracks disagree, the earlier is right, since the first is meant to hold the meter.
fn meters_of(tracks: [Track]) -> List<Meter> {
  var found = Map<Tick, Meter>()
  for track in tracks {
    for tick, meter in track.meters {
      if not found.has(tick) { found[tick] = meter }
    }
  }

  found.values().sorted_by(meter => meter.from)
}

// It holds the bytes that are still to be read.
type Reader { bytes: [u8] }

data Chunk { kind: [u8], body: [u8] }

fn Reader.next(edit self, count: Size) -> [u8] fails Flaw {
  if count > @bytes.size { fail Flaw.damaged }
  taken = @bytes[..count]
  @bytes = @bytes[count..]
  taken
}

fn Reader.byte(edit self) -> u8 fails Flaw { @next(1)[0] }

fn Reader.data_byte(edit self) -> u8 fails Flaw {
  byte = @byte()
  if byte >= 0x80 { fail Flaw.damaged }
  byte
}

// A quantity has seven bits to a byte, and at most four bytes.
fn Reader.quantity(edit self) -> Size fails Flaw {
  var quantity = 0
  for _ in 0..4 {
    byte = @byte()
    quantity = quantity * 0x80 + (byte & 0x7f)
    if byte < 0x80 { return quantity }
  }

  fail Flaw.damaged
}

fn Reader.chunk(edit self) -> Chunk fails Flaw {
  head = @next(8)
  Chunk { kind: head[..4], body: @next(head.be32(4) else panic("the head has eight bytes")) }
}

data TempoMark { tick: Tick, tempo: Tempo }

type Track {
  name: Text = "",
  first_tempo: TempoMark? = none,
  meters: Map<Tick, Meter> = Map(),
  // Each channel's finished notes.
  notes: Map<Channel, List<Keystroke>> = Map(),
  // When each channel's keys went down, oldest first, for those that haven't come up yet.
  held: Map<(Channel, MidiKey), Deque<Tick>> = Map(),
}

fn read_track(bytes: [u8]) -> Track fails Flaw {
  var reader = Reader { bytes }, track = Track {}, tick: Tick = 0

  // A channel's message may leave out its status, if that's the same as the last one's. The
  // standard has other events end such a run, but some programs carry it on past them.
  var last_status: u8? = none
  while not reader.bytes.is_empty() {
    decreases reader.bytes.size

    tick = Tick.of(tick + reader.quantity()) else fail Flaw.damaged
    has_status = reader.bytes.first() is some(0x80..=0xff)
    status = if has_status { reader.byte() } else { last_status else fail Flaw.damaged }
    match status {
      0x80..=0xef => {
        last_status = status
        key = reader.data_byte()
        velocity = if status is 0xc0..=0xdf { 0 } else { reader.data_byte() }
        if status is 0x90..=0x9f and velocity > 0 {
          track.press(status & 0x0f, key, tick)
        } else if status is 0x80..=0x9f {
          track.release(status & 0x0f, key, tick)
        }
      }
      0xf0 | 0xf7 => _ = reader.next(reader.quantity())
      0xff => {
        kind = reader.byte()
        body = reader.next(reader.quantity())
        if kind == end_of_track { break }
        track.note_meta(kind, body, tick)
      }
      else => fail Flaw.damaged
    }
  }

  // A key that's never let go is held to the track's end.
  for (channel, key), downs in replace(edit track.held, Map()) {
    for down in downs {
      track.notes.get_or_insert(channel, []).push(Keystroke { key, down, up: tick })
    }
  }

  track
}

fn Track.press(edit self, channel: Channel, key: MidiKey, tick: Tick) {
  @held.get_or_insert((channel, key), Deque()).push_back(tick)
}

// If a key was struck again before it was let go, this ends the earlier note.
fn Track.release(edit self, channel: Channel, key: MidiKey, tick: Tick) {
  down = @held.get_or_insert((channel, key), Deque()).pop_front() else return
  @notes.get_or_insert(channel, []).push(Keystroke { key, down, up: tick })
}

fn Track.note_meta(edit self, kind: Int, body: [u8], tick: Tick) fails Flaw {
  match kind {
    reading.track_name => if @name.is_empty() { @name = read_name(body) }
    reading.set_tempo => {
      tempo = read_tempo(body)
      if @first_tempo is none { @first_tempo = TempoMark { tick, tempo } }
    }
    reading.time_signature => @meters[tick] = read_meter(body, tick)
    else => {}
  }
}

// Older programs write Latin-1, and some end a name with a zero byte.
fn read_name(bytes: [u8]) -> Text {
  (written, _) = bytes.cut(0)
  name: Text = written.utf8() else Text.from_latin1(written)
  unicode.trim(name).first_bytes(max_name_size)
}

fn read_tempo(bytes: [u8]) -> Tempo fails Flaw {
  [high, middle, low] = bytes else fail Flaw.damaged
  microseconds = Int(high) * 0x10000 + Int(middle) * 0x100 + Int(low)
  if microseconds == 0 { fail Flaw.damaged }
  ((60_000_000 + microseconds / 2) / microseconds).clamp(min_tempo, max_tempo)
}

fn read_meter(bytes: [u8], from: Tick) -> Meter fails Flaw {
  [beats, power, ..] = bytes else fail Flaw.damaged
  if power >= 32 { fail Flaw.damaged }
  Meter { from, beats, unit: u32(1) << power }
}

// `number` is the track's place in the file, from 1.
fn Track.parts(self, number: Int) -> List<FilePart> {
  title = if @name.is_empty() { "Track {number}" } else { copy @name }
  channels = @notes.keys().filter(channel => channel != drum_channel).sorted()
  channels.map(channel => FilePart {
    name: if channels.size == 1 { copy title } else { "{title}, channel {channel + 1}" },
    notes: @notes.get(channel) else panic("it's one of the keys"),
  })
}
