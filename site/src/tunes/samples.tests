// Builds MIDI files for the tests, by the standard, and with none of the reader's code.
import codec
import ../music/pitches

pub data Event { tick: Int, bytes: List<u8> }

pub fn hex(text: Str) -> List<u8> {
  codec.from_hex(text.words().list().join("")) else panic("it isn't hex")
}

pub fn event(tick: Int, text: Str) -> Event { Event { tick, bytes: hex(text) } }

pub fn meta(tick: Int, kind: u8, body: [u8]) -> Event {
  Event { tick, bytes: concat([[0xff, kind], quantity(body.size), body]) }
}

pub fn named(name: Str) -> Event { meta(0, 3, name.bytes) }

pub fn tempo(tick: Int, microseconds: Int) -> Event { meta(tick, 0x51, hex(microseconds.hex(6))) }

// Each word is a time signature and its tick, as in "3/4@1920".
pub fn meters(text: Str) -> List<Event> {
  text.words().list().map(word => {
    [beats, unit, tick] = word.replace("@", "/").split('/').list().filter_map(it => it.to_int())
      else panic("it isn't a time signature")
    power = [1, 2, 4, 8, 16].find(unit) else panic("unknown unit")
    meta(tick, 0x58, [u8(beats), u8(power), 24, 8])
  })
}

// The name can be of any key, and not just those of the market. Channels are counted from 1.
pub fn note(name: Str, down: Int, up: Int, channel: Int = 1) -> List<Event> {
  keystroke(key_of(name), down, up, channel: channel)
}

pub fn keystroke(key: Int, down: Int, up: Int, channel: Int = 1) -> List<Event> {
  [
    Event { tick: down, bytes: [u8(0x8f + channel), u8(key), 80] },
    Event { tick: up, bytes: [u8(0x7f + channel), u8(key), 64] },
  ]
}

pub fn key_name(key: Int) -> Text { "{pitches.class_name(key % 12)}{key / 12 - 1}" }

fn key_of(name: Str) -> Int {
  List.filled_by(128, key => key_name(key)).find(name) else panic("unknown key")
}

// Each word is a note, as in "C5:0-360".
pub fn played(text: Str) -> List<Event> {
  text.words().list().flat_map(word => {
    (name, some(ticks)) = word.cut(':') else panic("there's no colon")
    [down, up] = ticks.split('-').list().filter_map(it => it.to_int()) else panic("bad ticks")
    note(name, down, up)
  })
}

fn quantity(number: Int) -> List<u8> {
  var bytes: List<u8> = [u8(number % 128)], rest = number / 128
  while rest > 0 {
    bytes.insert(0, u8(128 + rest % 128))
    rest /= 128
  }

  bytes
}

pub fn chunk(kind: Str, body: [u8]) -> List<u8> { concat([kind, hex(body.size.hex(8)), body]) }

pub fn header(format: Int, track_count: Int, division: Int = 480) -> List<u8> {
  chunk("MThd", hex("{format.hex(4)} {track_count.hex(4)} {division.hex(4)}"))
}

// A terse track uses running status, and ends its notes by a velocity of 0.
pub fn track(events: [Event], is_terse: Bool = false) -> List<u8> {
  var body = List<u8>(), tick = 0, status: u8 = 0
  for next in events.sorted_by(it => it.tick) {
    var bytes = copy next.bytes
    if is_terse and bytes[0] is 0x80..=0x8f { bytes = [bytes[0] + 0x10, bytes[1], 0] }
    is_running = is_terse and bytes[0] == status
    if bytes[0] < 0xf0 { status = bytes[0] }
    body.append(quantity(next.tick - tick))
    body.extend(bytes[if is_running { 1 } else { 0 }..])
    tick = next.tick
  }

  chunk("MTrk", body + hex("00 ff2f00"))
}

pub fn one_track(events: [Event]) -> List<u8> { header(0, 1) + track(events) }

pub fn several_tracks(tracks: [List<Event>]) -> List<u8> {
  header(1, tracks.size) + tracks.flat_map(events => track(events))
}

// A run with sixteenths in it, which ends on a note that's played loosely.
pub const run = "C5:0-360 D5:360-480 E5:480-600 F5:600-720 G5:720-840 A5:840-960 B4:965-1900"

pub fn plain_run() -> List<u8> { one_track(played(run)) }

// It has the same notes, with every other kind of event between them.
pub fn cluttered_run() -> List<u8> {
  clutter = [
    event(0, "c0 49"),
    meta(100, 5, "la".bytes),
    event(200, "b0 07 64"),
    event(210, "b0 40 7f"),
    event(400, "f0 05 7e7f0901f7"),
    event(500, "f7 02 9048"),
    event(610, "d0 30"),
    event(620, "d0 31"),
    event(730, "a0 4f 20"),
    event(850, "e0 00 40"),
    meta(1000, 0x7f, List.filled(200, u8(0x90))),
  ]
  header(0, 1) + track(played(run) + clutter, is_terse: true)
}

// It has drums, forty bars of a voice and one piano chord, at 200 beats a minute.
pub fn band() -> List<u8> {
  several_tracks([
    [tempo(0, 300_000)],
    [named("Drums")] + note("C2", 0, 480, channel: 10),
    [named("Voice")]
      + List.filled_by(40, bar => bar * 1920).flat_map(at => note("C5", at, at + 1920)),
    [named("Piano")] + ["C4", "E4", "G4"].flat_map(name => note(name, 0, 960, channel: 2)),
  ])
}
