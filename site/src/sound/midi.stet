// Writes a score as a Standard MIDI File, with a track for each part that isn't muted.
import ../music/instruments { Instrument }
import ../music/notes { End, Note, steps_per_beat }
import ../music/pitches { highest, lowest }
import ../music/songs { Tempo }
import ../rules/arranging { Score, Track }

const ticks_per_step = 48
const note_off: u8 = 0x80
const note_on: u8 = 0x90
const program_change: u8 = 0xc0
const velocity: u8 = 90
const end_of_track: List<u8> = [0xff, 0x2f, 0]

table general_midi_program(instrument: Instrument) -> u8 {
  :flute   => 73
  :reed    => 71
  :strings => 48
  :keys    => 4
  :guitar  => 24
  :marimba => 12
  :bass    => 32
}

pub fn encode(score: Score, tempo: Tempo, step_count: End) -> List<u8> {
  var tracks = score.backing.filter(track => not track.is_muted)
  tracks.insert(0, score.lead)

  var header: List<u8> = [0, 1]
  header.put_be16(u16(tracks.size + 1))
  header.put_be16(ticks_per_step * steps_per_beat)
  var file = chunk("MThd", header) + chunk("MTrk", tempo_track(tempo))
  for channel, track in tracks {
    file.append(chunk("MTrk", note_track(track, u8(channel), step_count)))
  }

  file
}

fn chunk(kind: Str, body: [u8]) -> List<u8> {
  var bytes = List<u8>()
  bytes.extend(kind)
  bytes.put_be32(u32(body.size))
  bytes.extend(body)
  bytes
}

fn tempo_track(tempo: Tempo) -> List<u8> {
  microseconds_per_beat = 60_000_000 / tempo
  var bytes: List<u8> = [0, 0xff, 0x51, 3, u8(microseconds_per_beat >> 16)]
  bytes.put_be16(u16.wrap(microseconds_per_beat))
  bytes + delay(0) + end_of_track
}

fn note_track(track: Track, channel: u8, step_count: End) -> List<u8> {
  name = track.name.first_bytes(127)
  var bytes: List<u8> = [0, 0xff, 0x03, u8(name.size)]
  bytes.extend(name)
  bytes.extend([0, program_change | channel, general_midi_program(track.instrument)])
  var last_step = 0
  for step in 0..=step_count {
    for (status, pitch) in events_at(track.notes, step) {
      bytes.append(delay(step - last_step))
      bytes.extend([status | channel, pitch, velocity])
      last_step = step
    }
  }

  bytes + delay(step_count - last_step) + end_of_track
}

// A key can't be held twice, so a note that has folded onto another one strikes the key again.
fn events_at(notes: [Note], step: Int) -> List<(u8, u8)> {
  // Every note is struck and let go, and no other key is touched.
  claim every key: u8 {
    result.has((note_on, key)) == is_strike_due(notes, key, step)
  }

  claim every key: u8 {
    result.has((note_off, key)) == is_release_due(notes, key, step)
  }

  // The releases come first, or one could end a note that has only just been struck.
  claim every i in 1..result.size { result[i - 1].0 == note_off or result[i].0 == note_on }

  nearby = notes.filter(note => note.start <= step <= note.end)
  var releases = List<(u8, u8)>(), strikes = List<(u8, u8)>()
  for pitch in lowest..=highest {
    invariant every event in strikes { event.0 == note_on and is_strike_due(notes, event.1, step) }
    invariant every event in releases {
      event.0 == note_off and is_release_due(notes, event.1, step)
    }

    invariant every key: u8 {
      if key < pitch and is_strike_due(notes, key, step) { strikes.has((note_on, key)) }
    }

    invariant every key: u8 {
      if key < pitch and is_release_due(notes, key, step) { releases.has((note_off, key)) }
    }

    on_key = nearby.filter(note => note.pitch == pitch)
    was_held = on_key.any(note => note.sounds_at(step - 1))
    is_held = on_key.any(note => note.sounds_at(step))
    is_struck = on_key.any(note => note.start == step)
    prove was_held == holds(notes, pitch, step - 1)
    prove is_held == holds(notes, pitch, step)
    prove is_struck == is_strike_due(notes, pitch, step)
    if was_held and (is_struck or not is_held) { releases.push((note_off, u8(pitch))) }
    if is_struck { strikes.push((note_on, u8(pitch))) }
  }

  releases + strikes
}

spec fn is_strike_due(notes: [Note], key: Int, step: Int) -> Bool {
  any note in notes { note.pitch == key and note.start == step }
}

// A key is let go when its last note ends, and otherwise only to be struck again.
spec fn is_release_due(notes: [Note], key: Int, step: Int) -> Bool {
  holds(notes, key, step - 1) and (not holds(notes, key, step) or is_strike_due(notes, key, step))
}

spec fn holds(notes: [Note], key: Int, step: Int) -> Bool {
  any note in notes { note.pitch == key and note.start <= step < note.end }
}

// A delay has seven bits to a byte, and a whole song fits in two bytes.
fn delay(steps: Int) -> List<u8> {
  ticks = steps * ticks_per_step
  if ticks < 128 { [u8(ticks)] } else { [u8(128 + ticks / 128), u8(ticks % 128)] }
}
