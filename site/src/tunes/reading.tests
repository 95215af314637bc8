import ./samples {
  band, chunk, cluttered_run, event, header, hex, key_name, meta, named, note, played, one_track,
  plain_run, run, several_tracks, track,
}

// Spells the first part's notes as `played` takes them.
fn spelled(bytes: [u8]) -> Text {
  in_order = read_file(bytes).parts[0].notes.sorted_by(it => (it.down, it.key))
  in_order.map(it => "{key_name(it.key)}:{it.down}-{it.up}").join(" ")
}

fn listed(bytes: [u8]) -> List<Text> {
  read_file(bytes).parts.map(part => "{part.name} ({part.notes.size})")
}

test "a file that's written out by hand is read" {
  bytes = hex("4d546864 00000006 0000 0001 0060 4d54726b 0000000d 00903c40 8140803c40 00ff2f00")
  expect read_file(bytes).ticks_per_quarter == 96 and read_file(bytes).tempo is none
  expect spelled(bytes) == "C4:0-192"
}

test "running status, a velocity of 0 and other kinds of event make no difference" {
  expect spelled(plain_run()) == run and spelled(cluttered_run()) == run
}

test "a longer header, an unknown chunk and padding at the end are passed over" {
  head = chunk("MThd", hex("0001 0001 01e0 ffff"))
  expect spelled(head + chunk("XFIH", hex("903c40")) + track(played(run)) + hex("1a1a00")) == run
}

test "a track ends at its closing event, or without one at its last" {
  played = "00903c40 60803c40"
  expect spelled(header(0, 1) + chunk("MTrk", hex(played + each("", "00ff2f00 00903e40"))))
    == "C4:0-96"
}

test "a release ends its key's earliest note, and a key that's never let go ends with the track" {
  expect spelled(one_track(played("C4:0-500 C4:480-960 C4:960-960")))
    == "C4:0-500 C4:480-960 C4:960-960"
  unpaired = [
    event(0, "80 3c 40"), event(10, "90 3c 40"), event(20, "81 3c 40"), event(700, "b0 07 00"),
  ]
  expect spelled(one_track(unpaired)) == "C4:10-700"
}

test "a part is one channel's notes in one track, apart from drums" {
  expect listed(band()) == ["Voice (40)", "Piano (3)"]
  mixed = note("C4", 0, 9, channel: 16) + note("C2", 0, 9, channel: 10) + played("C4:5-20 D4:20-30")
  expect listed(one_track(mixed)) == ["Track 1, channel 1 (2)", "Track 1, channel 16 (1)"]
  expect listed(several_tracks([[named("Title")], played("C4:0-9"), played("C4:0-9 D4:9-19")]))
    == ["Track 2 (1)", "Track 3 (2)"]
}

test "a name is read in either encoding, without its padding, and only as much as would show" {
  names = [hex("466cc3bb7465"), hex("20466cfb74652000ff"), hex("2020"), List.filled(999, u8('x'))]
  tracks = names.map(name => [meta(0, 3, name)] + played("C4:0-9"))
  expect listed(several_tracks(tracks))
    == ["Flûte (1)", "Flûte (1)", "Track 3 (1)", "{"x".repeat(200)} (1)"]
}

test "the tempo is rounded, and held to the slider's range" {
  (microseconds, bpm) =
    each((500_000, 120), (497_926, 120), (497_925, 121), (960_000, 63), (1, 180), (0xffffff, 50))
  expect read_file(one_track([samples.tempo(0, microseconds)] + played(run))).tempo == bpm
}

test "the first tempo is the earliest, whichever track has it" {
  tracks: List<List<samples.Event>> = [
    [samples.tempo(960, 500_000)],
    [samples.tempo(9, 600_000), samples.tempo(99, 400_000)],
  ]
  expect read_file(several_tracks(tracks + [played(run)])).tempo == 100
}

test "a file that isn't MIDI of format 0 or 1, in beats and with a part, is refused for that" {
  expect read_file(each("", "Twinkle, twinkle, little star").bytes) fails :not_midi
  expect read_file(header(2, 1) + track(played(run))) fails :other_format
  expect read_file(header(0, 1, division: 0xe728) + track(played(run))) fails :not_in_beats
  expect read_file(one_track(note("C2", 0, 480, channel: 10))) fails :no_parts
  expect read_file(header(1, 0)) fails :no_parts
}

test "a file of 1 MB is read, and one of a byte more is refused" {
  var bytes = plain_run()
  bytes.grow_by(1_048_576 - bytes.size, 0)
  expect spelled(bytes) == run
  bytes.push(0)
  expect read_file(bytes) fails :too_large
}

test "a file that's cut short anywhere is refused" {
  bytes = each(cluttered_run(), band())
  for size in 4..bytes.size { expect read_file(bytes[..size]) fails :damaged }
}

test "each kind of damage is refused" {
  events = each(
    "00 3c40",
    "00 903c",
    "00 90 3c 80",
    "00 f4",
    "8080808000 903c40",
    "00 f0 05 00",
    "00 ff01 7f 00",
    "00 ff51 02 0700",
    "00 ff51 03 000000",
  )
  expect read_file(header(1, 2) + track(played(run)) + chunk("MTrk", hex(events))) fails :damaged
  expect read_file(header(0, 1, division: 0) + track(played(run))) fails :damaged
}
