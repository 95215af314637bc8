import ./reading { read_file }
import ./samples { meta, meters, note, played, one_track, run, several_tracks }

fn padding_for(signatures: Str) -> Int {
  read_file(one_track(meters(signatures) + played(run))).padding
}

test "bars of four quarters are taken as they are, however they're written or said again" {
  expect padding_for(each("", "4/4@0", "2/2@0 8/8@1920 4/4@3840", "4/4@7", "4/4@0 4/4@2400")) == 0
}

test "a short first bar is padded to a whole one" {
  (signatures, ticks) = each(
    ("1/4@0 4/4@480", 1440),
    ("3/4@0 4/4@1440", 480),
    ("1/8@0 2/2@240 4/4@2160", 1680),
    ("3/16@0 4/4@360", 1560),
    ("3/4@0 4/4@480", 1440),
  )
  expect padding_for(signatures) == ticks
}

test "a short last bar is taken, with or without a pickup, and moves nothing" {
  (signatures, ticks) = each(
    ("3/4@7680", 0),
    ("4/4@0 3/4@7680", 0),
    ("2/2@0 4/4@7 1/16@1920", 0),
    ("1/4@0 4/4@480 3/4@2400", 1440),
    ("1/8@0 4/4@240 2/4@4080", 1680),
  )
  expect padding_for(signatures) == ticks
}

test "no part's note may start after a short last bar, but one may be held past it, or be a drum" {
  hymn = meters("1/4@0 4/4@480 3/4@2400") + played("G4:0-480 C5:480-2400 E5:2400-3840")
  more = each(note("C3", 3839, 9000), note("C2", 3840, 4320, channel: 10), meters("3/4@2400"))
  expect read_file(several_tracks([hymn, more])).padding == 1440

  too_late = note("C3", 3840, 4320, channel: each(1, 2))
  expect read_file(one_track(hymn + too_late)) fails :other_bars
  expect read_file(several_tracks([hymn, too_late])) fails :other_bars
}

test "a short last bar may end between two ticks" {
  // With one tick to a quarter note, this bar ends at five and a half.
  head = samples.header(0, 1, division: 1)
  expect read_file(head + samples.track(meters("3/8@4") + played("C5:5-6"))).padding == 0
  expect read_file(head + samples.track(meters("3/8@4") + played("C5:6-7"))) fails :other_bars
}

test "any other length of bar is refused" {
  signatures = each(
    "3/4@0",
    "6/8@0",
    "4/8@0",
    "0/4@0 4/4@1",
    "4/4@0 2/4@1920 4/4@2880",
    "1/4@0 4/4@960",
    "1/4@0 4/4@481",
    "1/4@0 2/4@480 4/4@1440",
    "5/4@0 4/4@2400",
    "1/4@0 3/4@480",
    "1/4@0 3/4@1920",
    "4/4@0 3/4@960",
    "4/4@480 3/4@2400",
    "1/4@0 4/4@480 3/4@1920",
    "1/4@0 4/4@480 3/4@2880",
    "4/4@0 3/4@1920 4/4@3360",
    "4/4@0 3/4@1920 3/4@3840",
    "4/4@0 5/4@1920",
    "4/4@0 0/4@1920",
  )
  expect padding_for(signatures) fails :other_bars
}

test "of two signatures at one tick, a track's later one counts, and then the earlier track's" {
  expect padding_for("4/4@0 1/4@0 4/4@480") == 1440 and padding_for("3/4@0 4/4@0") == 0
  pickup = meters("1/4@0 4/4@480")
  expect read_file(several_tracks([pickup, pickup + played(run), meters("4/4@0")])).padding == 1440
  expect read_file(several_tracks([
    meters("3/4@0"),
    meters("4/4@0") + played(run),
  ])) fails :other_bars
  expect read_file(several_tracks([
    played(run + " C5:3360-3840"),
    meters("3/4@1920"),
  ])) fails :other_bars
}

test "a signature that makes no sense is damage" {
  body = samples.hex(each("04", "04 ff 18 08"))
  expect read_file(one_track([meta(0, 0x58, body)] + played(run))) fails :damaged
}
