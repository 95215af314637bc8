import random
import ../helpers/sample_songs { broken_chord, crowded_song, ringing_song, spans }
import ../music/notation { line, progression }
import ../music/songs { Song }
import ../music/stalls { Stall }
import ./arranging { Version }
import ./folding { Permits }
import ./tails

fn played(song: Song, version: Version = :making_way) -> List<Note> {
  arranging.score(song, version).backing[0].notes
}

fn first_bar(song: Song, version: Version = :making_way) -> Text {
  spans(played(song, version: version).filter(note => note.start < 8))
}

test "a note rings to the bar line, or until its own stall strikes its pitch again" {
  var song = broken_chord
  song.stalls.push(Stall { ..song.stalls[0], cloth: 1, notes: line(". . . E3 . . . G3") })
  expect first_bar(song, version: each(:as_written, :making_way)) == "C3:1-6 E3:3-8 G3:5-8 C3:7-8"
}

test "a note that ends on a bar line, or where its pitch is struck again, doesn't ring on" {
  notes = line("C3 C3 - - - - - -")
  expect first_bar(ringing_song(notes)) == "C3:1-1 C3:2-8"
}

test "two notes that overlap on a pitch sound as one, which rings on from the later end" {
  song = ringing_song(line("C3 - - - - - - - | - -") + line(". . C3"), loop_bars: 2)
  expect first_bar(song) == "C3:1-16 C3:3-8"
}

test "ringing stops where the lead comes within the clearance, and doesn't start again" {
  (lead, heard) = each(
    (". . . . E♭4", "C4:1-4"),
    (". . . . A3", "C4:1-4"),
    (". . . . E4", "C4:1-8"),
    (". C4", "C4:1-1"),
    (". . . . . . . . | C4", "C4:1-8"),
  )
  var song = Song { ..ringing_song(line("C4")), lead: line(lead) }
  song.stalls[0].permits.shorten = each(true, false)
  expect first_bar(song) == heard and first_bar(song, version: :as_written) == "C4:1-8"
  expect first_bar(Song { ..song, has_lead: false }) == "C4:1-8"
}

test "a note folds by its written length, and then what's left of it rings" {
  (lead, permits, heard) = each(
    (". C4", Permits {}, "C4:1-1"),
    ("C4", Permits { late: true }, "C4:2-8"),
    ("C4", Permits {}, "C3:1-8"),
    ("C4 . . . . D3", Permits {}, "C3:1-5"),
    ("C4", Permits { octave: false }, "E4:1-8"),
    ("C4", Permits { octave: false, chord_note: false }, ""),
  )
  var song = Song { ..ringing_song(line("C4 -")), lead: line(lead) }
  song.stalls[0].permits = permits
  expect first_bar(song) == heard
}

test "a strike stops the ringing of the pitch that it's heard at" {
  song = Song { ..ringing_song(line("C3+C4 . C4 - - -")), lead: line(". . . C4") }
  expect first_bar(song, version: :as_written) == "C3:1-8 C4:1-2 C4:3-8"
  expect first_bar(song) == "C3:1-2 C4:1-3 C3:3-8"
}

// It goes through the song an eighth at a time, as a piano would, with a damper on each string.
fn on_a_piano(dry: [Note], lead: [Note], clearance: Int) -> List<Note> {
  var held: List<Note> = dry
  for eighth in 0..256 {
    if eighth % 8 == 0 { continue }
    for edit note in held {
      if note.end != eighth { continue }
      is_struck = dry.any(other => other.start == eighth and other.pitch == note.pitch)
      is_in_the_way = lead.any(other => {
        other.start <= eighth < other.end and (other.pitch - note.pitch).abs() <= clearance
      })

      if not is_struck and not is_in_the_way { note.end += 1 }
    }
  }

  held
}

// Thins out a crowded song, and loops it through nine bars with other permits, chords and a lead.
fn crowded_loops(seed: u64) -> Song {
  var song = crowded_song(seed), dice = random.new(~seed), lead = List<Note>()
  for edit stall in song.stalls {
    stall.notes.truncate(dice.below(stall.notes.size + 1))
    stall.bars = 2
    stall.follows_chords = dice.below(3) > 0
    stall.permits.late = dice.below(2) == 0
  }

  for start in 0..72 by 3 {
    note = Note { start, end: start + 1 + dice.below(3), pitch: 55 + dice.below(24) }
    if dice.below(2) == 0 { lead.push(note) }
  }

  chords = progression("Cmaj Dmaj Amin7 ".repeat(3))
  Song { ..song, progression: chords, lead, clearance: dice.below(5) }
}

test "the switch does what a pedal would to the dry sound, in its stall alone" (
  seed: u64,
  version: Version,
) {
  var song = crowded_loops(seed), expected = arranging.score(song, version)
  index = Int(seed % 3)
  song.stalls[index].lets_ring = true
  lead: List<Note> = if version == :making_way { song.lead } else { [] }
  expected.backing[index].notes = on_a_piano(expected.backing[index].notes, lead, song.clearance)
  expect arranging.score(song, version) == expected
}

test "the tails that are drawn are the ringing that's heard" (seed: u64) {
  var song = crowded_loops(seed)
  song.stalls[0].lets_ring = true
  awnings = arranging.awnings(song, song.stalls[0])
  var spread = List<Note>(), folded = List<Note>()
  for awning in tails.attach(song.stalls[0], awnings, song.railway()) {
    (written, some(tail)) = (awning.written, awning.tail) else panic("it has no tail")
    spread.push(Note { ..written, end: tail.spread })
    heard = awning.heard() else continue
    folded.push(Note { ..heard, end: heard.end + tail.folded - written.end })
  }

  expect spread == played(song, version: :as_written) and folded == played(song)
}
