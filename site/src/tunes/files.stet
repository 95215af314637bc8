// What's taken from a MIDI file, and the reasons that one can be refused.
import ../music/songs { Tempo }

pub const max_file_size = 1024 * 1024

// No file within that size can count this far, even if it's nothing but the longest delays.
pub const max_tick = 1 << 48

// Time in a file is counted in ticks from its start.
pub type Tick = Int where 0 <= it <= max_tick
pub type TicksPerQuarter = Int where 1 <= it < 0x8000

// A pitch as a file gives it, which may be outside the market.
pub type MidiKey = Int where 0 <= it < 128

pub data Keystroke { key: MidiKey, down: Tick, up: Tick }

// One channel's notes in one track.
pub data FilePart { name: Text, notes: List<Keystroke> }

pub data MidiFile {
  ticks_per_quarter: TicksPerQuarter,
  // The ticks that go in front of a pickup, to make it a whole bar.
  padding: Tick,
  tempo: Tempo?,
  parts: List<FilePart>,
}

pub table Flaw | reason: Str {
  too_large    | "It’s over 1 MB."
  not_midi     | "It isn’t a Standard MIDI File."
  other_format | "It isn’t a MIDI file of format 0 or 1."
  damaged      | "It’s damaged, or has been cut short."
  not_in_beats | "It’s timed in frames, and not in beats."
  other_bars   | "Its bars aren’t all four quarter notes long. Only the first and last may be shorter."
  no_parts     | "It has no notes, apart from any drums."
}
