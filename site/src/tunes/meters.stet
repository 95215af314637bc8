// Checks the lengths of a file's bars, which its time signatures give.
import ./files { Flaw, Tick, TicksPerQuarter }

// From this tick on, a bar is `beats` times one `unit`th of a whole note.
pub data Meter { from: Tick, beats: u8, unit: u32 }

fn Meter.is_whole(self) -> Bool { @beats == @unit }

// Returns the ticks that a pickup needs in front to make it a whole bar, or 0 if there's no pickup.
// The meters are in order, and no two are at the same tick.
pub fn padding(meters: [Meter], ticks_per_quarter: TicksPerQuarter) -> Tick fails Flaw {
  spec whole_bar = 4 * ticks_per_quarter

  // Bars of four quarters are never refused or moved.
  claim if meters.all(meter => meter.beats == meter.unit) { succeeds and result == 0 }

  // Any other bar is the first, and the second then starts just one whole bar in.
  claim if succeeds {
    every i, meter in meters {
      meter.beats == meter.unit
        or i == 0 and meter.from == 0 and meters.size > 1 and meters[1].from + result == whole_bar
    }
  }

  if meters.all(meter => meter.is_whole()) { return 0 }
  [pickup, second, ..] = meters else fail Flaw.other_bars
  bar_ticks = 4 * ticks_per_quarter
  is_one_short_bar = pickup.from == 0
    and pickup.beats < pickup.unit
    and second.from < bar_ticks
    and second.from * pickup.unit <= bar_ticks * pickup.beats
  if not is_one_short_bar or meters[1..].any(meter => not meter.is_whole()) { fail Flaw.other_bars }
  bar_ticks - second.from
}
