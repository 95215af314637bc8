// Checks the lengths of a file's bars, which its time signatures give.
import ./files { FilePart, Flaw, Tick, TicksPerQuarter }

// From this tick on, a bar is `beats` times one `unit`th of a whole note.
pub data Meter { from: Tick, beats: u8, unit: u32 }

fn Meter.is_whole(self) -> Bool { @beats == @unit }

// Refuses the file unless all of its bars are whole, but for a pickup and a short last bar. Returns
// the padding, which is the ticks that a pickup needs in front to make it whole, or else 0.
// The meters are in order, and no two are at the same tick.
pub fn check_bars(meters: [Meter], ticks_per_quarter: TicksPerQuarter, parts: [FilePart]) -> Tick
    fails Flaw {
  spec whole_bar = 4 * ticks_per_quarter

  // Bars of four quarters are never refused or moved, and nor is a short last bar after them.
  claim if meters.all(meter => meter.beats == meter.unit) { succeeds and result == 0 }
  claim if meters.last() is some(last)
      and meters[..meters.size - 1].all(meter => meter.beats == meter.unit)
      and is_short_last_bar(last, 0, whole_bar, parts) {
    succeeds and result == 0
  }

  // Any other bar is the first, and the second then starts just one whole bar in. Or it's the last.
  claim if succeeds {
    every i, meter in meters {
      meter.beats == meter.unit
        or i == 0 and meter.from == 0 and meters.size > 1 and meters[1].from + result == whole_bar
        or i == meters.size - 1 and is_short_last_bar(meter, result, whole_bar, parts)
    }
  }

  // Only a pickup moves the notes.
  claim if succeeds and result != 0 { meters[0].from == 0 and meters[0].beats < meters[0].unit }

  bar_ticks = 4 * ticks_per_quarter
  last = meters.last() else return 0
  if last.is_whole() { return check_pickup(meters, bar_ticks) }

  ticks = check_pickup(meters[..meters.size - 1], bar_ticks)
  is_after_whole_bars = last.from > 0 and (ticks + last.from) % bar_ticks == 0
  if not is_after_whole_bars or not (0 < last.beats < last.unit) { fail Flaw.other_bars }
  end = last.from + (bar_ticks * last.beats).ceil_div(last.unit)
  if parts.any(part => part.notes.any(note => note.down >= end)) { fail Flaw.other_bars }
  ticks
}

// It begins on a later bar line than the first, and every note starts before one bar of it is over.
spec fn is_short_last_bar(meter: Meter, padding: Int, whole_bar: Int, parts: [FilePart]) -> Bool {
  0 < meter.beats < meter.unit
    and meter.from > 0
    and (padding + meter.from) % whole_bar == 0
    and every part in parts {
      every note in part.notes {
        (note.down - meter.from) * meter.unit < whole_bar * meter.beats
      }
    }
}

// Does the same as `check_bars`, where only the first bar may be short.
fn check_pickup(meters: [Meter], bar_ticks: Int) -> Tick fails Flaw {
  if meters.all(meter => meter.is_whole()) { return 0 }
  [pickup, second, ..] = meters else fail Flaw.other_bars
  is_one_short_bar = pickup.from == 0
    and pickup.beats < pickup.unit
    and second.from < bar_ticks
    and second.from * pickup.unit <= bar_ticks * pickup.beats
  if not is_one_short_bar or meters[1..].any(meter => not meter.is_whole()) { fail Flaw.other_bars }
  bar_ticks - second.from
}
