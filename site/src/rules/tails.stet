// Works out the tails that are drawn on a stall's awnings, to show their ringing.
import ../music/notes { End, Note }
import ../music/stalls { Stall }
import ./arranging { Awning }
import ./folding { Railway, no_railway }
import ./ringing

// A tail runs from its note's written end to one of these, as its awning is spread out or folded.
// `is_in_the_way` is whether it crowds the lead when it's spread out.
pub data Tail { spread: End, folded: End, is_in_the_way: Bool = false }

pub fn Tail.reach(self) -> End { max(@spread, @folded) }

// A stall that lets ring has one for each awning, even if it has no length. Any other has none.
pub fn of(stall: Stall, awnings: [Awning], railway: Railway) -> List<Tail> {
  if not stall.lets_ring { return [] }

  var tails = awnings.map(it => Tail { spread: it.written.end, folded: it.written.end })
  as_written = ringing.ring(awnings.map(it => it.written), no_railway)
  making_way = ringing.ring(awnings.filter_map(it => it.heard()), railway)
  var heard_count = 0
  for i, awning in awnings {
    (end, held) = (awning.written.end, as_written[i])
    tails[i].spread = held.end
    tails[i].is_in_the_way = held.end > end and railway.is_crowded_by(Note { ..held, start: end })
    if awning.fold == :drop { continue }
    tails[i].folded = max(end, making_way[heard_count].end)
    heard_count += 1
  }

  tails
}
