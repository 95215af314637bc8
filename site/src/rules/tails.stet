// Works out the tails that are drawn on a stall's awnings, to show their ringing.
import ../music/notes { End, Note }
import ../music/stalls { Stall }
import ./arranging { Awning }
import ./folding { Railway, no_railway }
import ./ringing

// A tail runs from its note's written end to one of these, as its awning is spread out or folded.
// `is_in_the_way` is whether it crowds the lead when it's spread out.
pub data Tail { spread: End, folded: End, is_in_the_way: Bool = false }

pub fn Tail.reach(self) -> End { max(@spread, @folded) }

// If the stall lets ring, each of its awnings gets a tail, even one that has no length.
pub fn attach(stall: Stall, take awnings: List<Awning>, railway: Railway) -> List<Awning> {
  if not stall.lets_ring { return awnings }

  written_strikes = ringing.strikes_of(awnings.map(it => it.written))
  heard_strikes = ringing.strikes_of(awnings.filter_map(it => it.heard()))
  for edit awning in awnings {
    end = awning.written.end
    spread = ringing.ringing_end(awning.written, written_strikes, no_railway)
    is_in_the_way =
      spread > end and railway.is_crowded_by(Note { ..awning.written, start: end, end: spread })

    // A note that's dropped or shortened leaves nothing after its written end.
    heard_end = awning.heard().map(note => ringing.ringing_end(note, heard_strikes, railway))
    awning.tail = Tail { spread, folded: max(end, heard_end else end), is_in_the_way }
  }

  awnings
}
