// An awning as it looks at one moment. The market draws this, and the pen and the caption go by it.
import ../music/notes { End, Note }
import ./arranging { Awning }

// One that's spread out still has its fold, which its outline shows and the caption explains.
pub data DrawnAwning { awning: Awning, is_folded: Bool }

// The lead never folds, but its notes are taken hold of just as a stall's are.
pub fn of_lead(lead: [Note]) -> List<DrawnAwning> {
  lead.map(written => DrawnAwning { awning: Awning { written, fold: :keep }, is_folded: false })
}

// Returns where the cloth hangs, or none if it's rolled up.
pub fn DrawnAwning.cloth(self) -> Note? {
  if @is_folded { @awning.heard() } else { @awning.written }
}

pub fn DrawnAwning.tail_end(self) -> End {
  tail = @awning.tail else return @awning.written.end
  if @is_folded { tail.folded } else { tail.spread }
}
