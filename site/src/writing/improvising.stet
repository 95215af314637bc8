// Makes up a lead. It wanders by small steps, and lands on a chord note wherever it lingers.
import random
import ../music/chords
import ../music/notation
import ../music/songs { Melody, Song }
import ./parts { Cell, Part }

const lowest = notation.pitch("D4")
const highest = notation.pitch("G5")
const opening = notation.pitch("C5")

// Each is a bar in the shorthand of notation.stet, with an x where a note is yet to be chosen.
const rhythms = [
  "x - - x x - x -", "x - x x - - x -", ". x x x x - x -", "x - x - x x x -", "x - - x - - x x",
]

const endings = ["x - - - - - . .", "x - x - - - . ."]
const intervals = [-5, -3, -2, -2, 2, 2, 3, 4]

pub fn tune(song: Song, seed: u64) -> Melody {
  var dice = random.new(seed)
  (call, answer) = (rhythms[dice.below(rhythms.size)], rhythms[dice.below(rhythms.size)])
  ending = endings[dice.below(endings.size)]
  phrase = [call, answer, call, ending]

  // The tune comes to rest in the last bar, even if that's partway through a phrase.
  bars = List.filled_by(song.bars() - 1, bar => phrase[bar % phrase.size]).join(" ")
  var notes = notation.line("{bars} {ending}".replace("x", "C4")), pitch = opening
  for edit note in notes {
    interval = intervals[dice.below(intervals.size)]
    aim = if lowest <= pitch + interval <= highest { pitch + interval } else { pitch - interval }
    cell = Cell { step: note.start, pitch: aim.clamp(lowest, highest) }
    is_passing = note.length() == 1 and song.snap_to is not none
    pitch = if is_passing {
      Part.lead.snap(song, cell)
    } else {
      chords.at(song.progression, cell.step).nearest(cell.pitch)
    }

    note.pitch = pitch
  }

  notes
}
