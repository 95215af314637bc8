// Counts what became of the backing notes, leaving out those of muted stalls.
import ../music/songs { Song }
import ./arranging { Score, Version }
import ./folding { Railway }

pub data Tally {
  kept: Int,
  shortened: Int = 0,
  octaves: Int = 0,
  chord_notes: Int = 0,
  dropped: Int = 0,
}

pub fn Tally.of(song: Song, version: Version) -> Tally {
  heard = song.stalls.filter(stall => not stall.is_muted)
  awnings = heard.flat_map(stall => arranging.awnings(song, stall))
  if version == :as_written { return Tally { kept: awnings.size } }

  Tally {
    kept: awnings.count(awning => awning.fold is :keep),
    shortened: awnings.count(awning => awning.fold is :shorten(_) | :late(_)),
    octaves: awnings.count(awning => awning.fold is :octave(_)),
    chord_notes: awnings.count(awning => awning.fold is :chord_note(_)),
    dropped: awnings.count(awning => awning.fold is :drop),
  }
}

// Counts the notes that can be heard in the lead's way.
pub fn crowding(score: Score, railway: Railway) -> Int {
  heard = score.backing.filter(track => not track.is_muted)
  heard.sum(track => track.notes.count(note => railway.is_crowded_by(note)))
}
