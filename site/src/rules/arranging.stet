// Folds every stall of a song. The page draws the awnings, and plays and exports the score.
import ../music/chords
import ../music/instruments { Instrument }
import ../music/notes { Note }
import ../music/songs { Song }
import ../music/stalls { Stall }
import ./folding { Fold, Railway }
import ./gentleness
import ./ringing
import ./tails { Tail }

// The two sides of the comparison switch.
pub type Version = as_written | making_way

// An awning is one repeat of a backing note, and what it does when the lead comes by. Only drawing
// needs its tail, so it has none until `tails.attach`, and none then if its stall doesn't ring.
pub data Awning { written: Note, fold: Fold, tail: Tail? = none }

pub fn Awning.heard(self) -> Note? { @fold.apply(@written) }

// The note as it's written, and all that its tail can cover.
pub fn Awning.extent(self) -> Note { Note { ..@written, end: @tail?.reach() else @written.end } }

// A note folds just when it would crowd the lead, and its tail can crowd it too.
pub fn Awning.is_crowding(self, version: Version) -> Bool {
  version == :as_written and (@fold != :keep or @has_tail_in_the_way())
}

pub fn Awning.has_tail_in_the_way(self) -> Bool { @tail?.is_in_the_way == true }

pub data Track { name: Text, instrument: Instrument, notes: List<Note>, is_muted: Bool = false }
pub data Score { lead: Track, backing: List<Track> }

pub fn awnings(song: Song, stall: Stall) -> List<Awning> {
  claim result.map(awning => awning.written) == stall.lay_out(song.progression)
  claim every awning in result {
    chord = chords.at(song.progression, awning.written.start)
    gentleness.is_gentlest(awning.fold, awning.written, chord, stall.permits, song.railway())
  }

  railway = song.railway()
  stall.lay_out(song.progression).map(written => {
    chord = chords.at(song.progression, written.start)
    Awning { written, fold: folding.choose(written, chord, stall.permits, railway) }
  })
}

fn folded_notes(song: Song, stall: Stall) -> List<Note> {
  claim every note in result {
    gentleness.keeps_away(note, song.railway().lead, song.clearance)
  }

  claim if song.railway().lead.is_empty() { result == stall.lay_out(song.progression) }
  claim result == awnings(song, stall).filter_map(awning => awning.heard())
  claim every note in stall.lay_out(song.progression) {
    if gentleness.keeps_away(note, song.lead, song.clearance) { result.has(note) }
  }

  folded = awnings(song, stall)
  var notes = List<Note>()
  for at, awning in folded {
    invariant if song.railway().lead.is_empty() { notes == stall.lay_out(song.progression)[..at] }
    invariant notes == folded[..at].filter_map(each_one => each_one.heard())

    prove if song.railway().lead.is_empty() { awning.fold == :keep }
    note = awning.heard() else continue
    proof gentleness.free_notes_keep_away(note, song.railway())
    notes.push(note)
  }

  notes
}

fn backing_track(song: Song, stall: Stall, version: Version) -> Track {
  claim result.instrument == stall.instrument and result.is_muted == stall.is_muted
  claim if version == :making_way {
    every note in result.notes {
      gentleness.keeps_away(note, song.railway().lead, song.clearance)
    }
  }

  claim if song.railway().lead.is_empty() or version == :as_written {
    plays(stall, result.notes, stall.lay_out(song.progression), folding.no_railway)
  }

  claim if version == :making_way {
    plays(stall, result.notes, folded_notes(song, stall), song.railway())
  }

  (struck, railway) = match version {
    :as_written => (stall.lay_out(song.progression), folding.no_railway)
    :making_way => (folded_notes(song, stall), song.railway())
  }

  notes = if stall.lets_ring { ringing.ring(struck, railway) } else { struck }
  Track { name: stall.title(), instrument: stall.instrument, notes, is_muted: stall.is_muted }
}

// A stall plays just the notes that it strikes, and holds them longer only if it lets them ring.
spec fn plays(stall: Stall, heard: [Note], struck: [Note], railway: Railway) -> Bool {
  if stall.lets_ring { ringing.are_rung(heard, struck, railway) } else { heard == struck }
}

pub fn score(song: Song, version: Version) -> Score {
  // Every song has a score, so the claims below leave none out.
  claim never panics
  claim terminates

  // No backing note sounds within the clearance of the lead.
  claim if version == :making_way {
    every track in result.backing {
      every note in track.notes {
        gentleness.keeps_away(note, result.lead.notes, song.clearance)
      }
    }
  }

  // Removing the lead restores every stall's original notes, and so does the comparison switch.
  claim result.backing.size == song.stalls.size
  claim if not song.has_lead or song.lead.is_empty() or version == :as_written {
    every i, stall in song.stalls {
      plays(stall, result.backing[i].notes, stall.lay_out(song.progression), folding.no_railway)
    }
  }

  // What's heard is just what each note's gentlest fold leaves of it.
  claim if version == :making_way {
    every i, stall in song.stalls {
      folded = awnings(song, stall).filter_map(awning => awning.fold.apply(awning.written))
      plays(stall, result.backing[i].notes, folded, song.railway())
    }
  }

  // The lead never gives way.
  claim if song.has_lead { result.lead.notes == song.lead } else { result.lead.notes.is_empty() }

  // Each part has its own sound, and only a stall that was muted is silent.
  claim result.lead.instrument == song.lead_instrument and not result.lead.is_muted
  claim every i, stall in song.stalls {
    result.backing[i].instrument == stall.instrument
      and result.backing[i].is_muted == stall.is_muted
  }

  Score {
    lead: Track { name: "Lead", instrument: song.lead_instrument, notes: song.railway().lead },
    backing: song.stalls.map(stall => backing_track(song, stall, version)),
  }
}

// No harm comes to a note that isn't in the lead's way.
pub proof fn a_clear_note_is_heard_as_written(song: Song, index: Size, note: Note) {
  require index < song.stalls.size and song.stalls[index].lay_out(song.progression).has(note)
  require gentleness.keeps_away(note, song.lead, song.clearance)

  claim any heard in score(song, :making_way).backing[index].notes {
    heard == note
      or song.stalls[index].lets_ring
        and heard.end > note.end
        and heard == Note { ..note, end: heard.end }
  }
}
