// Works out what sounds at each step of a score.
import ../music/instruments { Instrument }
import ../music/notes { Note, Step }
import ../music/songs { Song }
import ../rules/arranging { Score, Track }

// The stalls have the channels after this one.
pub const lead_channel = 0

pub data Tone { channel: Int, instrument: Instrument, note: Note }

pub fn at(score: Score, step: Step) -> List<Tone> {
  // It gives just the tones that are due, with none left out and none doubled.
  claim every tone: Tone {
    result.has(tone) == (is_from(score, tone) and tone.note.start <= step < tone.note.end)
  }

  claim are_distinct(result)

  // No part is twice as loud on a pitch because two of its notes have landed there.
  claim every later in 0..result.size {
    every earlier in 0..later {
      result[earlier].channel != result[later].channel
        or result[earlier].note.pitch != result[later].note.pitch
    }
  }

  var tones = of_track(score.lead, lead_channel, step)
  for i, track in score.backing {
    invariant are_distinct(tones) and every tone in tones { tone.channel <= i }

    if not track.is_muted { tones.append(of_track(track, i + 1, step)) }
  }

  tones
}

// Two notes may fold onto each other, and then they sound as one and not twice as loud.
fn of_track(track: Track, channel: Int, step: Step) -> List<Tone> {
  claim every tone: Tone {
    result.has(tone)
      == (tone.channel == channel and plays(track, tone) and tone.note.sounds_at(step))
  }

  claim are_distinct(result)

  var tones = List<Tone>()
  for note in track.notes {
    tone = Tone { channel, instrument: track.instrument, note }
    if note.sounds_at(step) and not tones.has(tone) { tones.push(tone) }
  }

  tones
}

spec fn is_from(score: Score, tone: Tone) -> Bool {
  if tone.channel == lead_channel {
    plays(score.lead, tone)
  } else {
    score.backing.get(tone.channel - 1) is some(track) and not track.is_muted and plays(track, tone)
  }
}

spec fn plays(track: Track, tone: Tone) -> Bool {
  tone.instrument == track.instrument and track.notes.has(tone.note)
}

spec fn are_distinct(tones: [Tone]) -> Bool {
  every later in 0..tones.size {
    every earlier in 0..later { tones[earlier] != tones[later] }
  }
}

// The clearance holds among the tones that sound together, which are what the speaker is given.
pub proof fn the_lead_is_heard_clearly(song: Song, step: Step, lead: Tone, backing: Tone) {
  spec sounding = at(arranging.score(song, :making_way), step)

  require sounding.has(lead) and lead.channel == lead_channel
  require sounding.has(backing) and backing.channel != lead_channel

  claim (backing.note.pitch - lead.note.pitch).abs() > song.clearance
}
