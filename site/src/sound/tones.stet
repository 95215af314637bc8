// Works out what sounds at each step of a score.
import ../music/instruments { Instrument }
import ../music/notes { Step }
import ../music/pitches { Pitch }
import ../music/songs { Song }
import ../rules/arranging { Score, Track }

// The stalls have the channels after this one.
pub const lead_channel = 0

// A tone is a pitch that a part holds down, like a key. It doesn't say which note it's for, so two
// notes that land on one pitch share a tone, and a note keeps its tone when its end is moved.
pub data Tone { channel: Int, instrument: Instrument, pitch: Pitch }

pub fn at(score: Score, step: Step) -> List<Tone> {
  // It gives just the tones that are due, with none left out.
  claim every tone: Tone { result.has(tone) == is_due(score, tone, step) }

  // No part is twice as loud on a pitch because two of its notes have landed there.
  claim are_undoubled(result)

  var tones = of_track(score.lead, lead_channel, step)
  for i, track in score.backing {
    // Each stall's channel is a new one, so its tones can't double those before it.
    invariant are_undoubled(tones) and every tone in tones { tone.channel <= i }

    if not track.is_muted { tones.append(of_track(track, i + 1, step)) }
  }

  tones
}

fn of_track(track: Track, channel: Int, step: Step) -> List<Tone> {
  claim every tone: Tone {
    result.has(tone) == (tone.channel == channel and plays(track, tone, step))
  }

  claim are_undoubled(result)

  var tones = List<Tone>()
  for note in track.notes {
    tone = Tone { channel, instrument: track.instrument, pitch: note.pitch }
    if note.sounds_at(step) and not tones.has(tone) { tones.push(tone) }
  }

  tones
}

// Whether one of the tones that are due at a step has a note that begins there.
pub fn is_struck(score: Score, tone: Tone, step: Step) -> Bool {
  track = if tone.channel == lead_channel { score.lead } else { score.backing[tone.channel - 1] }
  track.notes.any(note => note.start == step and note.pitch == tone.pitch)
}

spec fn is_due(score: Score, tone: Tone, step: Step) -> Bool {
  if tone.channel == lead_channel {
    plays(score.lead, tone, step)
  } else {
    score.backing.get(tone.channel - 1) is some(track)
      and not track.is_muted
      and plays(track, tone, step)
  }
}

spec fn plays(track: Track, tone: Tone, step: Step) -> Bool {
  tone.instrument == track.instrument
    and any note in track.notes { note.pitch == tone.pitch and note.start <= step < note.end }
}

spec fn are_undoubled(tones: [Tone]) -> Bool {
  every later in 0..tones.size {
    every earlier in 0..later {
      tones[earlier].channel != tones[later].channel or tones[earlier].pitch != tones[later].pitch
    }
  }
}

// The clearance holds among the tones that sound together, which are what the speaker is given.
pub proof fn the_lead_is_heard_clearly(song: Song, step: Step, lead: Tone, backing: Tone) {
  spec sounding = at(arranging.score(song, :making_way), step)

  require sounding.has(lead) and lead.channel == lead_channel
  require sounding.has(backing) and backing.channel != lead_channel

  claim (backing.pitch - lead.pitch).abs() > song.clearance
}
