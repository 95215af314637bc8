// Works out what sounds at each step of a score.
import ../music/instruments { Instrument }
import ../music/notes { Note, Step }
import ../music/songs { Song }
import ../rules/arranging { Score, Track }

// The stalls have the channels after this one.
pub const lead_channel = 0

pub data Tone { channel: Int, instrument: Instrument, note: Note }

pub fn at(score: Score, step: Step) -> List<Tone> {
  claim every tone in result {
    is_from(score, tone) and tone.note.start <= step < tone.note.end
  }

  var tones = of_track(score.lead, lead_channel, step)
  for i, track in score.backing {
    if not track.is_muted { tones.append(of_track(track, i + 1, step)) }
  }

  tones
}

// Two notes may fold onto each other, and then they sound as one and not twice as loud.
fn of_track(track: Track, channel: Int, step: Step) -> List<Tone> {
  claim every tone in result {
    tone.channel == channel and track.notes.has(tone.note) and tone.note.sounds_at(step)
  }

  var tones = List<Tone>()
  for note in track.notes {
    tone = Tone { channel, instrument: track.instrument, note }
    if note.sounds_at(step) and not tones.has(tone) { tones.push(tone) }
  }

  tones
}

spec fn is_from(score: Score, tone: Tone) -> Bool {
  if tone.channel == lead_channel {
    score.lead.notes.has(tone.note)
  } else {
    any track in score.backing { track.notes.has(tone.note) }
  }
}

// The clearance holds among the tones that sound together, which are what the speaker is given.
pub proof fn the_lead_is_heard_clearly(song: Song, step: Step, lead: Tone, backing: Tone) {
  spec sounding = at(arranging.score(song, :making_way), step)

  require sounding.has(lead) and lead.channel == lead_channel
  require sounding.has(backing) and backing.channel != lead_channel

  claim (backing.note.pitch - lead.note.pitch).abs() > song.clearance
}
