// Plays the score. Each step is sent to the speaker just before it's due, and from the score as it
// is then, so a change is heard from the next step sent, even in the middle of a long note.
import widgets/toasts
import ../music/instruments { Instrument }
import ../music/notes { Step, steps_per_beat }
import ../music/pitches { Pitch }
import ../rules/arranging { Awning }
import ../rules/drawing { DrawnAwning }
import ../rules/passing
import ../sound/speaker { Speaker }
import ../sound/tones { Tone }
import ./arrangement
import ./studio

// The speaker is told of a step between this many seconds ahead, which leaves time for a fade.
const least_notice = 0.04
const most_notice = 0.16

const audition_seconds = 0.25

pub var is_playing = false

// How many steps into the song the music is, with the part of a step that has passed.
pub var position = 0.0
pub live step: Step = @position.floor().to_int_clamped(0, studio.step_count - 1)

var sounding: List<Tone> = []
var steps_sent = 0

// If this is past the song's end when it's due, the music goes back to the top.
var next_step = 0
var next_step_time = 0.0

// All the tones that have been silenced have faded by this time.
var quiet_time = 0.0

// The music that was last stopped has faded by this time.
var music_end_time = 0.0

live step_seconds = 60.0 / F64(studio.song.tempo * steps_per_beat)

// While the music is stopped, every fold shows at once. While it plays, the train has to get past
// an awning's tail too.
pub fn as_drawn(awning: Awning) -> DrawnAwning {
  is_folded = arrangement.version == :making_way
    and (not @is_playing or passing.is_near(awning.extent(), @step, studio.step_count))
  DrawnAwning { awning, is_folded }
}

// Sounds a note as it's written, unless that would get in the way of the music.
pub fn audition(instrument: Instrument, pitch: Pitch) {
  if @is_playing or not Speaker.wake() { return }
  tone = Tone { channel: tones.lead_channel, instrument, pitch }
  time = max(Speaker.now(), @music_end_time)
  Speaker.start(tone, time)
  silence(tone, time + audition_seconds)
}

pub fn play_or_stop() {
  if @is_playing { stop() } else { play_from(0) }
}

pub fn play_from(first: Step) {
  if @is_playing { stop() }
  if not Speaker.wake() {
    return toasts.show("This browser can’t make sound.", kind: :error)
  }

  // A tone that's still dying away hasn't made way for the lead there, so wait for it.
  @next_step_time = @quiet_time
  @steps_sent = 0
  @next_step = first
  @position = F64(first)
  @is_playing = true
}

fn stop() {
  @is_playing = false
  sound_only([], Speaker.now() + least_notice)
  @music_end_time = @quiet_time
}

task send_steps {
  run while @is_playing

  loop {
    // If the page has hung, the music goes on from where it was, and doesn't rush to catch up.
    now = Speaker.now()
    @next_step_time = max(@next_step_time, now + least_notice)
    if @next_step_time < now + most_notice { send_next_step() }
    await sleep(20ms)
  }
}

task follow_the_music {
  run while @is_playing

  loop {
    _ = await Window.next_frame()
    steps_to_come = (@next_step_time - Speaker.now()) / @step_seconds
    (reached, end) =
      (F64(@next_step) - steps_to_come.clamp(0.0, F64(@steps_sent)), F64(studio.step_count))
    @position = if reached < 0.0 { reached + end } else { min(reached, end) }
  }
}

fn send_next_step() {
  next = if @next_step < studio.step_count { @next_step } else { 0 }
  due = tones.at(arrangement.score, next)

  // A tone has to be let go before it's struck again.
  held_over =
    due.filter(tone => @sounding.has(tone) and not tones.is_struck(arrangement.score, tone, next))
  sound_only(held_over, @next_step_time)
  sound_only(due, @next_step_time)
  @steps_sent += 1
  @next_step = next + 1
  @next_step_time += @step_seconds
}

fn sound_only(wanted: List<Tone>, time: F64) {
  for tone in @sounding {
    if not wanted.has(tone) { silence(tone, time) }
  }

  for tone in wanted {
    if not @sounding.has(tone) { Speaker.start(tone, time) }
  }

  @sounding = wanted
}

fn silence(tone: Tone, time: F64) {
  Speaker.silence(tone, time)
  @quiet_time = max(@quiet_time, time)
}
