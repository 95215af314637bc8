// Makes the sound with Web Audio. There's no reverb, and a note fades out before its end and not
// after it, since a tail would linger in the lead's way.
import browser
import ./patches { Patch }
import ./speaker { Speaker }
import ./tones { Tone, lead_channel }

const fade_seconds = 0.03
const vibrato_hertz = 5.2
const lead_boost = 1.5

// The lead is in the middle, and the stalls stand on alternate sides of it.
const pans = [0.0, -0.25, 0.3, -0.35, 0.05, -0.15, 0.2]

data Mixer { context: AudioContext, input: AudioNode }
data Voice { tone: Tone, sources: List<OscillatorNode>, gate: GainNode }

var mixer: Mixer? = none
var voices: List<Voice> = []

pub data Synth {}

pub Synth is Speaker {
  fn wake(self) -> Bool {
    if synth.mixer is none and window.supports("AudioContext") { synth.mixer = Mixer.new() }
    resume()
    synth.mixer is not none
  }

  fn now(self) -> F64 {
    if synth.mixer is some(mixer) { mixer.context.current_time } else { 0.0 }
  }

  fn start(self, tone: Tone, time: F64) {
    if synth.mixer is some(mixer) { synth.voices.push(mixer.voice(tone, time)) }
  }

  fn silence(self, tone: Tone, time: F64) {
    voice = synth.voices.remove(synth.voices.find_where(held => held.tone == tone) else return)
    voice.gate.gain.set_value_at_time(1, time - fade_seconds)
    voice.gate.gain.linear_ramp_to_value_at_time(0, time)
    for source in voice.sources { source.stop(time) }
  }
}

// A phone suspends the sound for a call, or when its screen locks.
action resume() {
  restart if running

  if @mixer is some(mixer) and mixer.context.state != :running { await mixer.context.resume() }
}

fn Mixer.new() -> Mixer {
  context = AudioContext()
  volume = GainNode(context, gain: 0.6)
  limiter = DynamicsCompressorNode(context, threshold: -6, knee: 3, ratio: 20, attack: 0.002)
  volume.connect(limiter)
  limiter.connect(context.destination)
  Mixer { context, input: volume }
}

fn Mixer.voice(self, tone: Tone, time: F64) -> Voice {
  patch = patches.of(tone.instrument)
  hertz = patches.frequency(tone.pitch)
  boost = if tone.channel == lead_channel { lead_boost } else { 1.0 }

  filter = @filter(patch, hertz, time)
  envelope = @envelope(patch, patch.level * boost, time)
  gate = GainNode(@context)
  panner = StereoPannerNode(@context, pan: pans[tone.channel])
  filter.connect(envelope)
  envelope.connect(gate)
  gate.connect(panner)
  panner.connect(@input)

  sources = @oscillators(patch, hertz, filter)
  for source in sources { source.start(time) }

  Voice { tone, sources, gate }
}

fn Mixer.filter(self, patch: Patch, hertz: F64, time: F64) -> BiquadFilterNode {
  filter = BiquadFilterNode(@context, type: :lowpass, q: 0, frequency: hertz * patch.brightness.0)
  filter.frequency.set_target_at_time(hertz * patch.brightness.1, time, patch.decay)
  filter
}

fn Mixer.envelope(self, patch: Patch, level: F64, time: F64) -> GainNode {
  envelope = GainNode(@context, gain: 0)
  envelope.gain.set_value_at_time(0, time)
  envelope.gain.linear_ramp_to_value_at_time(level, time + patch.attack)
  envelope.gain.set_target_at_time(level * patch.sustain, time + patch.attack, patch.decay)
  envelope
}

fn Mixer.oscillators(self, patch: Patch, hertz: F64, output: AudioNode) -> List<OscillatorNode> {
  var sines: List<F64> = [0.0]
  sines.extend(patch.harmonics)
  wave = @context.create_periodic_wave(List.filled(sines.size, 0.0), sines)
  var sources = List<OscillatorNode>()
  for cents in patch.detunings {
    source = OscillatorNode(@context, frequency: hertz, detune: cents, periodic_wave: wave)
    source.connect(output)
    sources.push(source)
  }

  if patch.vibrato > 0.0 { sources.push(@vibrato(patch.vibrato, sources)) }
  sources
}

fn Mixer.vibrato(self, cents: F64, sources: [OscillatorNode]) -> OscillatorNode {
  wobble = OscillatorNode(@context, frequency: vibrato_hertz)
  depth = GainNode(@context, gain: cents)
  wobble.connect(depth)
  for source in sources { depth.connect(source.detune) }

  wobble
}
