// The recipe for each instrument's sound.
import ../music/instruments { Instrument }
import ../music/pitches { Pitch }

pub data Patch {
  // The strength of each harmonic, from the fundamental up.
  harmonics: List<F64>,
  level: F64,
  // A note rises for `attack` seconds, and then settles toward the `sustain` part of its level,
  // with `decay` as its time constant.
  attack: F64 = 0.004,
  decay: F64,
  sustain: F64,
  // The filter's cutoff settles from the first of these multiples of the pitch to the second.
  brightness: (F64, F64),
  // There's one oscillator for each of these offsets, which are in cents, as the vibrato is.
  detunings: List<F64> = [0.0],
  vibrato: F64 = 0.0,
}

pub fn of(instrument: Instrument) -> Patch {
  match instrument {
    :flute => Patch {
      harmonics: [1.0, 0.4, 0.2, 0.08, 0.04],
      level: 0.2,
      attack: 0.03,
      decay: 0.15,
      sustain: 0.8,
      brightness: (8.0, 5.0),
      vibrato: 14.0,
    }
    :reed => Patch {
      harmonics: [1.0, 0.15, 0.6, 0.12, 0.35, 0.08, 0.16],
      level: 0.19,
      attack: 0.025,
      decay: 0.2,
      sustain: 0.8,
      brightness: (8.0, 5.0),
      vibrato: 9.0,
    }
    :strings => Patch {
      harmonics: sawtooth(),
      level: 0.1,
      attack: 0.09,
      decay: 0.5,
      sustain: 0.85,
      brightness: (3.0, 5.0),
      detunings: [-6.0, 6.0],
    }
    :keys => Patch {
      harmonics: [1.0, 0.5, 0.12, 0.16, 0.02, 0.0, 0.06],
      level: 0.2,
      decay: 0.45,
      sustain: 0.2,
      brightness: (9.0, 2.0),
    }
    :guitar => Patch {
      harmonics: sawtooth(),
      level: 0.28,
      decay: 0.2,
      sustain: 0.12,
      brightness: (9.0, 1.5),
    }
    :marimba => Patch {
      harmonics: [1.0, 0.03, 0.0, 0.35],
      level: 0.32,
      decay: 0.12,
      sustain: 0.04,
      brightness: (5.0, 1.2),
    }
    :bass => Patch {
      harmonics: [1.0, 0.6, 0.3, 0.18, 0.1, 0.05],
      level: 0.28,
      attack: 0.008,
      decay: 0.3,
      sustain: 0.4,
      brightness: (8.0, 3.0),
    }
  }
}

fn sawtooth() -> List<F64> { List.filled_by(16, i => 1.0 / F64(i + 1)) }

pub fn frequency(pitch: Pitch) -> F64 { 440.0 * 2.0.pow(F64(pitch - 69) / 12.0) }

expect [frequency(69), frequency(57), frequency(60).round()] == [440.0, 220.0, 262.0]
