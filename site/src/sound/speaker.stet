import ./tones { Tone }

// Times are in seconds, on the speaker's own clock.
pub port Speaker {
  // Has to be called from a click or a key press first. Returns false if there can be no sound.
  wake() -> Bool
  now() -> F64
  start(tone: Tone, time: F64)

  // The tone has faded to silence by this time.
  silence(tone: Tone, time: F64)
}
