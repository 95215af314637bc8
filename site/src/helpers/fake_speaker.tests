// A speaker for the tests, and ways to tell what it was given.
import test_tabs { wait }
import ../sound/speaker { Speaker }
import ../sound/tones { Tone }

// It makes no sound. Its clock is the test's.
pub data FakeSpeaker {}

pub FakeSpeaker is Speaker {
  fn wake(self) -> Bool { true }
  fn now(self) -> F64 { F64(Clock.now().ms()) / 1000.0 }
  fn start(self, _tone: Tone, _time: F64) {}
  fn silence(self, _tone: Tone, _time: F64) {}
}

// The test's clock only catches up with the page's after a wait, so this waits a little at a time.
pub fn listen(time: Duration) {
  for _ in 0..time.ms() / 50 { wait(50ms) }
}
