// A speaker for the tests, and ways to tell what it was given.
import test_tabs { wait }
import ../sound/speaker { Speaker }
import ../sound/tones { Tone }

// It makes no sound. Its clock is the test's.
pub data FakeSpeaker {}

pub FakeSpeaker is Speaker {
  fn wake(self) -> Bool { true }
  fn now(self) -> F64 { F64(Clock.now().ms()) / 1000.0 }
  fn start(self, _tone: Tone, _time: F64) {}
  fn silence(self, _tone: Tone, _time: F64) {}
}

// The test's clock only catches up with the page's after a wait, so this waits a little at a time.
pub fn listen(time: Duration) {
  for _ in 0..time.ms() / 50 { wait(50ms) }
}

// A tone from its start to its silence, in the speaker's seconds. Stop can silence a tone that's
// been sent but hasn't begun, so `until` may be the earlier.
pub data Sounding { tone: Tone, from: F64, until: F64? = none }

pub fn Sounding.end(self) -> F64 { @until else panic("it never ended") }

// There's one for each start, in order. A silence ends the earliest of its tone that's still going.
pub fn soundings() -> List<Sounding> {
  var all = Speaker.start.calls.map(call => Sounding { tone: call.args.tone, from: call.args.time })
  for call in Speaker.silence.calls {
    ended = all.find_where(it => it.tone == call.args.tone and it.until is none)
      else panic("it never started")
    all[ended].until = call.args.time
  }

  all
}
