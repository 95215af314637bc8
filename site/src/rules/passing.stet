// While the music plays, an awning is drawn folded only as the train goes by.
import ../music/notes { End, Note, Step }

const steps_of_warning = 8

// This is long enough for the last carriage to get past.
const steps_to_pass = 7

pub fn is_near(note: Note, train: Step, step_count: End) -> Bool {
  // An awning is never drawn spread out while it's heard folded.
  claim if note.sounds_at(train) { result }

  steps_since_warning = (train - (note.start - steps_of_warning)).floor_mod(step_count)
  steps_since_warning < steps_of_warning + note.length() + steps_to_pass
}

test "the first awning folds while the train is still in the last bar" {
  note = Note { start: 0, end: 2, pitch: 60 }
  expect [55, 56, 8, 9].map(train => is_near(note, train, 64)) == [false, true, true, false]
}
