import ../music/notation { line, pitch }

// Folds a C5 that lasts four steps, over a C major chord.
fn fold_for(lead: Str, clearance: Clearance, permits: Permits = Permits {}) -> Fold {
  railway = Railway { lead: line(lead), clearance }
  choose(line("C5 - - -")[0], notation.chord("Cmaj"), permits, railway)
}

test "a note at exactly the clearance is in the way, and one a semitone further isn't" {
  expect fold_for("E5", 4) != :keep
  expect fold_for("E5", 3) == :keep
  expect fold_for("C5", 0) != :keep
}

test "a note that ends as the lead begins is kept" { expect fold_for(". . . . C5", 12) == :keep }

test "a note is shortened if at least half of it is left" {
  expect fold_for(". . . D5", 2) == :shorten(3)
  expect fold_for(". . D5 C5", 2) == :shorten(2)
  expect fold_for(". D5", 2) == :octave(pitch("C4"))
}

test "a note goes up an octave only if the lead is below it too" {
  expect fold_for("D5 . . D4", 2) == :octave(pitch("C6"))
}

test "the nearest chord note that's clear is chosen" {
  expect fold_for("C5", 2, permits: Permits { octave: false }) == :chord_note(pitch("E5"))
  expect fold_for("D5", 2, permits: Permits { octave: false }) == :chord_note(pitch("G4"))
}

test "a stub of a note is better than none" {
  expect fold_for(". D5", 2, permits: Permits { octave: false, chord_note: false }) == :shorten(1)
}

test "a note is dropped when nothing else is permitted, or nothing else helps" {
  none_permitted = Permits { shorten: false, octave: false, chord_note: false }
  expect fold_for(". . . D5", 2, permits: none_permitted) == :drop
  expect fold_for("C5", 12) == :drop
}

test "a note never leaves the range of the market" {
  railway = Railway { lead: line("D2"), clearance: 2 }
  expect choose(line("C2")[0], notation.chord("Cmaj"), Permits {}, railway) == :octave(pitch("C3"))
}
