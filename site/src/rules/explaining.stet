// Says in words what a backing note does, and why nothing gentler would serve.
import ../music/notes { Note, steps_per_bar }
import ../music/pitches { Pitch }
import ./arranging { Awning }
import ./folding { Permits, Railway }

pub fn explain(awning: Awning, permits: Permits, railway: Railway) -> Text {
  note = awning.written
  subject = "{pitches.name(note.pitch)} in bar {note.start / steps_per_bar + 1}"
  crowded = railway.lead.filter(
    it => Railway { lead: [it], clearance: railway.clearance }.is_crowded_by(note)
  )

  // A late note waits for the last of the lead's notes that it would crowd.
  lead = (if awning.fold is :late(_) { crowded.last() } else { crowded.first() })
    else return "{subject} is clear of the lead, and plays as written.{about_tail(awning)}"

  var sentences: List<Text> = [
    "{subject} is {gap(note, lead)} the lead’s {pitches.name(lead.pitch)}.",
    "To make way, it {outcome(awning)}.",
  ]
  is_end_free = crowded.all(it => it.end < note.end)
  sentences.extend(obstacles(permits, is_end_free)[..options_passed_over(awning)])
  sentences.join(" ")
}

// It's said only of a note that's clear, since any other has its fold to explain.
fn about_tail(awning: Awning) -> Str {
  if not awning.has_tail_in_the_way() { return "" }
  " Its tail would crowd the lead. To make way, it stops ringing early."
}

fn gap(note: Note, lead: Note) -> Text {
  semitones = pitches.distance(note.pitch, lead.pitch)
  if semitones == 0 { "right on" } else { "{semitones.with_noun("semitone", "semitones")} from" }
}

fn outcome(awning: Awning) -> Text {
  note = awning.written
  match awning.fold {
    :keep => "stays as it is"
    :shorten(end) => "is shortened from {note.length()} eighths to {end - note.start}"
    :late(start) => "comes in late by {(start - note.start).with_noun("eighth", "eighths")}"
    :octave(to) => "moves {direction(note, to)} an octave to {pitches.name(to)}"
    :chord_note(to) => "moves {direction(note, to)} to the chord’s {pitches.name(to)}"
    :drop => "is dropped"
  }
}

fn direction(note: Note, to: Pitch) -> Text {
  if to < note.pitch { "down" } else { "up" }
}

// Says why each option would have been passed over, from the gentlest on.
fn obstacles(permits: Permits, is_end_free: Bool) -> List<Text> {
  [
    trimming_obstacle(permits.shorten, permits.late, is_end_free),
    if permits.octave { "No octave is free." } else { "It may not change octave." },
    if permits.chord_note { "No chord note nearby is free." } else { "It may not change note." },
  ]
}

// A missing permit to come in late is no reason if the lead crowds the note to its very end.
table trimming_obstacle(may_shorten: Bool, may_be_late: Bool, is_end_free: Bool) -> Str {
  true  | true  | _     => "Shortening or coming in late costs over half of it."
  false | true  | _     => "It may not be shortened. Coming in late costs over half of it."
  true  | false | true  => "Shortening costs over half of it. It may not come in late."
  false | false | true  => "It may not be shortened or come in late."
  true  | false | false => "Shortening costs over half of it."
  false | false | false => "It may not be shortened."
}

fn options_passed_over(awning: Awning) -> Size {
  match awning.fold {
    :keep => 0
    :shorten(end) if 2 * (end - awning.written.start) >= awning.written.length() => 0
    :late(start) if 2 * (awning.written.end - start) >= awning.written.length() => 0
    :octave(_) => 1
    :chord_note(_) => 2
    :shorten(_) | :late(_) | :drop => 3
  }
}
