import codec
import ../music/notation { line }

test "a small file has the bytes that the standard asks for" {
  lead = Track { name: "L", instrument: :flute, notes: line("C4 - - D4") }
  score = Score { lead, backing: [Track { ..lead, is_muted: true }] }
  expected = """
    4d546864 00000006 0001 0002 0060
    4d54726b 0000000b 00ff5103 07a120 00ff2f00
    4d54726b 0000001e 00ff03014c 00c049
    00903c5a 8110803c5a 00903e5a 30803e5a 9640ff2f00
    """
  expect codec.hex(encode(score, 120)) == expected.words().list().join("")
}

test "a note inside a longer one of the same pitch doesn't cut it short" {
  notes = line("C4 - - -") + line(". C4")
  expect [0, 1, 2, 4].map(step => events_at(notes, step).map(event => event.0))
    == [[note_on], [note_off, note_on], [], [note_off]]
}
