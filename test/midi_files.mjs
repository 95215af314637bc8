// Builds MIDI files for the scripts, by the standard, with 96 ticks to a quarter note.

const endOfTrack = [0, 0xff, 0x2f, 0]

const bytesOf = (number, size) =>
  Array.from({ length: size }, (_, i) => number >> 8 * (size - 1 - i))

const chunk = (kind, body) =>
  Buffer.concat([kind, bytesOf(body.length, 4), body].map(it => Buffer.from(it)))

// Each of its tracks has these same events.
export function midiFile(events, { format = 1, trackCount = 1 } = {}) {
  const header = chunk("MThd", [0, format, ...bytesOf(trackCount, 2), 0, 96])
  const track = chunk("MTrk", [...events, ...endOfTrack])
  return Buffer.concat([header, ...Array(trackCount).fill(track)])
}
