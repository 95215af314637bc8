#!/usr/bin/env node
// Listens to the built page. The page tests stop at a fake speaker, and can't hear the real one.
import assert from "node:assert/strict"
import { after, test } from "node:test"
import { openSite } from "./chromium.mjs"
import { record } from "./recording.mjs"

const tab = await openSite(process.env.SITE)
after(tab.close)

const [C2, C4, C5, E5, C6] = [36, 60, 72, 76, 84]
const stallInstruments = ["reed", "strings", "keys", "guitar", "marimba", "bass"]
const play = { at: 0, label: "Play" }

// In seconds. A step is an eighth note at 150 beats a minute.
const step = 0.2
const leeway = 0.005

const note = (pitch, start, end) => ({ pitch, start, end })

function song(lead, loops) {
  return {
    stet_version: 2,
    tempo: 150,
    progression: Array(8).fill({ root: 0, quality: "major" }),
    lead,
    lead_instrument: "flute",
    clearance: 4,
    stalls: loops.map((notes, cloth) => ({
      name: "",
      cloth,
      instrument: stallInstruments[cloth],
      bars: 8,
      notes,
      follows_chords: false,
    })),
  }
}

// Each song here has a note on its first step, and time is counted from that.
async function hear(song, steps, presses = [play]) {
  const sound = await record(tab, song, (steps + 1) * step, presses)
  assert(!sound.isSilent && sound.onset < 0.1, "the music doesn't start when Play is pressed")
  return sound.between(sound.onset)
}

const during = (sound, start, end) => sound.between(start * step + leeway, end * step - leeway)

test("each instrument is in tune, and sounds for just as long as its note", async () => {
  // The seven parts take turns to play the lowest pitch, a middle one and the highest.
  const onTurn = (pitch, turn) => note(pitch, 3 * turn, 3 * turn + 2)
  const parts = [49, 54, 59, 62, 67, 70, 77].map((middle, part) =>
    [C2, middle, C6].map((pitch, i) => onTurn(pitch, 3 * part + i))
  )
  const sound = await hear(song(parts[0], parts.slice(1)), 63)
  for (const { pitch, start, end } of parts.flat()) {
    const name = `the note ${pitch} at step ${start}`
    const heard = during(sound, start, end).pitch
    assert(Math.abs(heard - pitch) < 0.15, `${name} is heard as ${heard}`)
    assert(!during(sound, start, start + 0.1).isSilent, `${name} starts late`)
    assert(!during(sound, end - 0.1, end).isSilent, `${name} ends early`)
    assert(during(sound, end, end + 1).isSilent, `the rest after ${name} isn't silent`)
  }
})

// The strings' C5 is shortened as the lead comes in, and the reed's goes down an octave.
const crowded = song([note(E5, 2, 6)], [[note(C5, 4, 6)], [note(C5, 0, 4)]])

// Lists which of the pitches are played in each of the first three beats. The reed's overtone at
// the octave is under half of this level, and the softest note is half as loud again.
function pitchesByBeat(sound, pitches) {
  const beats = [0, 2, 4].map(start => during(sound, start, start + 2))
  return beats.map(beat => pitches.filter(pitch => beat.level(pitch) > 0.02))
}

test("making way, the backing is heard out of the lead's way", async () => {
  assert.deepEqual(pitchesByBeat(await hear(crowded, 6), [C4, C5, E5]), [[C5], [E5], [C4, E5]])
})

test("a late note is heard from where the lead ends", async () => {
  const late = song([note(E5, 0, 2)], [[note(C5, 0, 6)]])
  late.stalls[0].permits = { late: true }
  assert.deepEqual(pitchesByBeat(await hear(late, 6), [C4, C5, E5]), [[E5], [C5], [C5]])
})

test("from the last bar of twelve, a cut note makes way, and then the top is heard", async () => {
  const longer = song([note(E5, 92, 96)], [[note(C4, 0, 2), note(C5, 24, 36)]])
  longer.progression = Array(12).fill(longer.progression[0])
  const sound = await hear(longer, 12, [{ at: 0, label: "12" }])
  assert.deepEqual(pitchesByBeat(sound, [C4, C5, E5]), [[C5], [C5], [E5]])
  assert.deepEqual(pitchesByBeat(sound.between(6 * step), [C4, C5, E5]), [[E5], [C4], []])
})

test("a note rings on until the lead comes near, or else until the bar line", async () => {
  const pedalled = song([note(E5, 4, 6)], [[note(C4, 0, 1)], [note(C5, 0, 1)]])
  for (const stall of pedalled.stalls) stall.lets_ring = true
  const sound = await hear(pedalled, 10)
  assert.deepEqual(pitchesByBeat(sound, [C4, C5, E5]), [[C4, C5], [C4, C5], [C4, E5]])
  assert(!during(sound, 7.9, 8).isSilent && during(sound, 8, 10).isSilent)
})

test("as written, the crowding is heard", async () => {
  const sound = await hear(crowded, 6, [{ at: 0, label: "As written" }, play])
  assert.deepEqual(pitchesByBeat(sound, [C4, C5, E5]), [[C5], [C5, E5], [C5, E5]])
})

test("with the lead off, the sound is that of a song that never had one", async () => {
  const restored = await hear(crowded, 6, [{ at: 0, label: "Lead on the line" }, play])
  const original = await hear({ ...crowded, lead: [] }, 6, [{ at: 0, label: "As written" }, play])
  assert.deepEqual(pitchesByBeat(restored, [C4, C5, E5]), [[C5], [C5], [C5]])
  assert(restored.samples.every((sample, i) => Math.abs(sample - original.samples[i]) < 1e-6))
})

test("seven parts at once don't clip, and Stop silences them all", async () => {
  const chord = [48, 52, 55, 60].map(pitch => note(pitch, 0, 64))
  const everyone = song([note(E5, 0, 64)], stallInstruments.map(() => chord))
  const sound = await hear(everyone, 8, [play, { at: 1, label: "Stop" }])
  assert(sound.peak < 1, `the peak is ${sound.peak}`)
  assert(!sound.between(0.9, 0.95).isSilent && sound.between(1.05).isSilent)
})
