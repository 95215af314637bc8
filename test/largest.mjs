#!/usr/bin/env node
// Gives the built page the heaviest MIDI files that fit in 1 MB.
import assert from "node:assert/strict"
import { after, test } from "node:test"
import { openSite } from "./chromium.mjs"
import { midiFile } from "./midi_files.mjs"

const tab = await openSite(process.env.SITE)
after(tab.close)

// Each takes a second or two. Work that grew with the square of a file's size would take minutes.
const timeout = 30_000

// This runs in the page, once it has been offered a file.
async function takeLastPart() {
  async function appearing(selector) {
    while (!document.querySelector(selector)) await new Promise(requestAnimationFrame)
    return document.querySelector(selector)
  }

  const list = await appearing(".parts:has(label)")

  // The list draws only the rows in sight, and learns their heights as it goes.
  for (let frames = 0; frames < 10; frames++) {
    list.scrollTop = list.scrollHeight
    await new Promise(requestAnimationFrame)
  }

  const last = [...list.querySelectorAll("label")].at(-1)
  last.click()
  document.querySelector("dialog .primary").click()
  return [last.textContent, (await appearing(".toast")).textContent.trim()]
}

// Each of the file's tracks is `head`, and then `events` over and over.
async function expectToOpen([trackCount, head, events, repeats], lastPart, notice) {
  await tab.forget()
  await tab.offerTune(midiFile([...head, ...Array(repeats).fill(events).flat()], { trackCount }))
  const [listed, shown] = await tab.run(takeLastPart)
  assert.equal(listed, lastPart)
  assert(shown.startsWith(notice), shown)
}

test("a part of a third of a million notes, none of which is let go", { timeout }, () =>
  expectToOpen(
    [1, [0, 0x90, 60, 80], [1, 60, 80], 349_515],
    "Track 1 (349516)",
    "Took 256 notes from Track 1, and left out 349,260.",
  ))

test("a part whose notes all land on one eighth", { timeout }, () =>
  expectToOpen(
    [1, [0, 0x90, 72, 80], [0, 60, 80, 0, 60, 0], 174_757],
    "Track 1 (174758)",
    "Took 1 note from Track 1, and left out 174,757.",
  ))

test("as many tracks as a file can have", { timeout }, () =>
  expectToOpen([65_535, [0, 0x90, 60, 80], [], 0], "Track 65535 (1)", "Took 1 note from Track 65535"))

test("as many parts as fit", { timeout }, () => {
  const channels = [0, 1, 2, 3, 4, 5, 6, 7, 8, 10, 11, 12, 13, 14, 15]
  return expectToOpen(
    [14_563, channels.flatMap(channel => [0, 0x90 + channel, 60, 80]), [], 0],
    "Track 14563, channel 16 (1)",
    "Took 1 note from Track 14563, channel 16",
  )
})

test("a time signature at every tick", { timeout }, () =>
  expectToOpen(
    [1, [0, 0x90, 60, 80], [1, 0xff, 0x58, 4, 4, 2, 24, 8], 131_068],
    "Track 1 (1)",
    "Took 1 note from Track 1, and left out 0.",
  ))
