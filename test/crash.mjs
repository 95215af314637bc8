#!/usr/bin/env node
// Kills the browser under the built page. The page tests can only reload it.
import assert from "node:assert/strict"
import { after, test } from "node:test"
import { setTimeout as sleep } from "node:timers/promises"
import { openSite, setSlider, startFrom } from "./chromium.mjs"

const tab = await openSite(process.env.SITE)
after(tab.close)

const clearance = () => tab.run(() => document.querySelector("[aria-label=Clearance]").value)

// What a crash took comes back a moment after the page opens.
async function expectClearance(semitones) {
  for (let tries = 0; tries < 100 && await clearance() !== semitones; tries++) await sleep(100)
  assert.equal(await clearance(), semitones)
}

test("a change outlasts a browser that's killed a moment later", async () => {
  await tab.run(setSlider, "Clearance", "11")

  // Chromium waits at least five seconds before it puts local storage on disk.
  await sleep(3000)
  await tab.crash()
  await expectClearance("11")
})

test("a song that was put away outlasts a browser that's killed a moment later", async () => {
  await tab.run(setSlider, "Clearance", "9")
  assert(await tab.run(startFrom, "Night Train"))
  await sleep(3000)
  await tab.crash()
  await expectClearance("4")
  assert(await tab.run(startFrom, "Silk, Mangoes, Orchids, Rice"))
  await expectClearance("9")
})
