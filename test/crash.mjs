#!/usr/bin/env node
// Kills the browser under the built page. The page tests can only reload it.
import assert from "node:assert/strict"
import { after, test } from "node:test"
import { setTimeout as sleep } from "node:timers/promises"
import { openSite } from "./chromium.mjs"

const tab = await openSite(process.env.SITE)
after(tab.close)

const clearance = () => tab.run(() => document.querySelector("[aria-label=Clearance]").value)

function setClearance(semitones) {
  const slider = document.querySelector("[aria-label=Clearance]")
  slider.value = semitones
  slider.dispatchEvent(new Event("input", { bubbles: true }))
}

test("a change outlasts a browser that's killed a moment later", async () => {
  await tab.run(setClearance, "11")

  // Chromium waits at least five seconds before it puts local storage on disk.
  await sleep(3000)
  await tab.crash()

  // What a crash took comes back a moment after the page opens.
  for (let tries = 0; tries < 100 && await clearance() !== "11"; tries++) await sleep(100)
  assert.equal(await clearance(), "11")
})
