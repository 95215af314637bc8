#!/usr/bin/env node
// Fills the browser's real storage. Unlike the page tests' storage, that still takes a smaller song
// in place of a larger one, and so lets the saved song be destroyed.
import assert from "node:assert/strict"
import { after, test } from "node:test"
import { openSite, setSlider, startFrom } from "./chromium.mjs"

const tab = await openSite(process.env.SITE)
after(tab.close)

const tempo = () => tab.run(() => document.querySelector("[aria-label=Tempo]").value)
const stored = () =>
  tab.run(() => Object.entries(localStorage).filter(([key]) => key.includes("song")).sort())

function fill() {
  for (let size = 1 << 23; size >= 1; size >>= 1) {
    try {
      localStorage.filler = (localStorage.filler ?? "") + "x".repeat(size)
    } catch {}
  }
}

// Neither tempo can be saved, since it's a digit longer than 91. At 104 the song is a built-in one.
for (const unsaved of ["100", "104"]) {
  test(`a saved song outlasts Start from… after an unsaved change to ${unsaved} bpm`, async () => {
    await tab.forget()
    await tab.run(setSlider, "Tempo", "91")
    await tab.run(fill)
    const before = await stored()
    await tab.run(setSlider, "Tempo", unsaved)
    assert(await tab.run(startFrom, "An empty street"))
    assert.deepEqual(await stored(), before)
    assert.equal(await tempo(), unsaved)
    await tab.load()
    assert.equal(await tempo(), "91")
  })
}

test("a browser that blocks all storage still starts from another song", async () => {
  await tab.forget()
  await tab.run(() => {
    for (const name of ["getItem", "setItem", "removeItem", "key"]) {
      Storage.prototype[name] = () => { throw new DOMException("Blocked", "SecurityError") }
    }
  })

  await tab.run(setSlider, "Tempo", "91")
  assert(await tab.run(startFrom, "An empty street"))
  assert.equal(await tempo(), "104")
})
