#!/usr/bin/env node
// Closes a menu, a list or the dialog over each kind of thing on the page, with a real double click.
// The page tests can't make a slow one, which a system that's set up for it still counts as double.
import assert from "node:assert/strict"
import { after, test } from "node:test"
import { setTimeout as sleep } from "node:timers/promises"
import { openSite } from "./chromium.mjs"
import { midiFile } from "./midi_files.mjs"

const tab = await openSite(process.env.SITE)
after(tab.close)
await tab.resize(1400, 1000)

// Waits for the first match that begins with this text, and gives a point inside its left edge.
async function locate(selector, text = "") {
  for (;;) {
    await new Promise(requestAnimationFrame)
    const found = [...document.querySelectorAll(selector)]
      .find(it => it.textContent.trim().startsWith(text))
    if (!found) continue

    const openings = document.getAnimations().filter(it => it.effect.target.contains(found))
    await Promise.allSettled(openings.map(it => it.finished))
    const box = found.getBoundingClientRect()
    return { x: box.x + 10, y: box.y + box.height / 2 }
  }
}

const oneNote = midiFile([0, 0x90, 72, 80, 96, 0x80, 72, 0], { format: 0 })

async function describePage() {
  for (let frames = 0; frames < 3; frames++) await new Promise(requestAnimationFrame)
  const active = "[aria-pressed=true], [aria-expanded=true], select:open, dialog, :focus"
  return {
    song: Object.entries(localStorage).find(([key]) => key.endsWith("/song")),
    active: [...document.querySelectorAll(active)].map(it => it.ariaLabel ?? it.textContent),
  }
}

const press = async (...target) => tab.click(await tab.run(locate, ...target))

const popups = {
  menu: { open: () => press("button", "Start from…"), selector: "[role=menu]" },
  list: { open: () => press("#length"), selector: "[role=listbox]" },
  dialog: { open: () => tab.offerTune(oneNote), selector: "dialog" },
}

// The second click, if there is one, comes after this many milliseconds.
async function closePopup(popup, target, pause) {
  await tab.forget()
  await popup.open()
  await tab.run(locate, popup.selector)
  const point = await tab.run(locate, ...target)
  await tab.click(point)
  if (pause !== undefined) {
    await sleep(pause)
    await tab.click(point, 2)
  }

  return tab.run(describePage)
}

// The first three are choices. The rest lie outside the popup, where a click closes it too.
const cases = [
  ["menu", "[role=menuitem]", "Night Train"],
  ["list", "[role=option]", "16 bars"],
  ["dialog", "dialog button", "Cancel"],
  ["menu", "#market"],
  ["menu", "button", "As written"],
  ["list", "[aria-label='Root of bar 1']"],
  ["dialog", "[aria-label=Clearance]"],
  ["dialog", "label", "Lead on the line"],
]

for (const [name, ...target] of cases) {
  test(`closing the ${name} at ${target.at(-1)}, a double click does what one click does`, async () => {
    const once = await closePopup(popups[name], target)
    for (const pause of [50, 700]) {
      assert.deepEqual(await closePopup(popups[name], target, pause), once)
    }
  })
}
