#!/usr/bin/env node
// The same steps give the same climb with the sound off, on, or refused by the browser. A page test
// can't make the browser throw, so this plays the built site in a Chromium of its own.
import assert from "node:assert/strict"
import { isDeepStrictEqual } from "node:util"
import { skipPainting, withChromium } from "./chromium.mjs"

// This runs in the page before the game does. It notes each use of Web Audio, and makes the one
// named `refused` throw.
function prepare(refused, isMuted) {
  // The runs share a profile, and each would open on the climb that the last one left.
  localStorage.clear()
  localStorage.setItem("muted", isMuted)
  window.used = new Set()
  const watched = (name, original) => {
    const check = () => {
      used.add(name)
      if (name === refused) throw new DOMException("refused", "NotAllowedError")
    }
    return new Proxy(original, {
      apply: (...call) => (check(), Reflect.apply(...call)),
      construct: (...call) => (check(), Reflect.construct(...call)),
    })
  }

  for (const name of Object.getOwnPropertyNames(window).filter(name => /Audio|.Node$/.test(name))) {
    const { prototype } = window[name]
    for (const [method, { value }] of Object.entries(Object.getOwnPropertyDescriptors(prototype))) {
      if (typeof value === "function" && method !== "constructor") prototype[method] = watched(method, value)
    }

    window[name] = watched(name, window[name])
  }
}

// This runs in the page too. It takes four full strides on First Light, and then slips on After
// Dinner and steps again.
async function play() {
  for (let count = 0; count < 4; count++) await step(1350)
  const strides = textOf(".tally dd")

  await choose("After Dinner")
  await step(2000)
  await step(400)
  const hasNotice = document.body.innerText.includes("Something went wrong")
  return { shown: { strides, slip: textOf(".tally dd"), hasNotice }, used: [...used] }
}

await withChromium(async browser => {
  async function playWith({ refused = null, isMuted = false }) {
    const tab = await browser.openTab(320, 480)
    await tab.prepare(skipPainting)
    await tab.prepare(prepare, refused, isMuted)
    await tab.openGame()
    const played = await tab.run(play)
    await tab.close()
    return played
  }

  const silent = await playWith({ isMuted: true })
  assert.deepEqual(silent.used, [])
  assert.deepEqual(silent.shown, {
    strides: "5 of 35 cm | 4 par 30 | 0 of 3",
    slip: "0 of 60 cm | 2 par 57 | 1 of 3",
    hasNotice: false,
  })

  const heard = await playWith({})
  assert.deepEqual(heard.shown, silent.shown)
  assert.ok(heard.used.includes("AudioContext") && heard.used.includes("start"))

  const harmful = []
  for (const refused of heard.used) {
    const { shown } = await playWith({ refused })
    if (!isDeepStrictEqual(shown, silent.shown)) harmful.push(`${refused}: ${JSON.stringify(shown)}`)
  }

  assert.deepEqual(harmful, [])
})
