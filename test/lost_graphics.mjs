#!/usr/bin/env node
// Once the browser has lost its graphics and restored them, the page looks as it would have anyway.
import assert from "node:assert/strict"
import { withChromium } from "./chromium.mjs"

// The tally, and the glass as its pixels' red, green, blue and alpha.
async function look(tab) {
  const [tally, pixels] = await tab.run(async () => {
    await pass(1)
    const { width, height } = one("#glass")
    const copy = new OffscreenCanvas(width, height).getContext("2d", { willReadFrequently: true })
    copy.drawImage(one("#glass"), 0, 0)
    return [textOf(".panel h2, .tally b"), new Uint8Array(copy.getImageData(0, 0, width, height).data).toBase64()]
  })
  return { tally, pixels: Buffer.from(pixels, "base64") }
}

await withChromium(async browser => {
  // Crashes the graphics, does `meanwhile` once they're lost, and waits until they're restored.
  async function reset(tab, meanwhile) {
    await tab.run(() => {
      const next = event => new Promise(resolve => one("#glass").addEventListener(event, resolve))
      window.graphics = { lost: next("contextlost"), restored: next("contextrestored") }
    })
    await browser.send("Browser.crashGpuProcess")
    await tab.run(() => graphics.lost)
    await tab.run(meanwhile)
    await tab.run(() => graphics.restored)
  }

  // Plays each scene twice, with a reset and without, and compares how the page looks afterward.
  async function compare(scenes) {
    const runs = []
    for (const isReset of [false, true]) {
      const tab = await browser.openTab(320, 480)
      await tab.prepare(() => localStorage.clear())
      await tab.openGame()
      const looks = []
      for (const { before = () => {}, meanwhile = () => {}, after = () => {} } of Object.values(scenes)) {
        await tab.run(before)
        await (isReset ? reset(tab, meanwhile) : tab.run(meanwhile))
        await tab.run(after)
        looks.push(await look(tab))
      }

      await tab.close()
      runs.push(looks)
    }

    for (const [index, name] of Object.keys(scenes).entries()) {
      const [usual, restored] = runs.map(looks => looks[index])
      assert.equal(restored.tally, usual.tally)
      const changed = usual.pixels.filter((value, at) => value !== restored.pixels[at]).length
      assert.equal(changed, 0, `${name}: ${changed} of the glass's ${usual.pixels.length} bytes differ`)
    }

    return runs[1].map(({ tally }) => tally)
  }

  const [tally] = await compare({
    "in mid-climb": {
      before: async () => { for (let count = 0; count < 2; count++) await step(1000) },
      after: async () => { for (let count = 0; count < 6; count++) await step(1000) },
    },
  })
  assert.match(tally, /^First Light \| \d+ \| 8 \| 0$/)
})
