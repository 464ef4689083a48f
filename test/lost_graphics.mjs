#!/usr/bin/env node
// Once the browser has lost its graphics and restored them, the page looks as it would have anyway.
import assert from "node:assert/strict"
import { withChromium } from "./chromium.mjs"

// The tally, and the glass as its pixels' red, green, blue and alpha.
async function look(tab) {
  const [tally, pixels] = await tab.run(async () => {
    await pass(1)
    const { width, height } = one("#glass")
    const copy = new OffscreenCanvas(width, height).getContext("2d", { willReadFrequently: true })
    copy.drawImage(one("#glass"), 0, 0)
    return [textOf(".panel h2, .tally b"), new Uint8Array(copy.getImageData(0, 0, width, height).data).toBase64()]
  })
  return { tally, pixels: Buffer.from(pixels, "base64") }
}

// After a few crashes Chromium would otherwise change how it paints, and then quit.
const flags = ["--disable-gpu-process-crash-limit"]

await withChromium(async browser => {
  // Crashes the graphics, does `meanwhile` once they're lost, and waits until they're restored.
  async function reset(tab, meanwhile) {
    await tab.run(() => {
      const next = event => new Promise(resolve => one("#glass").addEventListener(event, resolve))
      window.graphics = { lost: next("contextlost"), restored: next("contextrestored") }
    })
    await browser.send("Browser.crashGpuProcess")
    await tab.run(() => graphics.lost)
    await tab.run(meanwhile)
    await tab.run(() => graphics.restored)
  }

  // Plays each scene twice, with a reset and without, and compares how the page looks afterward.
  async function compare(scenes) {
    const runs = []
    for (const isReset of [false, true]) {
      const tab = await browser.openTab(320, 480)
      await tab.prepare(() => localStorage.clear())
      await tab.openGame()
      const looks = []
      for (const { before = () => {}, meanwhile = () => {}, after = () => {} } of Object.values(scenes)) {
        await tab.run(before)
        await (isReset ? reset(tab, meanwhile) : tab.run(meanwhile))
        await tab.run(after)
        looks.push(await look(tab))
      }

      await tab.close()
      runs.push(looks)
    }

    for (const [index, name] of Object.keys(scenes).entries()) {
      const [usual, restored] = runs.map(looks => looks[index])
      assert.equal(restored.tally, usual.tally)
      const changed = usual.pixels.filter((value, at) => value !== restored.pixels[at]).length
      assert.equal(changed, 0, `${name}: ${changed} of the glass's ${usual.pixels.length} bytes differ`)
    }

    return runs[1].map(({ tally }) => tally)
  }

  // These follow each other in one page, so there's one reset after another.
  const [tally] = await compare({
    "in mid-climb": {
      before: async () => { for (let count = 0; count < 2; count++) await step(1000) },
      after: async () => { for (let count = 0; count < 6; count++) await step(1000) },
    },
    "with a foot held": {
      before: async () => { space("keydown"); await pass(500) },
      meanwhile: () => pass(200),
    },
    "on a pane that was chosen meanwhile": {
      meanwhile: async () => { space("keyup"); await choose("After Dinner"); await pass(100) },
    },
    "at a result": {
      before: async () => { for (const ms of [2000, 2000, 4000]) await step(ms) },
    },
    "in a replay": {
      before: async () => { await click("Replay"); await click("Forward") },
    },
  })
  assert.match(tally, /^First Light \| \d+ \| 8 \| 0$/)

  // The plants' sheet may be restored after the glass. Even without it, a frame keeps nothing of the
  // one before, so each speck shows once.
  const tab = await browser.openTab(320, 480)
  await tab.openGame()
  await tab.run(() => {
    const pen = one("#glass").getContext("2d")
    pen.drawImage = () => {}
    pen.fillStyle = "#f0f"
    pen.fillRect(0, 0, 320, 480)
  })
  const { pixels } = await look(tab)
  const isStale = at => pixels[at] > pixels[at + 1] + 40 && pixels[at + 2] > pixels[at + 1] + 40
  assert.equal(pixels.filter((_, at) => at % 4 === 0 && isStale(at)).length, 0)
}, flags)
