#!/usr/bin/env node
// What happens from one frame to the next, which a page test can neither delay nor watch.
import assert from "node:assert/strict"
import { movesIn29, skipPainting, withChromium } from "./chromium.mjs"

// This runs in the page before the game does. Each frame has one transform, which scales the pane.
function noteSizes() {
  const { transform } = CanvasRenderingContext2D.prototype
  window.sizes = new Set()
  CanvasRenderingContext2D.prototype.transform = function (zoom, ...rest) {
    sizes.add(zoom.toFixed(6))
    transform.call(this, zoom, ...rest)
  }
}

await withChromium(async browser => {
  // A frame that comes 5 seconds late counts as only 100 ms.
  const stalled = await browser.openTab(1280, 800)
  await stalled.prepare(skipPainting)
  await stalled.openGame()
  const shown = await stalled.run(async () => {
    const load = () => textOf(".balance span:first-child")
    space("keydown")
    await pass(400, 20)
    const before = load()
    await frameAfter(5000)
    const after = load()
    space("keyup")
    await pass(1)
    return [before, after, textOf("#steps, .tally div:last-child b")]
  })
  assert.deepEqual(shown, ["Load 54", "Load 57", "1 | 0"])
  await stalled.close()

  // The sizes that the pane is drawn at, from the last step to the result.
  async function sizesAtTheTop(motion) {
    const tab = await browser.openTab(1280, 800)
    await tab.tell("Emulation.setEmulatedMedia", { features: [{ name: "prefers-reduced-motion", value: motion }] })
    await tab.prepare(skipPainting)
    await tab.prepare(noteSizes)
    await tab.openGameAt("first_light", movesIn29.slice(0, 28))
    const [result, sizes] = await tab.run(async () => {
      await step(1300)
      await pass(3000, 50)
      return [textOf(".outcome h2"), [...sizes].map(Number)]
    })
    assert.equal(result, "The moth is yours")
    await tab.close()
    return sizes
  }

  // With reduced motion the view pulls back in one cut, and otherwise it glides between those sizes.
  const [cut, glide] = [await sizesAtTheTop("reduce"), await sizesAtTheTop("no-preference")]
  assert.equal(cut.length, 2)
  assert.deepEqual([glide[0], glide.at(-1)], cut)
  assert.ok(glide.length > 20 && glide.slice(1).every((size, before) => size < glide[before]), `${glide}`)
})
