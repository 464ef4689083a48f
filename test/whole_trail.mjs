#!/usr/bin/env node
// At the end of a climb, the whole trail shows. This goes by where the canvas is told to draw, so it
// takes nothing from the game's own camera.
import assert from "node:assert/strict"
import { movesIn29, skipPainting, withChromium } from "./chromium.mjs"

const upTheLongWay = [
  100, 100, 100, 80, 100, 100, 100, 100, 100, 85, 100, 100, 30, 80, 100, 20, 95, 90, 100, 100, 90, 100, 80, 70,
  100, 80, 80, 100, 40, 100, 100, 100, 0, 100, 100, 100, 95, 100, 90, 90, 80, 70, 100, 100, 100, 100, 75, 100,
  50, 85, 100, 40, 100, 100, 100, 55, 70, 100, 80, 100, 100, 90, 100, 95, 100, 75, 100, 100, 95, 100,
]

// This runs in the page before the game does. The middle of a print is the only circle of its size.
function notePrints() {
  const { arc } = CanvasRenderingContext2D.prototype
  window.prints = []
  CanvasRenderingContext2D.prototype.arc = function (x, y, radius, ...rest) {
    if (radius === 4.6) prints.push({ x, y, toWindow: this.getTransform() })
    arc.call(this, x, y, radius, ...rest)
  }
}

// These two run in the page too.
async function strideToTheEnd() {
  while (one(".gauge")) {
    await step(1350)
    await pass(700)
  }

  await pass(2500)
}

async function faults() {
  prints.length = 0
  await pass(1)
  const boxOf = element => element.getBoundingClientRect()
  const overlap = (a, b) => a.left < b.right && b.left < a.right && a.top < b.bottom && b.top < a.bottom
  const holds = (a, b) => a.left <= b.left && b.right <= a.right && a.top <= b.top && b.bottom <= a.bottom
  const whole = new DOMRect(0, 0, innerWidth, innerHeight)
  const [header, result] = all("header.panel, .outcome").map(boxOf)

  // Whether a part of the glass shows, given its corners in the glass's own units.
  const { toWindow } = prints[0]
  const shows = (left, bottom, right, top) => {
    const corner = toWindow.transformPoint({ x: left, y: top })
    const box = new DOMRect(corner.x, corner.y, (right - left) * toWindow.a, (top - bottom) * toWindow.a)
    return holds(whole, box) && !overlap(box, header) && !overlap(box, result)
  }

  // Toes are 28 long. At 320 by 480, a pane with its soil and its lamp has always had 173 pixels.
  const hidden = prints.filter(({ x, y }) => !shows(x - 28, y - 28, x + 28, y + 28))
  const paneHeight = 20 * Number(textOf(".tally dd").match(/of (\d+) cm/)[1])
  const isWhole = button => holds(whole, boxOf(button)) && button.scrollWidth <= button.clientWidth
  return [
    prints.length !== Number(textOf("#steps")) && `${prints.length} prints are drawn`,
    hidden.length > 0 && `${hidden.length} prints are hidden`,
    toWindow.a * (paneHeight + 630) < 172.999 && "the pane is too small",
    !all("button").every(isWhole) && "a button is cut off",
    (!holds(whole, result) || overlap(header, result)) && "the result is cut off or meets the header",
  ].filter(Boolean)
}

await withChromium(async browser => {
  const found = []

  // Takes a climb up after these moves, strides to its end, and looks at that in each size.
  async function look(pane, moves, ending, sizes, { isPractice = false } = {}) {
    const tab = await browser.openTab(320, 480)
    await tab.prepare(skipPainting)
    await tab.prepare(notePrints)
    await tab.openGameAt(pane, moves, isPractice)
    await tab.run(strideToTheEnd)
    assert.equal(await tab.run(() => textOf(".outcome h2")), ending)
    for (const [width, height] of sizes) {
      await tab.resize(width, height)
      for (const fault of await tab.run(faults)) found.push(`${pane}, ${ending}, ${width} by ${height}: ${fault}`)
    }

    await tab.close()
  }

  const [top, fall] = ["The moth is yours", "Down in the moss"]
  const small = [[480, 330], [520, 360], [480, 320], [320, 480]]
  await look("first_light", movesIn29.slice(0, 28), top, small)
  await look("sandbars", [100], fall, small)
  await look("long_way_up", upTheLongWay, top, small, { isPractice: true })

  assert.deepEqual(found, [])
})
