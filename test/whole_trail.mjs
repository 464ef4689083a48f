#!/usr/bin/env node
// At the end of a climb, the whole trail shows. This goes by where the canvas is told to draw, so it
// takes nothing from the game's own camera.
import assert from "node:assert/strict"
import { movesIn29, skipPainting, withChromium } from "./chromium.mjs"

const upTheLongWay = [
  100, 100, 100, 80, 100, 100, 100, 100, 100, 85, 100, 100, 30, 80, 100, 20, 95, 90, 100, 100, 90, 100, 80, 70,
  100, 80, 80, 100, 40, 100, 100, 100, 0, 100, 100, 100, 95, 100, 90, 90, 80, 70, 100, 100, 100, 100, 75, 100,
  50, 85, 100, 40, 100, 100, 100, 55, 70, 100, 80, 100, 100, 90, 100, 95, 100, 75, 100, 100, 95, 100,
]

// This runs in the page before the game does. The middle of a print is the only circle of its size.
function notePrints() {
  const { arc } = CanvasRenderingContext2D.prototype
  window.prints = []
  CanvasRenderingContext2D.prototype.arc = function (x, y, radius, ...rest) {
    if (radius === 4.6) prints.push({ x, y, toWindow: this.getTransform() })
    arc.call(this, x, y, radius, ...rest)
  }
}

// These two run in the page too.
async function strideToTheEnd() {
  while (one(".gauge")) {
    await step(1350)
    await pass(700)
  }

  await pass(2500)
}

async function faults() {
  prints.length = 0
  await pass(1)
  const boxOf = element => element.getBoundingClientRect()
  const overlap = (a, b) => a.left < b.right && b.left < a.right && a.top < b.bottom && b.top < a.bottom
  const holds = (a, b) => a.left <= b.left && b.right <= a.right && a.top <= b.top && b.bottom <= a.bottom
  const whole = new DOMRect(0, 0, innerWidth, innerHeight)
  const [header, result] = all("header.panel, .outcome").map(boxOf)

  // Whether a part of the glass shows, given its corners in the glass's own units.
  const { toWindow } = prints[0]
  const shows = (left, bottom, right, top) => {
    const corner = toWindow.transformPoint({ x: left, y: top })
    const box = new DOMRect(corner.x, corner.y, (right - left) * toWindow.a, (top - bottom) * toWindow.a)
    return holds(whole, box) && !overlap(box, header) && !overlap(box, result)
  }

  // Toes are 28 long. At 320 by 480, a pane with its soil and its lamp has always had 173 pixels.
  const hidden = prints.filter(({ x, y }) => !shows(x - 28, y - 28, x + 28, y + 28))
  const paneHeight = 20 * Number(textOf(".tally dd").match(/of (\d+) cm/)[1])

  // No foot is ever more than 66 below the start, or 146 above the top.
  const hasRoom = shows(-240, -66 - 28, 240, paneHeight + 146 + 28)
  const isWhole = button => holds(whole, boxOf(button)) && button.scrollWidth <= button.clientWidth
  return [
    prints.length !== Number(textOf("#steps")) && `${prints.length} prints are drawn`,
    hidden.length > 0 && `${hidden.length} prints are hidden`,
    !hasRoom && "another trail could be hidden",
    toWindow.a * (paneHeight + 630) < 172.999 && "the pane is too small",
    !all("button").every(isWhole) && "a button is cut off",
    (!holds(whole, result) || overlap(header, result)) && "the result is cut off or meets the header",
  ].filter(Boolean)
}

await withChromium(async browser => {
  const found = []

  // Takes a climb up after these moves, strides to its end, and looks at that in each size.
  async function look(pane, moves, ending, sizes, { isPractice = false, hasTouch = false } = {}) {
    const tab = await browser.openTab(320, 480)
    await tab.tell("Emulation.setTouchEmulationEnabled", { enabled: hasTouch })
    await tab.prepare(skipPainting)
    await tab.prepare(notePrints)
    await tab.openGameAt(pane, moves, isPractice)
    await tab.run(strideToTheEnd)
    assert.equal(await tab.run(() => textOf(".outcome h2")), ending)
    const name = `${pane}${isPractice ? " in practice" : ""}${hasTouch ? " by touch" : ""}, ${ending}`
    for (const [width, height] of sizes) {
      await tab.resize(width, height)
      for (const fault of await tab.run(faults)) found.push(`${name}, ${width} by ${height}: ${fault}`)
    }

    await tab.close()
  }

  const [top, fall] = ["The moth is yours", "Down in the moss"]
  const small = [[480, 330], [520, 360], [480, 320], [320, 480]]
  await look("first_light", movesIn29.slice(0, 28), top, small)
  await look("sandbars", [100], fall, small)
  await look("long_way_up", upTheLongWay, top, small, { isPractice: true })

  // These run from the smallest that README.md promises, and lie on both sides of each change of
  // layout. A touch screen has larger buttons, and a long climb has a longer tally.
  const sizes = [320, 360, 479, 480, 570, 640, 718, 840, 1280]
    .flatMap(width => [280, 320, 321, 379, 380, 427, 479, 480, 519, 520, 560, 800].map(height => [width, height]))
    .filter(([width, height]) => Math.max(width, height) >= 480)
  const dawdling = Array(100).fill(0)
  for (const hasTouch of [false, true]) {
    for (const isPractice of [false, true]) {
      const [pane, moves] = isPractice === hasTouch ? ["long_way_up", upTheLongWay] : ["first_light", movesIn29.slice(0, 28)]
      await look(pane, [...dawdling, ...moves], top, sizes, { isPractice, hasTouch })
      await look("long_way_up", [...dawdling, 100], fall, sizes, { isPractice, hasTouch })
    }
  }

  for (const pane of ["misted", "downpour", "after_dinner", "daily"]) await look(pane, [0], fall, small)

  assert.equal(found.length, 0, found.join("\n"))
})
