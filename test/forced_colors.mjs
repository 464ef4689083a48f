#!/usr/bin/env node
// With forced colors, light or dark, everything that a player needs can be seen. This goes by the
// pixels of the window, since a style doesn't tell what the browser made of it.
import assert from "node:assert/strict"
import { movesIn29, skipPainting, withChromium } from "./chromium.mjs"

// This runs in the page before the game does, and adds ways to read the latest picture of the window.
function addEyes() {
  let picture
  window.see = async png => {
    const bitmap = await createImageBitmap(new Blob([Uint8Array.fromBase64(png)]))
    picture = new OffscreenCanvas(bitmap.width, bitmap.height).getContext("2d", { willReadFrequently: true })
    picture.drawImage(bitmap, 0, 0)
  }

  // The luminance of each pixel in a box, and the contrast among some luminances, as WCAG has them.
  const linear = byte => (byte <= 10 ? byte / 3294.6 : ((byte / 255 + 0.055) / 1.055) ** 2.4)
  window.lights = ({ x, y, width = 1, height = 1 }) => {
    const [left, top] = [x, y].map(Math.round)
    const { data } = picture.getImageData(left, top, Math.floor(width), Math.floor(height))
    return Array.from({ length: data.length / 4 }, (_, at) =>
      0.2126 * linear(data[4 * at]) + 0.7152 * linear(data[4 * at + 1]) + 0.0722 * linear(data[4 * at + 2]))
  }

  window.contrast = (...some) => (Math.max(...some.flat()) + 0.05) / (Math.min(...some.flat()) + 0.05)
  window.boxOf = element => element.getBoundingClientRect()
  window.middleOf = ({ x, y, width, height }) => ({ x: x + width / 2, y: y + height / 2 })
}

// The functions from here to `withChromium` run in the page too.

// The words and the icons that can't be read, in the dialog or else in the whole page.
function faint() {
  const scope = one("dialog") ?? one("main")
  const found = []
  const isInView = box => box.width > 2 && box.bottom < (one("dialog") ? boxOf(scope).bottom : innerHeight)
  const words = document.createTreeWalker(scope, NodeFilter.SHOW_TEXT)
  while (words.nextNode()) {
    const text = words.currentNode
    if (!text.data.trim() || text.parentElement.closest(".sr-only")) continue
    const range = new Range()
    range.selectNode(text)

    // A line's box may reach past its own background, so this keeps to the letters in its middle.
    for (const { x, y, width, height } of [...range.getClientRects()].filter(isInView)) {
      if (contrast(lights({ x, y: y + height / 4, width, height: height / 2 })) < 4.5) found.push(text.data)
    }
  }

  for (const icon of scope.querySelectorAll("svg")) {
    if (!isInView(boxOf(icon)) || contrast(lights(boxOf(icon))) >= 4.5) continue
    found.push(`an icon in "${icon.closest("button, li").textContent}"`)
  }

  return found
}

// An earned star is solid, and one that isn't is hollow.
function stars(selector) {
  return all(`${selector} svg`).map(boxOf).map(box => (contrast(lights(box), lights(middleOf(box))) < 4.5
    ? "?"
    : contrast(lights(box).slice(0, 1), lights(middleOf(box))) >= 4.5 ? "★" : "☆")).join("")
}

// Which of these have a thick band of another color just inside their left edge.
function marked(selector) {
  return all(selector).filter(element => {
    const { x, y, height } = boxOf(element)
    const band = lights({ x: x + 2, y: y + height / 2, width: 2 })
    const inside = lights({ x: x + 9, y: y + height / 2 })
    return band.every(light => contrast(light, inside) >= 3)
  }).map(element => element.firstElementChild.textContent)
}

// Where the bar ends and where the needle stands, on the track's scale of 120.
function gauge() {
  const { x, y, width, height } = boxOf(one(".track"))
  const [bar, above] = [y + height / 2, y - 3].map(row => lights({ x, y: row, width: width - 2 }))
  const lastUnlike = row => row.findLastIndex(light => contrast(light, row.at(-1)) >= 3)
  const needle = lastUnlike(above)
  return {
    grip: ((lastUnlike(bar) + 1) * 120) / width,
    load: ((needle + 1) * 120) / width,
    isSolid: bar.filter(light => contrast(light, bar.at(-1)) >= 3).length > 0.8 * lastUnlike(bar),
    crossesBar: contrast(bar.slice(needle - 4, needle + 3)) >= 3,
  }
}

// The middle of each of the legend's pictures.
function pictures(selector) {
  return all(`${selector} .legend li`).map(boxOf).map(({ x, y, height }) =>
    lights({ x: x + 8, y: y + height / 2 - 8, width: 16, height: 16 }))
}

const distance = (some, others) =>
  some.reduce((sum, light, at) => sum + Math.abs(light ** 0.5 - others[at] ** 0.5), 0) / some.length

await withChromium(async browser => {
  // Opens one step from the top of First Light, after too many steps for the third star.
  async function open(scheme, width, height) {
    const tab = await browser.openTab(width, height)
    const features = [{ name: "forced-colors", value: "active" }, { name: "prefers-color-scheme", value: scheme }]
    if (scheme) await tab.tell("Emulation.setEmulatedMedia", { features })
    await tab.prepare(skipPainting)
    await tab.prepare(addEyes)
    await tab.openGameAt("first_light", [...Array(12).fill(0), ...movesIn29.slice(0, 28)])
    return tab
  }

  async function show(tab, action) {
    await tab.run(action)
    await tab.run(() => { for (const animation of document.getAnimations()) animation.finish() })
    await tab.run(png => see(png), (await tab.tell("Page.captureScreenshot")).data)
  }

  const ordinary = await open(null, 1280, 800)
  await show(ordinary, () => click("How to play"))
  const usualPictures = await ordinary.run(pictures, "dialog")
  await ordinary.close()

  // Each picture has to be its own ordinary one, and so unlike the other three.
  async function expectLegend(tab, selector) {
    const distances = (await tab.run(pictures, selector)).map(picture => usualPictures.map(usual => distance(picture, usual)))
    assert.deepEqual(distances.map(row => row.indexOf(Math.min(...row))), [0, 1, 2, 3])
    assert.ok(distances.every((row, at) => row[at] < 0.04), `the legend has changed: ${distances}`)
  }

  // These follow each other, and between them have every word and icon of the page.
  const screens = {
    "a climb": () => {},
    "the question": () => click("Start over"),
    "a result": async () => { await click("Keep climbing"); await step(1300); await pass(2500) },
    "the list": () => click("Panes"),
    "a replay": () => click("Watch First Light"),
    "a replay's end": async () => { for (let move = 0; move < 41; move++) await click("Forward") },
    "a practice": async () => { await click("Back"); await click("Practice from here"); space("keydown"); await pass(100) },
    "a practice's result": async () => { await pass(1200); space("keyup"); await pass(2500) },
    "a slip": async () => { await choose("After Dinner"); await step(2000) },
    "a fall, with no sound": async () => { await step(2000); await step(4000); await click("Sound") },
    "the help": () => click("How to play"),
  }

  const unreadable = []
  for (const scheme of ["light", "dark"]) {
    for (const [width, height] of [[1280, 800], [390, 800], [568, 320]]) {
      const tab = await open(scheme, width, height)
      for (const [name, action] of Object.entries(screens)) {
        await show(tab, action)
        for (const part of await tab.run(faint)) unreadable.push(`${scheme}, ${width} wide, ${name}: ${part}`)
      }

      if (height === 800) await expectLegend(tab, "dialog")
      await tab.close()
    }
  }

  assert.deepEqual(unreadable, [])

  for (const scheme of ["light", "dark"]) {
    const tab = await open(scheme, 1280, 800)
    await show(tab, async () => { await step(1300); await pass(2500) })
    assert.equal(await tab.run(stars, ".outcome li"), "★★☆")

    await show(tab, () => click("Climb again"))
    const { grip, load, isSolid, crossesBar } = await tab.run(gauge)
    assert.ok(Math.abs(grip - 90) < 2 && Math.abs(load - 48) < 1, `the gauge shows ${load} against ${grip}`)
    assert.ok(isSolid && crossesBar)
    assert.deepEqual(await tab.run(marked, ".feet li"), ["Back left"])
    await expectLegend(tab, "aside")

    await show(tab, () => click("Panes"))
    assert.deepEqual(await tab.run(marked, ".panes .plain"), ["First Light"])
    assert.equal(await tab.run(stars, ".panes"), "★★☆" + "☆☆☆".repeat(6))
    await tab.close()
  }
})
