#!/usr/bin/env node
// Returning by Back or Forward is a later visit, even if the browser has kept the page as it was.
import assert from "node:assert/strict"
import { holdsIn29, movesIn29, skipPainting, withChromium } from "./chromium.mjs"

const reload = tab => tab.navigate("Page.reload")

// Goes this many pages back or forward. Returns whether there's a page there, and it's the game.
async function go(tab, by) {
  const { currentIndex, entries } = await tab.tell("Page.getNavigationHistory")
  const entry = entries[currentIndex + by]
  return entry !== undefined && tab.navigate("Page.navigateToHistoryEntry", { entryId: entry.id })
}

async function visitAgain(tab) {
  await tab.leave()
  return tab.openGame()
}

async function goTwice(tab, by) {
  await go(tab, by)
  await go(tab, by)
  assert.ok(await tab.run(() => showing), "the browser didn't keep the page")
}

const choose = (tab, title) => tab.run(title => choose(title), title)
const hold = (tab, times) => tab.run(async times => { for (const ms of times) await step(ms) }, times)
const take = (tab, count, ms) => hold(tab, Array(count).fill(ms))

// The pane, the steps, the slips, and any result, dialog or replay.
const shown = tab => tab.run(async () => {
  await pass(1)
  return textOf(".panel h2, #steps, .tally div:last-child b, .outcome h2, dialog h2, .replay p")
})

// The climb on the page, or null if that's over or hasn't begun.
const underWay = tab => tab.run(async () => {
  await pass(1)
  const hasBegun = one("#steps").textContent !== "0" || one(".feet .up")
  return hasBegun && one(".gauge") ? textOf(".panel h2, .tally b, .feet li") : null
})

const storage = tab => tab.run(() => JSON.stringify(Object.entries(localStorage).sort()))

// Plays, leaves and returns at random. Every return has to show the climb that was played last, and
// save nothing. Gives how many of the returns were to a page that the browser had kept.
async function wander(tab, seed) {
  const pick = choices => choices[(seed = (seed * 48271) % 2147483647) % choices.length]
  const plays = [
    () => take(tab, 1, 400),
    () => take(tab, 1, 2000),
    () => take(tab, 2, 2000),
    () => tab.run(async () => { space("keydown"); await pass(300) }),
    () => choose(tab, pick(["Sandbars", "After Dinner"])),
  ]

  // Every other page in the history is the game.
  const ways = [
    () => visitAgain(tab),
    () => reload(tab),
    () => tab.leave().then(() => go(tab, -1)),
    ...[-4, -2, -2, 2, 2, 4].map(by => () => go(tab, by)),
  ]

  let keptPages = 0
  await choose(tab, "After Dinner")
  for (let round = 0; round < 25; round++) {
    for (let count = pick([0, 1, 1, 2]); count > 0; count--) await pick(plays)()
    const [latest, saved] = [await underWay(tab), await storage(tab)]
    while (!(await pick(ways)()));
    assert.equal(await underWay(tab), latest)
    assert.equal(await storage(tab), saved)
    if (await tab.run(() => showing)) keptPages++
  }

  return keptPages
}

await withChromium(async browser => {
  async function open() {
    const tab = await browser.openTab(390, 664)
    await tab.prepare(skipPainting)
    await tab.openGame()
    return tab
  }

  async function withNothingSaved(use) {
    const tab = await open()
    await use(tab)
    await tab.openGame()
    await tab.run(() => localStorage.clear())
    await tab.close()
  }

  for (const seed of [1, 2, 3, 4]) {
    await withNothingSaved(async tab => assert.ok((await wander(tab, seed)) >= 5, "too few pages were kept"))
  }

  // Back gives the newer climb, even to a press that comes before the first frame.
  for (const looksFirst of [true, false]) {
    await withNothingSaved(async tab => {
      await visitAgain(tab)
      await choose(tab, "Sandbars")
      await take(tab, 12, 400)
      await goTwice(tab, -1)
      if (looksFirst) assert.equal(await shown(tab), "Sandbars | 12 | 0")
      await take(tab, 1, 0)
      await reload(tab)
      assert.equal(await shown(tab), "Sandbars | 13 | 0")
    })
  }

  // An old result is gone before the first frame too, or its Climb again would lose the newer climb.
  await withNothingSaved(async tab => {
    await choose(tab, "After Dinner")
    await hold(tab, [2000, 2000, 3500])
    await visitAgain(tab)
    await take(tab, 3, 400)
    await goTwice(tab, -1)
    assert.equal(await tab.run(() => textOf(".panel h2, #steps, .outcome h2")), "First Light | 3")
  })

  // Back undoes no slip, and Forward no fall.
  await withNothingSaved(async tab => {
    await choose(tab, "After Dinner")
    await take(tab, 1, 2000)
    await visitAgain(tab)
    await take(tab, 1, 2000)
    await goTwice(tab, -1)
    assert.equal(await shown(tab), "After Dinner | 2 | 2")
    await take(tab, 1, 2000)
    await goTwice(tab, 1)
    assert.equal(await shown(tab), "First Light | 0 | 0")
  })

  // As after a reload, the page goes by the latest records, and has no dialog or replay open.
  for (const isWatching of [false, true]) {
    await withNothingSaved(async tab => {
      await tab.run(moves => localStorage.setItem("climb/first_light", JSON.stringify({ moves })), movesIn29)
      await take(tab, 1, 1300)
      await tab.run(() => click("Panes"))
      if (isWatching) await tab.run(() => click("Watch First Light"))
      await visitAgain(tab)
      await hold(tab, holdsIn29.slice(1))
      await goTwice(tab, -1)
      assert.equal(await shown(tab), "Just Misted | 0 | 0")
      assert.equal(await tab.run(() => document.activeElement.id), "glass")
    })
  }

  // A practice that was begun on the later visit comes back as one.
  await withNothingSaved(async tab => {
    await hold(tab, holdsIn29)
    await tab.run(async () => { await pass(2500); await click("Climb again") })
    await take(tab, 1, 400)
    await visitAgain(tab)
    await tab.run(async () => {
      for (const name of ["Panes", "Watch First Light", ...Array(5).fill("Forward"), "Practice from here"]) await click(name)
    })
    await goTwice(tab, -1)
    assert.equal(await shown(tab), "First Light | 5 | 0")
    assert.equal(await tab.run(() => textOf(".practice-tag")), "Practice")
    await tab.tell("Input.dispatchKeyEvent", { type: "keyDown", key: "Backspace" })
    assert.equal(await shown(tab), "First Light | 4 | 0")
  })

  // If nothing has changed since the page was left, it's as it was, whatever another tab did before.
  await withNothingSaved(async tab => {
    await choose(tab, "After Dinner")
    await hold(tab, [2000, 2000, 3500])
    await tab.leave()
    await go(tab, -1)
    assert.equal(await shown(tab), "After Dinner | 2 | 3 | Down in the moss")

    await choose(tab, "Sandbars")
    await take(tab, 6, 400)
    const second = await open()
    await choose(second, "First Light")
    await take(second, 9, 400)
    await tab.tell("Page.bringToFront")
    assert.equal(await shown(tab), "Sandbars | 6 | 0")
    await second.close()

    await tab.leave()
    await go(tab, -1)
    assert.equal(await shown(tab), "Sandbars | 6 | 0")
    await reload(tab)
    assert.equal(await shown(tab), "First Light | 9 | 0")
  })
})
