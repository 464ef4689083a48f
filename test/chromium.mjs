// Plays the built site in a Chromium of its own, for what a page test can't make a browser do. The
// scripts beside this file share it.
import assert from "node:assert/strict"
import { spawn } from "node:child_process"
import { once } from "node:events"
import { existsSync, mkdtempSync, readFileSync } from "node:fs"
import { rm } from "node:fs/promises"
import { createServer } from "node:http"
import { tmpdir } from "node:os"
import { extname, join } from "node:path"

// A way up First Light in 29 steps, as how long each foot is held for, and as its moves.
export const holdsIn29 = [
  13, 13, 13, 13, 13, 13, 13, 13, 13, 13, 13, 12, 10, 13, 11, 13, 13, 9, 13, 13, 10, 13, 13, 6, 10, 13, 11, 13, 13,
].map(tenths => 100 * tenths)
export const movesIn29 = holdsIn29.map(ms => Math.floor((ms - 138) / 12))

// This runs in the page before the game does. It takes over the frames, so that a hold is exactly as
// long as it's meant to be, and adds what a script plays the game with.
function addControls() {
  let now = 0, waiting = []
  window.requestAnimationFrame = callback => waiting.push(callback)
  window.frameAfter = async ms => {
    now += ms
    for (const callback of waiting.splice(0)) callback(now)
    await new Promise(resolve => setTimeout(resolve))
  }

  window.pass = async (ms, frameMs = 100) => {
    for (const end = now + ms; now < end; ) await frameAfter(Math.min(frameMs, end - now))
  }

  // This gives whether the browser had kept the page.
  const awaitShowing = () => {
    window.showing = new Promise(resolve => addEventListener("pageshow", event => resolve(event.persisted)))
  }

  awaitShowing()
  addEventListener("pagehide", awaitShowing)

  window.one = selector => document.querySelector(selector)
  window.all = selector => [...document.querySelectorAll(selector)]
  window.textOf = selector => all(selector).map(element => element.textContent).join(" | ")

  // A button goes by its label, or its words. A pane's row in the list goes by its title.
  const nameOf = button => button.ariaLabel ?? (button.querySelector("b") ?? button).textContent
  window.click = async name => {
    const found = all(one("dialog") ? "dialog button" : "button").filter(button => nameOf(button) === name)
    if (found.length !== 1) throw new Error(`${found.length} buttons are named ${name}`)
    found[0].click()
    await pass(1)
  }

  window.choose = async title => {
    await click("Panes")
    await click(title)
  }

  window.space = type => one("#glass").dispatchEvent(new KeyboardEvent(type, { key: " ", bubbles: true }))
  window.step = async ms => {
    space("keydown")
    await pass(ms)
    space("keyup")
    await pass(1)
  }
}

// Painting takes most of the time, so a script that never looks at the glass runs this first.
export function skipPainting() {
  for (const method of ["fill", "fillRect", "stroke", "drawImage"]) {
    CanvasRenderingContext2D.prototype[method] = () => {}
  }
}

async function serveSite() {
  const types = { ".html": "text/html", ".js": "text/javascript", ".css": "text/css" }
  const server = createServer((request, response) => {
    if (request.url === "/elsewhere") return response.writeHead(200, { "content-type": "text/html" }).end("Elsewhere")
    const file = join(process.env.SITE, request.url === "/" ? "index.html" : request.url)
    if (!existsSync(file)) return response.writeHead(404).end()
    response.writeHead(200, { "content-type": types[extname(file)] ?? "" }).end(readFileSync(file))
  }).listen(0, "127.0.0.1")
  await once(server, "listening")
  return server
}

// Chromium's messages are JSON, and each ends with a zero byte.
function connect(chromium, closed) {
  const waiting = new Map()
  const next = key =>
    Promise.race([new Promise(resolve => waiting.set(key, resolve)), closed.then(() => ({ error: "closed" }))])
  let unread = "", lastId = 0
  chromium.stdio[4].setEncoding("utf8").on("data", text => {
    const messages = (unread + text).split("\0")
    unread = messages.pop()
    for (const message of messages.map(line => JSON.parse(line))) {
      waiting.get(message.id ?? message.method)?.(message)
    }
  })

  async function send(method, params = {}, sessionId) {
    chromium.stdio[3].write(JSON.stringify({ id: ++lastId, method, params, sessionId }) + "\0")
    const { result, error } = await next(lastId)
    assert.equal(error ?? result.exceptionDetails, undefined)
    return result
  }

  return { send, next }
}

const sourceOf = (action, ...args) => `(${action})(...${JSON.stringify(args)})`

async function openTab({ send, next }, site, width, height) {
  const { targetId } = await send("Target.createTarget", { url: "about:blank" })
  const { sessionId } = await send("Target.attachToTarget", { targetId, flatten: true })
  const tell = (method, params) => send(method, params, sessionId)
  const tab = {
    tell,
    resize: (width, height) =>
      tell("Emulation.setDeviceMetricsOverride", { width, height, deviceScaleFactor: 1, mobile: false }),
    close: () => send("Target.closeTarget", { targetId }),

    // These two run a function in the page, where it sees only its arguments and the window.
    prepare: (...call) => tell("Page.addScriptToEvaluateOnNewDocument", { source: sourceOf(...call) }),
    async run(...call) {
      const expression = sourceOf(...call)
      return (await tell("Runtime.evaluate", { expression, awaitPromise: true, returnByValue: true })).result.value
    },

    // A page that the browser has kept comes back with no frame passed. Returns whether it's the game.
    async navigate(method, params) {
      const [arrival] = await Promise.all([next("Page.frameNavigated"), tell(method, params)])
      const isGame = arrival.params.frame.url === site
      await tab.run(async isGame => {
        if ((await showing) || !isGame) return
        while (!one("#glass")) await pass(1)
        await pass(300)
      }, isGame)
      return isGame
    },

    openGame: () => tab.navigate("Page.navigate", { url: site }),
    async openGameAt(pane, moves, isPractice = false) {
      const climb = { pane, day: "2027-03-01", moves, is_lifted: false, is_practice: isPractice }
      await tab.prepare(text => (localStorage.clear(), localStorage.setItem("unfinished", text)), JSON.stringify(climb))
      await tab.openGame()
    },

    leave: () => tab.navigate("Page.navigate", { url: `${site}elsewhere` }),
  }

  await tell("Page.enable")
  await tab.resize(width, height)
  await tab.prepare(addControls)
  return tab
}

export async function withChromium(use, flags = []) {
  const server = await serveSite()
  const profile = mkdtempSync(join(tmpdir(), "three-feet-"))
  const sandbox = process.env.STET_NO_BROWSER_SANDBOX === "1" ? ["--no-sandbox"] : []
  const chromium = spawn(
    process.env.CHROME || process.env.CHROME_PATH || "chromium",
    ["--headless", "--mute-audio", "--remote-debugging-pipe", `--user-data-dir=${profile}`, ...sandbox, ...flags],
    { stdio: ["ignore", "ignore", "ignore", "pipe", "pipe"], timeout: 300_000 },
  )
  const closed = once(chromium, "close")
  const browser = connect(chromium, closed)
  const site = `http://127.0.0.1:${server.address().port}/`
  try {
    await use({ send: browser.send, openTab: (width, height) => openTab(browser, site, width, height) })
  } finally {
    chromium.kill()
    await closed
    server.close()
    // Chromium's helpers may still be writing, and only this form of rm looks again for new files.
    await rm(profile, { recursive: true, force: true, maxRetries: 5 })
  }
}
