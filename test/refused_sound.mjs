#!/usr/bin/env node
// The same steps give the same climb with the sound off, on, or refused by the browser. A page test
// can't make the browser throw, so this plays the built site in a Chromium of its own.
import assert from "node:assert/strict"
import { spawn } from "node:child_process"
import { once } from "node:events"
import { existsSync, mkdtempSync, readFileSync } from "node:fs"
import { rm } from "node:fs/promises"
import { createServer } from "node:http"
import { tmpdir } from "node:os"
import { extname, join } from "node:path"
import { isDeepStrictEqual } from "node:util"

// This runs in the page before the game does. It notes each use of Web Audio, makes the one named
// `refused` throw, and takes over the frames so that a hold is exactly as long as it's meant to be.
function prepare(refused, isMuted) {
  // The runs share a profile, and each would open on the climb that the last one left.
  localStorage.clear()
  localStorage.setItem("muted", isMuted)
  window.used = new Set()
  const watched = (name, original) => {
    const check = () => {
      used.add(name)
      if (name === refused) throw new DOMException("refused", "NotAllowedError")
    }
    return new Proxy(original, {
      apply: (...call) => (check(), Reflect.apply(...call)),
      construct: (...call) => (check(), Reflect.construct(...call)),
    })
  }

  for (const name of Object.getOwnPropertyNames(window).filter(name => /Audio|.Node$/.test(name))) {
    const { prototype } = window[name]
    for (const [method, { value }] of Object.entries(Object.getOwnPropertyDescriptors(prototype))) {
      if (typeof value === "function" && method !== "constructor") prototype[method] = watched(method, value)
    }

    window[name] = watched(name, window[name])
  }

  // Nothing here looks at the picture, and painting would take most of the time.
  for (const method of ["fill", "fillRect", "stroke", "drawImage"]) {
    CanvasRenderingContext2D.prototype[method] = () => {}
  }

  let now = 0, waiting = []
  window.requestAnimationFrame = callback => waiting.push(callback)
  window.pass = async ms => {
    for (const end = now + ms; now < end; ) {
      now = Math.min(now + 100, end)
      for (const callback of waiting.splice(0)) callback(now)
      await new Promise(resolve => setTimeout(resolve))
    }
  }
}

// This runs in the page too. It takes four full strides on First Light, and then slips on After
// Dinner and steps again.
async function play() {
  const find = selector => document.querySelector(selector)
  const space = type =>
    find("#glass").dispatchEvent(new KeyboardEvent(type, { key: " ", bubbles: true }))
  const step = async ms => {
    space("keydown")
    await pass(ms)
    space("keyup")
    await pass(1)
  }
  const tally = () => [...document.querySelectorAll(".tally dd")].map(dd => dd.textContent).join(" | ")

  while (!find("#glass")) await pass(1)
  await pass(300)
  for (let count = 0; count < 4; count++) await step(1350)
  const strides = tally()

  find("nav button").click()
  await pass(1)
  find(".panes li:nth-child(5) button").click()
  await pass(1)
  await step(2000)
  await step(400)
  const hasNotice = document.body.innerText.includes("Something went wrong")
  return { shown: { strides, slip: tally(), hasNotice }, used: [...used] }
}

const types = { ".html": "text/html", ".js": "text/javascript", ".css": "text/css" }
const server = createServer((request, response) => {
  const file = join(process.env.SITE, request.url === "/" ? "index.html" : request.url)
  if (!existsSync(file)) return response.writeHead(404).end()
  response.writeHead(200, { "content-type": types[extname(file)] ?? "" }).end(readFileSync(file))
}).listen(0, "127.0.0.1")
await once(server, "listening")

const profile = mkdtempSync(join(tmpdir(), "refused-sound-"))
const sandbox = process.env.STET_NO_BROWSER_SANDBOX === "1" ? ["--no-sandbox"] : []
const chromium = spawn(
  process.env.CHROME || process.env.CHROME_PATH || "chromium",
  ["--headless", "--mute-audio", "--remote-debugging-pipe", `--user-data-dir=${profile}`, ...sandbox],
  { stdio: ["ignore", "ignore", "ignore", "pipe", "pipe"], timeout: 300_000 },
)
const closed = once(chromium, "close")

// Chromium's messages are JSON, and each ends with a zero byte.
const listeners = new Map()
const next = key => new Promise(resolve => listeners.set(key, resolve))
let unread = "", lastId = 0
chromium.stdio[4].setEncoding("utf8").on("data", text => {
  const messages = (unread + text).split("\0")
  unread = messages.pop()
  for (const message of messages.map(line => JSON.parse(line))) {
    listeners.get(message.id ?? message.method)?.(message)
  }
})

async function send(method, params = {}, sessionId) {
  chromium.stdio[3].write(JSON.stringify({ id: ++lastId, method, params, sessionId }) + "\0")
  const { result, error } = await Promise.race([next(lastId), closed.then(() => ({ error: "closed" }))])
  assert.equal(error ?? result.exceptionDetails, undefined)
  return result
}

async function playWith({ refused = null, isMuted = false }) {
  const { targetId } = await send("Target.createTarget", { url: "about:blank" })
  const { sessionId } = await send("Target.attachToTarget", { targetId, flatten: true })
  const tell = (method, params) => send(method, params, sessionId)
  await tell("Page.enable")
  await tell("Emulation.setDeviceMetricsOverride", { width: 320, height: 480, deviceScaleFactor: 1, mobile: false })
  await tell("Page.addScriptToEvaluateOnNewDocument", {
    source: `(${prepare})(${JSON.stringify(refused)}, ${isMuted})`,
  })
  const loaded = next("Page.loadEventFired")
  await tell("Page.navigate", { url: `http://127.0.0.1:${server.address().port}/` })
  await Promise.race([loaded, closed])
  const { result } = await tell("Runtime.evaluate", { expression: `(${play})()`, awaitPromise: true, returnByValue: true })
  await send("Target.closeTarget", { targetId })
  return result.value
}

try {
  const silent = await playWith({ isMuted: true })
  assert.deepEqual(silent.used, [])
  assert.deepEqual(silent.shown, {
    strides: "5 of 35 cm | 4 par 30 | 0 of 3",
    slip: "0 of 60 cm | 2 par 57 | 1 of 3",
    hasNotice: false,
  })

  const heard = await playWith({})
  assert.deepEqual(heard.shown, silent.shown)
  assert.ok(heard.used.includes("AudioContext") && heard.used.includes("start"))

  const harmful = []
  for (const refused of heard.used) {
    const { shown } = await playWith({ refused })
    if (!isDeepStrictEqual(shown, silent.shown)) harmful.push(`${refused}: ${JSON.stringify(shown)}`)
  }

  assert.deepEqual(harmful, [])
} finally {
  chromium.kill()
  await closed
  server.close()
  // Chromium's helpers may still be writing, and only this form of rm looks again for new files.
  await rm(profile, { recursive: true, force: true, maxRetries: 5 })
}
