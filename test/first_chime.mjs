#!/usr/bin/env node
// Taps a linked flask in a real Chromium, which holds sound back until a finger has lifted, and
// checks that the audio is then running. A page test can't see that.
import assert from "node:assert/strict"
import { spawn, spawnSync } from "node:child_process"
import { once } from "node:events"
import { mkdtempSync, readFile, rmSync, writeFileSync } from "node:fs"
import { createServer } from "node:http"
import { tmpdir } from "node:os"
import { extname, join } from "node:path"
import { setTimeout as sleep } from "node:timers/promises"

// Root can't have Chromium's sandbox. As in Stet's own tests, going without it has to be asked for.
const isUnsandboxed = process.env.STET_NO_BROWSER_SANDBOX === "1"
if (process.getuid?.() === 0 && !isUnsandboxed) {
  writeFileSync(process.env.SKIP_FILE, "as root, this needs STET_NO_BROWSER_SANDBOX=1")
  process.exit(0)
}

const types = { ".html": "text/html", ".js": "text/javascript", ".css": "text/css" }
const server = createServer((request, response) => {
  const path = new URL(request.url, "http://127.0.0.1").pathname.replace(/\/$/, "/index.html")
  readFile(join(process.env.SITE, path), (error, body) => {
    response.writeHead(error ? 404 : 200, { "content-type": types[extname(path)] ?? "" }).end(body)
  })
}).listen(0, "127.0.0.1")
await once(server, "listening")

const program = [process.env.CHROME, process.env.CHROME_PATH, "chromium", "google-chrome"]
  .find(name => name && spawnSync(name, ["--version"]).status === 0)
assert(program, "this test needs Chromium")

const profile = mkdtempSync(join(tmpdir(), "first-chime-"))
const chromium = spawn(program, [
  "--headless",
  ...(isUnsandboxed ? ["--no-sandbox"] : []),
  "--remote-debugging-pipe",
  "--autoplay-policy=document-user-activation-required",
  `--user-data-dir=${profile}`,
], { stdio: ["ignore", "ignore", "ignore", "pipe", "pipe"], timeout: 120_000 })
const closed = once(chromium, "close")

// DevTools messages are JSON, each ended by a zero byte.
const waiting = []
let unread = "", sessionId
chromium.stdio[4].on("data", bytes => {
  const messages = (unread + bytes).split("\0")
  unread = messages.pop()
  for (const { id, result } of messages.map(text => JSON.parse(text))) waiting[id]?.(result)
})

function send(method, params) {
  chromium.stdio[3].write(JSON.stringify({ id: waiting.length, sessionId, method, params }) + "\0")
  return new Promise(resolve => waiting.push(resolve))
}

async function becomesTrue(expression) {
  for (let tries = 0; tries < 300; tries++) {
    if ((await send("Runtime.evaluate", { expression }))?.result.value === true) return
    await sleep(100)
  }

  assert.fail(`this never came true: ${expression}`)
}

try {
  const { targetId } = await send("Target.createTarget", { url: "about:blank" })
  sessionId = (await send("Target.attachToTarget", { targetId, flatten: true })).sessionId
  await send("Emulation.setDeviceMetricsOverride", {
    width: 390, height: 750, deviceScaleFactor: 1, mobile: true,
  })
  await send("Emulation.setTouchEmulationEnabled", { enabled: true })
  await send("Page.enable")
  await send("Page.addScriptToEvaluateOnNewDocument", {
    source: "AudioContext = class extends AudioContext { constructor() { window.audio = super() } }",
  })

  await send("Page.navigate", { url: `http://127.0.0.1:${server.address().port}/?flask=1` })
  await becomesTrue(`document.querySelector("canvas.armed") !== null`)
  await send("Input.dispatchTouchEvent", { type: "touchStart", touchPoints: [{ x: 195, y: 300 }] })
  await becomesTrue(`window.audio?.state === "suspended"`)

  // A later chime would start the audio too, so the game gets no more frames in which to ring one.
  await send("Runtime.evaluate", { expression: "requestAnimationFrame = () => 0" })
  await sleep(200)
  await send("Input.dispatchTouchEvent", { type: "touchEnd", touchPoints: [] })
  await becomesTrue(`audio.state === "running"`)
} finally {
  sessionId = undefined
  send("Browser.close")
  await closed
  server.close()
  rmSync(profile, { recursive: true, force: true, maxRetries: 5 })
}
