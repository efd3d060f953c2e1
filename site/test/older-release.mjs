#!/usr/bin/env node
// A tab that was left open from an older release mustn't erase what a newer one saved, even when it
// catches up after a failed save. Page tests have only one release, so this serves the built site
// to Chromium, and then again with its script renamed, as the next release would be.
import assert from "node:assert/strict"
import { spawn } from "node:child_process"
import { once } from "node:events"
import { mkdtemp, readFile, rm } from "node:fs/promises"
import { createServer } from "node:http"
import { tmpdir } from "node:os"
import { setTimeout as sleep } from "node:timers/promises"

let isNewer = false

const server = createServer(async (request, response) => {
  const path = new URL(request.url, "http://site").pathname
  const file = path == "/" ? "/index.html" : path.replace(/main-NEWER/, "main-")
  const text = await readFile(process.env.SITE + file, "utf8").catch(() => "")
  response.writeHead(text ? 200 : 404, {
    "content-type": path == "/" ? "text/html" : "text/javascript",
    "cache-control": "no-store",
  })
  response.end(isNewer && path == "/" ? text.replaceAll("main-", "main-NEWER") : text)
})
await once(server.listen(0, "127.0.0.1"), "listening")

const profile = await mkdtemp(`${tmpdir()}/older-release-`)
const chromium = spawn(
  process.env.CHROME_PATH ?? "chromium",
  ["--headless", "--no-sandbox", "--remote-debugging-pipe", `--user-data-dir=${profile}`],
  { stdio: ["ignore", "ignore", "ignore", "pipe", "pipe"], timeout: 120_000 },
)

// The DevTools protocol, in which each message ends with a zero byte.
const waiting = []
let unread = ""
chromium.stdio[4].on("data", data => {
  const messages = (unread + data).split("\0")
  unread = messages.pop()
  for (const { id, result, error } of messages.map(text => JSON.parse(text))) waiting[id]?.(result ?? error)
})
chromium.on("exit", () => server.close())

const send = (method, params = {}, sessionId) => new Promise(resolve => {
  const id = waiting.push(resolve) - 1
  chromium.stdio[3].write(JSON.stringify({ id, method, params, sessionId }) + "\0")
})

async function openTab(browserContextId, query) {
  const url = `http://127.0.0.1:${server.address().port}/${query}`
  const { targetId } = await send("Target.createTarget", { url, browserContextId, newWindow: true })
  const { sessionId } = await send("Target.attachToTarget", { targetId, flatten: true })
  const run = async expression => (await send("Runtime.evaluate", { expression }, sessionId)).result?.value
  async function until(expression) {
    for (let tries = 0; !(await run(`!!(${expression})`)); tries++) {
      assert(tries < 300, `never true: ${expression}`)
      await sleep(50)
    }
  }

  // Moves the piece a step, serves it, and goes on to the next table.
  async function serve() {
    await until(`document.querySelector(".playable")`)
    for (const key of ["ArrowRight", "Enter"]) {
      await run(`document.querySelector(".playable")
        .dispatchEvent(new KeyboardEvent("keydown", { key: "${key}", bubbles: true }))`)
    }
    await until(`document.querySelector(".key")`)
    await until(`document.querySelector(".playable") ?? document.querySelector(".onward").click()`)
  }

  await until(`document.querySelector("h1")`)
  return { run, until, serve }
}

const fillStorage = `for (let size = 1 << 23, text = ""; size >= 1; size >>= 1) {
  try { localStorage.filler = text + "x".repeat(size); text = localStorage.filler } catch {}
}`

try {
  for (const [key, query] of [["ledger", "?banquet=1"], ["rehearsals", "?rehearse=cake"]]) {
    const { browserContextId } = await send("Target.createBrowserContext")
    isNewer = false
    const older = await openTab(browserContextId, query)
    await older.run(fillStorage)
    await older.serve()
    assert.equal(await older.run(`localStorage.${key}`), undefined)
    await older.run("delete localStorage.filler")

    isNewer = true
    const newer = await openTab(browserContextId, query)
    await newer.until("!localStorage.filler") // A change takes a moment to reach another tab.
    await newer.serve()
    const saved = (await newer.run(`localStorage.${key}`)).replace("{", `{"newField":1,`)
    await newer.run(`localStorage.${key} = ${JSON.stringify(saved)}`)
    await older.until(`localStorage.${key}?.includes("newField")`)

    for (let table = 0; table < 2; table++) await older.serve()
    assert.equal(await older.run(`localStorage.${key}`), saved)
    await older.until(`document.body.innerText.includes("This device couldn't save your")`)
  }
} finally {
  send("Browser.close")
  await once(chromium, "exit")
  await rm(profile, { recursive: true, force: true, maxRetries: 10 })
}
