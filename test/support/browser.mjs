// Drives the built site in Chromium, for what a page test can't arrange: a high-contrast theme, a
// tab that stalls in the middle of a save, and a browser that refuses only some saves.
import { spawn } from "node:child_process"
import { EventEmitter, once } from "node:events"
import { mkdtempSync, readFileSync, rmSync } from "node:fs"
import { createServer } from "node:http"
import { tmpdir } from "node:os"
import { extname, join } from "node:path"

const mediaTypes = { ".html": "text/html", ".js": "text/javascript", ".css": "text/css" }

function serve(request, response) {
  const path = new URL(request.url, "http://site").pathname.replace(/\/$/, "/index.html")
  try {
    const body = readFileSync(join(process.env.SITE, path))
    response.writeHead(200, { "content-type": mediaTypes[extname(path)] ?? "text/plain" }).end(body)
  } catch {
    response.writeHead(404).end()
  }
}

// Runs each test in a browser with empty storage, and gives it a function that opens a tab there.
export async function run(tests) {
  const server = createServer(serve).listen(0, "127.0.0.1")
  await once(server, "listening")
  const origin = `http://127.0.0.1:${server.address().port}`
  const chromium = launch()
  for (const [title, test] of Object.entries(tests)) {
    const context = await chromium.send("Target.createBrowserContext")
    try {
      await test((address = "/") => openTab(chromium, context, origin + address))
      console.log(`ok: ${title}`)
    } catch (error) {
      console.log(`FAILED: ${title}\n${error.stack}`)
      process.exitCode = 1
    }

    await chromium.send("Target.disposeBrowserContext", context)
  }

  await chromium.close()
  server.close()
}

function launch() {
  const profile = mkdtempSync(join(tmpdir(), "clues-"))
  const flags = ["--headless", "--no-sandbox", "--remote-debugging-pipe", `--user-data-dir=${profile}`]
  const child = spawn(process.env.CHROME_PATH || "chromium", flags, {
    stdio: ["ignore", "ignore", "ignore", "pipe", "pipe"],
    timeout: 300_000,
  })

  const messages = new EventEmitter()
  let unread = "", lastId = 0
  child.stdio[4].setEncoding("utf8").on("data", text => {
    const parts = (unread + text).split("\0")
    unread = parts.pop()
    for (const message of parts.map(part => JSON.parse(part))) {
      messages.emit(`${message.id ?? message.method}`, message)
    }
  })

  child.on("exit", code => {
    if (code != 0) throw new Error("Chromium stopped early")
  })

  async function send(method, params = {}, sessionId) {
    const id = ++lastId
    child.stdio[3].write(JSON.stringify({ id, method, params, sessionId }) + "\0")
    const [reply] = await once(messages, `${id}`)
    if (reply.error) throw new Error(`${method}: ${reply.error.message}`)
    return reply.result
  }

  async function close() {
    send("Browser.close")
    await once(child, "exit")
    rmSync(profile, { recursive: true, force: true, maxRetries: 10 })
  }

  return { send, close, messages }
}

async function openTab(chromium, context, url) {
  const target = await chromium.send("Target.createTarget", { ...context, url: "about:blank", newWindow: true })
  const { sessionId } = await chromium.send("Target.attachToTarget", { ...target, flatten: true })
  const send = (method, params) => chromium.send(method, params, sessionId)

  // Calls a function in the page.
  async function call(code, ...values) {
    const expression = `(${code})(...${JSON.stringify(values)})`
    const reply = await send("Runtime.evaluate", { expression, awaitPromise: true, returnByValue: true })
    if (reply.exceptionDetails) throw new Error(reply.exceptionDetails.exception.description)
    return reply.result.value
  }

  const drawn = () => call(async () => {
    do await new Promise(requestAnimationFrame)
    while (!document.querySelector(".board"))
    await new Promise(requestAnimationFrame)
  })

  async function load(method, params) {
    await Promise.all([once(chromium.messages, "Page.loadEventFired"), send(method, params)])
    await drawn()
  }

  // Presses the control that has this label, or else that matches it as a selector.
  async function press(label) {
    await call(label => {
      const controls = [...document.querySelectorAll("button, a")]
      const control = controls.find(it => (it.ariaLabel ?? it.textContent.trim()) == label)
        ?? document.querySelector(label)
      if (!control) throw new Error(`the page has no ${label}`)
      control.click()
    }, label)
    await drawn()
  }

  async function supply(clues) {
    for (const [at, clue] of clues.entries()) {
      if (at > 0) await press("Turn the page")
      await press(`[data-clue=${clue}]`)
    }
  }

  async function resize(width, height, deviceScaleFactor = 1) {
    await send("Emulation.setDeviceMetricsOverride", { width, height, deviceScaleFactor, mobile: false })
  }

  await send("Page.enable")
  await resize(1366, 768)
  await load("Page.navigate", { url })
  return {
    send, call, press, supply, resize, drawn,
    messages: chromium.messages,
    reload: () => load("Page.reload"),
    texts: selector => call(it => [...document.querySelectorAll(it)].map(one => one.textContent), selector),
  }
}
