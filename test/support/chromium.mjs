// Opens the built site in Chromium, for what a page test can't do: force the colors, or print.
import { spawn } from "node:child_process"
import { once } from "node:events"
import { mkdtempSync, readFileSync, rmSync } from "node:fs"
import { createServer } from "node:http"
import { tmpdir } from "node:os"
import { extname, join } from "node:path"

const types = { ".html": "text/html", ".js": "text/javascript", ".css": "text/css", ".svg": "image/svg+xml" }

async function serve(folder) {
  const server = createServer((request, response) => {
    const path = new URL(request.url, "http://localhost").pathname.replace(/^\/$/, "/index.html")
    try {
      const body = readFileSync(join(folder, path))
      response.writeHead(200, { "content-type": types[extname(path)] ?? "text/plain" }).end(body)
    } catch {
      response.writeHead(404).end()
    }
  })
  await once(server.listen(0, "127.0.0.1"), "listening")
  return server
}

// Returns a function that sends a DevTools command, and waits for its answer.
function connect(browser) {
  const waiting = new Map()
  let lastId = 0, received = ""
  browser.stdio[4].setEncoding("utf8").on("data", text => {
    const messages = (received + text).split("\0")
    received = messages.pop()
    for (const message of messages.map(it => JSON.parse(it))) waiting.get(message.id)?.(message)
  })

  return (method, params = {}, sessionId) => new Promise((resolve, reject) => {
    waiting.set(++lastId, ({ result, error }) => error ? reject(Error(error.message)) : resolve(result))
    browser.stdio[3].write(JSON.stringify({ id: lastId, method, params, sessionId }) + "\0")
  })
}

// Calls `use` with the opening page. Its `send` is a DevTools command, and its `run` calls a
// function inside the page.
export async function withPage(use) {
  const server = await serve(process.env.SITE)
  const profile = mkdtempSync(join(tmpdir(), "rotation-"))

  // As in the page tests, Chromium has no sandbox of its own, and is shown only this site.
  const flags = ["--headless", "--no-sandbox", "--hide-scrollbars", "--remote-debugging-pipe"]
  const browser = spawn(process.env.CHROME_PATH || "chromium", [...flags, `--user-data-dir=${profile}`], {
    stdio: ["ignore", "ignore", "ignore", "pipe", "pipe"],
  })
  const command = connect(browser)
  try {
    const { targetId } = await command("Target.createTarget", { url: "about:blank" })
    const { sessionId } = await command("Target.attachToTarget", { targetId, flatten: true })
    const send = (method, params) => command(method, params, sessionId)
    const run = async (code, ...values) => {
      const expression = `(${code})(...${JSON.stringify(values)})`
      const answer = await send("Runtime.evaluate", { expression, awaitPromise: true, returnByValue: true })
      if (answer.exceptionDetails) throw Error(answer.result.description)
      return answer.result.value
    }

    await send("Emulation.setDeviceMetricsOverride", { width: 1440, height: 2400, deviceScaleFactor: 1, mobile: false })
    await send("Page.navigate", { url: `http://127.0.0.1:${server.address().port}/` })
    await run(async () => {
      while (!document.querySelector(".play")) await new Promise(resolve => setTimeout(resolve, 50))
    })
    await use({ send, run })
  } finally {
    command("Browser.close")
    await once(browser, "exit")
    server.close()
    rmSync(profile, { recursive: true, force: true, maxRetries: 5 })
  }
}

// Turns on a light or a dark contrast theme, and waits for any colors to finish fading.
export async function forceColors({ send, run }, scheme) {
  const features = [{ name: "forced-colors", value: "active" }, { name: "prefers-color-scheme", value: scheme }]
  await send("Emulation.setEmulatedMedia", { features })
  await run(async () => { await Promise.allSettled(document.getAnimations().map(it => it.finished)) })
}
