// Opens the built site in Chromium, which is driven through its debugging pipe.
import { spawn } from "node:child_process"
import { EventEmitter, once } from "node:events"
import { mkdtemp, readFile, rm } from "node:fs/promises"
import { createServer } from "node:http"
import { tmpdir } from "node:os"
import { extname, join } from "node:path"

const contentTypes = { ".html": "text/html", ".js": "text/javascript", ".css": "text/css" }
const timeLimitMs = 180_000

async function serve(folder) {
  const server = createServer(async (request, response) => {
    const path = new URL(request.url, "http://127.0.0.1").pathname.replace(/\/$/, "/index.html")
    const body = await readFile(join(folder, path)).catch(() => null)
    response.writeHead(body ? 200 : 404, {
      "content-type": contentTypes[extname(path)] ?? "application/octet-stream",
    })
    response.end(body)
  })

  await once(server.listen(0, "127.0.0.1"), "listening")
  return server
}

// A reply is emitted under its request's id, and an event under its name.
function messagesFrom(pipe) {
  const messages = new EventEmitter()
  let unread = ""
  pipe.setEncoding("utf8").on("data", text => {
    const parts = (unread + text).split("\0")
    unread = parts.pop()
    for (const message of parts.map(part => JSON.parse(part))) {
      messages.emit(String(message.id ?? message.method), message)
    }
  })

  return messages
}

// Calls `use` with a function that loads the site afresh, with `script` run ahead of its own.
// That in turn gives a function that evaluates an expression in the page. `use` also gets one that
// sends Chromium a command.
export async function withSite(folder, script, use) {
  const server = await serve(folder)
  const origin = `http://127.0.0.1:${server.address().port}`
  const profile = await mkdtemp(join(tmpdir(), "whale-"))
  const flags = ["--headless", "--remote-debugging-pipe", "--disable-background-networking"]

  // Chromium won't start as root with its sandbox on.
  if (process.getuid?.() === 0) flags.push("--no-sandbox")
  const browser = spawn(
    process.env.CHROME || process.env.CHROME_PATH || "chromium",
    [...flags, `--user-data-dir=${profile}`],
    { stdio: ["ignore", "ignore", "ignore", "pipe", "pipe"], timeout: timeLimitMs },
  )

  const messages = messagesFrom(browser.stdio[4])
  const exited = once(browser, "exit")
  const lost = exited.then(() => Promise.reject(new Error("Chromium quit, or ran out of time")))
  const next = async name => (await Promise.race([once(messages, name), lost]))[0]
  let id = 0, sessionId

  async function send(method, params = {}) {
    browser.stdio[3].write(JSON.stringify({ id: ++id, sessionId, method, params }) + "\0")
    const { result, error } = await next(String(id))
    if (error) throw new Error(`${method}: ${error.message}`)
    return result
  }

  async function evaluate(expression) {
    const { result, exceptionDetails } =
      await send("Runtime.evaluate", { expression, awaitPromise: true, returnByValue: true })
    if (exceptionDetails) throw new Error(exceptionDetails.exception.description)
    return result.value
  }

  async function load() {
    await send("Storage.clearDataForOrigin", { origin, storageTypes: "local_storage" })
    await Promise.all([next("Page.loadEventFired"), send("Page.navigate", { url: origin })])
    return evaluate
  }

  try {
    const { targetId } = await send("Target.createTarget", { url: "about:blank" })
    sessionId = (await send("Target.attachToTarget", { targetId, flatten: true })).sessionId
    await send("Page.enable")
    await send("Page.addScriptToEvaluateOnNewDocument", { source: script })
    await use(load, send)
  } finally {
    browser.kill()
    server.close()
    await exited
    await rm(profile, { recursive: true, force: true, maxRetries: 10 })
  }
}
