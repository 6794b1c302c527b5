// Drives the built site in a real Chromium, which a script can kill and start again.
import { spawn, spawnSync } from "node:child_process"
import { once } from "node:events"
import { mkdtempSync, readFileSync, rmSync, writeFileSync } from "node:fs"
import { createServer } from "node:http"
import { tmpdir } from "node:os"
import { extname, join } from "node:path"
import { setTimeout as sleep } from "node:timers/promises"

const types = { ".html": "text/html", ".js": "text/javascript", ".svg": "image/svg+xml" }

const program = [process.env.CHROME_PATH, "chromium", "chromium-browser", "google-chrome"]
  .find(name => name && spawnSync(name, ["--version"]).status === 0)
if (!program) {
  writeFileSync(process.env.SKIP_FILE, "Chromium isn't installed.")
  process.exit(0)
}

// Returns the site's address. The server ends with the script.
export async function serve(folder) {
  const server = createServer((request, response) => {
    const path = request.url === "/" ? "/index.html" : request.url
    try {
      const body = readFileSync(join(folder, path))
      response.writeHead(200, { "content-type": types[extname(path)] ?? "text/plain" }).end(body)
    } catch {
      response.writeHead(404).end()
    }
  })
  await once(server.listen(0, "127.0.0.1").unref(), "listening")
  return `http://127.0.0.1:${server.address().port}/`
}

const running = new Set(), profiles = []
process.on("exit", () => {
  for (const child of running) process.kill(-child.pid, "SIGKILL")
  for (const folder of profiles) rmSync(folder, { recursive: true, force: true, maxRetries: 5 })
})

export function newProfile() {
  profiles.push(mkdtempSync(join(tmpdir(), "offcut-")))
  return profiles.at(-1)
}

// Starts a browser with one tab.
export async function launch(profile) {
  const flags = ["--headless", "--no-sandbox", "--remote-debugging-pipe", `--user-data-dir=${profile}`]
  const child = spawn(program, flags, {
    detached: true,
    stdio: ["ignore", "ignore", "ignore", "pipe", "pipe"],
  })
  running.add(child)

  const waiting = new Map()
  let count = 0, unread = ""
  child.stdio[3].on("error", () => {})
  child.stdio[4].on("error", () => {}).setEncoding("utf8").on("data", chunk => {
    const messages = (unread + chunk).split("\0")
    unread = messages.pop()
    for (const message of messages.map(text => JSON.parse(text))) waiting.get(message.id)?.(message)
  })

  let sessionId
  const send = (method, params = {}) => new Promise((resolve, reject) => {
    waiting.set(++count, ({ result, error }) => error ? reject(Error(error.message)) : resolve(result))
    child.stdio[3].write(JSON.stringify({ id: count, method, params, sessionId }) + "\0")
  })

  const { targetId } = await send("Target.createTarget", { url: "about:blank" })
  sessionId = (await send("Target.attachToTarget", { targetId, flatten: true })).sessionId

  // Calls a function in the page.
  async function run(code, ...values) {
    const { result, exceptionDetails } = await send("Runtime.evaluate", {
      expression: `(${code})(...${JSON.stringify(values)})`,
      awaitPromise: true,
      returnByValue: true,
    })
    if (exceptionDetails) throw Error(exceptionDetails.exception.description)
    return result.value
  }

  // Tries it until it gives something true, for up to 30 seconds.
  async function until(code, ...values) {
    for (const end = Date.now() + 30_000; Date.now() < end; await sleep(20)) {
      if (await run(code, ...values).catch(() => false)) return
    }
    throw Error(`never true: ${code} of ${values}`)
  }

  const texts = selector =>
    run(selector => [...document.querySelectorAll(selector)].map(it => it.textContent.trim()), selector)

  return {
    send, run, until, texts,

    async visit(address) {
      await run(() => { window.isLeft = true })
      await send("Page.navigate", { url: address })
      await until(() => !window.isLeft && document.readyState === "complete")
    },

    click: label => until(label => {
      const button = [...document.querySelectorAll("button")]
        .findLast(it => it.textContent.trim() === label || it.ariaLabel === label)
      button?.click()
      return Boolean(button)
    }, label),

    async type(label, text) {
      await until(label => {
        const field = [...document.querySelectorAll("input")]
          .find(it => it.labels[0]?.textContent.startsWith(label))
        field?.focus()
        field?.select()
        return Boolean(field)
      }, label)
      await send("Input.insertText", { text })
    },

    // Every process of the browser ends at once, with no chance to write anything.
    async kill() {
      process.kill(-child.pid, "SIGKILL")
      await once(child, "exit")
      running.delete(child)
    },

    async quit() {
      sessionId = undefined
      send("Browser.close")
      await once(child, "exit")
      running.delete(child)
    },
  }
}
