// Drives the built site in Chromium, for what a page test's browser doesn't have: the back/forward
// cache, a stylus, a text size, and real time.
import assert from "node:assert/strict"
import { spawn } from "node:child_process"
import { once } from "node:events"
import { mkdtemp, readFile, rm } from "node:fs/promises"
import { createServer } from "node:http"
import { tmpdir } from "node:os"
import { extname, join } from "node:path"
import { setTimeout as sleep } from "node:timers/promises"

export { sleep }

const types = { ".html": "text/html", ".css": "text/css", ".js": "text/javascript", ".svg": "image/svg+xml" }

// Serves the site, and a page that isn't the game at /elsewhere.
async function serve() {
  const server = createServer(async (request, response) => {
    const path = new URL(request.url, "http://site").pathname
    if (path === "/elsewhere") return response.setHeader("content-type", "text/html").end("Elsewhere")
    const file = join(process.env.SITE, path === "/" ? "index.html" : path)
    const body = await readFile(file).catch(() => null)
    response.writeHead(body ? 200 : 404, { "content-type": types[extname(file)] ?? "text/plain" }).end(body)
  })
  await once(server.listen(0, "127.0.0.1"), "listening")
  return server
}

// Returns a function that sends one command of the DevTools protocol, and awaits its result.
function connect(chromium) {
  const waiting = new Map()
  let count = 0, unread = ""
  chromium.stdio[4].setEncoding("utf8").on("data", text => {
    const messages = (unread + text).split("\0")
    unread = messages.pop()
    for (const message of messages.map(JSON.parse)) waiting.get(message.id)?.(message)
  })

  return async (method, params = {}, sessionId) => {
    const id = ++count
    chromium.stdio[3].write(JSON.stringify({ id, method, params, sessionId }) + "\0")
    const { result, error } = await new Promise(resolve => waiting.set(id, resolve))
    if (error) throw new Error(`${method}: ${error.message}`)
    return result
  }
}

// Takes the steps in the one tab of a browser that has never played.
export async function withTab({ width = 1280, height = 800, touch = false, textSize = 16 }, steps) {
  const server = await serve(), profile = await mkdtemp(join(tmpdir(), "shoes-"))
  const chromium = spawn(
    process.env.CHROME ?? process.env.CHROME_PATH ?? "chromium",
    [
      "--headless", "--no-sandbox", "--mute-audio", "--remote-debugging-pipe", `--user-data-dir=${profile}`,
      `--blink-settings=defaultFontSize=${textSize}`,
    ],
    { stdio: ["ignore", "ignore", "ignore", "pipe", "pipe"] },
  )
  const send = connect(chromium), closed = once(chromium, "close")
  try {
    const { targetId } = await send("Target.createTarget", { url: "about:blank" })
    const { sessionId } = await send("Target.attachToTarget", { targetId, flatten: true })
    const tab = new Tab((method, params) => send(method, params, sessionId), server.address().port)
    await tab.resize(width, height, touch)
    await steps(tab)
  } finally {
    send("Browser.close")
    await closed
    server.close()
    await rm(profile, { recursive: true, force: true, maxRetries: 5 })
  }
}

// The same numbers on every run.
export function draws(seed) {
  return limit => {
    seed = seed * 48_271 % 2_147_483_647
    return seed % limit
  }
}

export const fork = letter => `#fork-${letter.charCodeAt(0) - 65} .target`
export const shoe = kind => `.hand button[aria-label^=${kind}]`

class Tab {
  constructor(send, port) {
    this.send = send
    this.origin = `http://127.0.0.1:${port}`
  }

  // Calls a function in the page.
  async run(code, ...values) {
    const expression = `(${code})(...${JSON.stringify(values)})`
    const { result, exceptionDetails } =
      await this.send("Runtime.evaluate", { expression, returnByValue: true, awaitPromise: true })
    if (exceptionDetails) throw new Error(result.description)
    return result.value
  }

  // A page that's being left or loaded can't be asked, which counts as not yet.
  async until(code, ...values) {
    const deadline = Date.now() + 30_000
    while (!await this.run(code, ...values).catch(() => false)) {
      assert(Date.now() < deadline, `never true: ${code}`)
      await sleep(20)
    }
  }

  async draw() { await this.run(() => new Promise(done => requestAnimationFrame(() => setTimeout(done)))) }

  async resize(width, height, touch) {
    await this.send("Emulation.setTouchEmulationEnabled", { enabled: touch })
    await this.send("Emulation.setDeviceMetricsOverride", { width, height, deviceScaleFactor: 1, mobile: touch })
  }

  async #navigate(method, params) {
    const left = await this.run(() => performance.timeOrigin)
    await this.send(method, params)
    await this.until(
      left => performance.timeOrigin !== left
        && (location.pathname === "/elsewhere" || document.querySelector(".scene") !== null),
      left,
    )
    await this.draw()
  }

  async visit(address) { await this.#navigate("Page.navigate", { url: this.origin + address }) }
  async reload() { await this.#navigate("Page.reload") }

  // Goes back through the history, or forward if `pages` is positive.
  async go(pages) {
    const { currentIndex, entries } = await this.send("Page.getNavigationHistory")
    await this.#navigate("Page.navigateToHistoryEntry", { entryId: entries[currentIndex + pages].id })
  }

  async texts(selector) {
    return this.run(selector => [...document.querySelectorAll(selector)].map(it => it.textContent), selector)
  }

  async middle(selector, text) {
    return this.run((selector, text) => {
      const element = [...document.querySelectorAll(selector)].find(it => !text || it.textContent === text)
      element.scrollIntoView({ block: "nearest" })
      const box = element.getBoundingClientRect()
      return { x: box.x + box.width / 2, y: box.y + box.height / 2 }
    }, selector, text)
  }

  async point(type, at, pointerType = "mouse") {
    const button = type === "mouseMoved" ? {} : { button: "left", clickCount: 1 }
    await this.send("Input.dispatchMouseEvent", { type, ...at, ...button, pointerType })
    await this.draw()
  }

  async click(selector, text) {
    const at = await this.middle(selector, text)
    for (const type of ["mouseMoved", "mousePressed", "mouseReleased"]) await this.point(type, at)
  }

  async tap(selector) {
    await this.send("Input.dispatchTouchEvent", { type: "touchStart", touchPoints: [await this.middle(selector)] })
    await this.send("Input.dispatchTouchEvent", { type: "touchEnd", touchPoints: [] })
    await this.draw()
  }

  async playAgainst(rival) {
    await this.run(rival => {
      const list = document.querySelector("select")
      list.value = rival
      list.dispatchEvent(new Event("change", { bubbles: true }))
    }, rival)
    await this.draw()
  }

  async choose(title) {
    await this.click(".choices button")
    await this.click(".plot b", title)
  }

  async calm() { await this.until(() => document.querySelector(".scene").ariaBusy === "false") }

  async throw(kind, letter) {
    await this.click(shoe(kind))
    await this.click(fork(letter))
    await this.calm()
  }
}
