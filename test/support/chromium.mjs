// Drives the built site in Chromium, for what a page test can't do: there, a pinch's zoom ends as
// the fingers lift. A place is [x, y] on the glass, in pixels, however the page is zoomed.
import { spawn } from "node:child_process"
import { once } from "node:events"
import { mkdtemp, readFile, rm } from "node:fs/promises"
import { createServer } from "node:http"
import { tmpdir } from "node:os"
import { extname, join } from "node:path"
import { setTimeout as sleep } from "node:timers/promises"

const types = { ".js": "text/javascript", ".css": "text/css", ".svg": "image/svg+xml" }

function serve(request, response) {
  const [pathname] = request.url.split("?")
  readFile(join(process.env.SITE, pathname === "/" ? "index.html" : pathname)).then(
    body => response.writeHead(200, { "content-type": types[extname(pathname)] ?? "text/html" }).end(body),
    () => response.writeHead(404).end(),
  )
}

// Gives a function that sends a command of the DevTools protocol, and waits for its result.
function connect(chromium) {
  const waiting = new Map()
  let unread = "", count = 0
  chromium.stdio[4].setEncoding("utf8").on("data", text => {
    const messages = (unread + text).split("\0")
    unread = messages.pop()
    for (const message of messages.map(it => JSON.parse(it))) waiting.get(message.id)?.(message)
  })

  return async (method, params, sessionId) => {
    chromium.stdio[3].write(JSON.stringify({ id: ++count, method, params, sessionId }) + "\0")
    const { result, error } = await new Promise(resolve => waiting.set(count, resolve))
    if (error) throw new Error(`${method}: ${error.message}`)
    return result
  }
}

class Tab {
  constructor(send) { this.send = send }

  // Calls a function in the page.
  async ask(question, ...args) {
    const expression = `(${question})(...${JSON.stringify(args)})`
    return (await this.send("Runtime.evaluate", { expression, returnByValue: true, awaitPromise: true })).result.value
  }

  async expect(what, condition) {
    for (const end = Date.now() + 30_000; !(await condition()); await sleep(50)) {
      if (Date.now() > end) throw new Error(`expected that ${what}`)
    }
  }

  frames() { return this.ask(async () => { for (let i = 0; i < 3; i++) await new Promise(requestAnimationFrame) }) }
  zoom() { return this.ask(() => visualViewport.scale) }
  text(selector) { return this.ask(it => document.querySelector(it)?.textContent, selector) }

  // Where an element is on the glass.
  box(selector) {
    return this.ask(it => {
      const box = document.querySelector(it)?.getBoundingClientRect()
      const { offsetLeft, offsetTop, scale } = visualViewport
      return box && [box.x - offsetLeft, box.y - offsetTop, box.width, box.height].map(n => n * scale)
    }, selector)
  }

  async middle(selector) {
    const [x, y, width, height] = await this.box(selector)
    return [x + width / 2, y + height / 2]
  }

  // `fingers` has a place for each finger's number. `at` is the event's time, in milliseconds.
  async touch(type, fingers, at = Date.now()) {
    const scale = await this.zoom()
    const touchPoints = Object.entries(fingers).map(([id, [x, y]]) => ({ id: +id, x: x / scale, y: y / scale }))
    await this.send("Input.dispatchTouchEvent", { type, touchPoints, timestamp: at / 1000 })
    await this.frames()
  }

  async tap(place, at = Date.now()) {
    await this.touch("touchStart", [place], at)
    await this.touch("touchEnd", [], at + 30)
  }

  async press(key) {
    const windowsVirtualKeyCode = key === "Escape" ? 27 : key.toUpperCase().charCodeAt(0)
    for (const type of ["keyDown", "keyUp"]) await this.send("Input.dispatchKeyEvent", { type, key, windowsVirtualKeyCode })
    await this.frames()
  }

  // Moves two fingers that are side by side from one gap to another.
  async pinch([x, y], from, to) {
    const fingers = gap => [[x - gap / 2, y], [x + gap / 2, y]]
    await this.touch("touchStart", fingers(from))
    for (let step = 1; step <= 5; step++) await this.touch("touchMove", fingers(from + (to - from) * step / 5))
    await this.touch("touchEnd", [])
  }
}

// Calls `steps` with a function that opens the title on a 390 × 800 touch screen. A phone obeys the
// page's viewport tag, and a laptop with a touch screen doesn't.
export async function withChromium(steps) {
  const server = createServer(serve).listen(0, "127.0.0.1")
  const profile = await mkdtemp(join(tmpdir(), "chameleon-"))
  const flags = ["--headless", "--remote-debugging-pipe", "--mute-audio", `--user-data-dir=${profile}`]

  // Chromium's sandbox can't be used by root.
  if (process.getuid() === 0) flags.push("--no-sandbox")
  const chromium = spawn(process.env.CHROME_PATH ?? process.env.CHROME ?? "chromium", flags, {
    stdio: ["ignore", "ignore", "ignore", "pipe", "pipe"],
    timeout: 300_000,
  })

  const send = connect(chromium), exited = once(chromium, "exit")
  let targetId
  try {
    await steps(async device => {
      if (targetId) await send("Target.closeTarget", { targetId })
      targetId = (await send("Target.createTarget", { url: "about:blank" })).targetId
      const { sessionId } = await send("Target.attachToTarget", { targetId, flatten: true })
      const tab = new Tab((method, params) => send(method, params, sessionId))
      const screen = { width: 390, height: 800, deviceScaleFactor: 1, mobile: device === "phone" }
      await tab.send("Emulation.setDeviceMetricsOverride", screen)
      await tab.send("Emulation.setTouchEmulationEnabled", { enabled: true, maxTouchPoints: 5 })
      await tab.send("Page.navigate", { url: `http://127.0.0.1:${server.address().port}/` })
      await tab.expect("the title shows", () => tab.box(".title"))
      await tab.frames()
      return tab
    })
  } finally {
    send("Browser.close")
    await exited
    server.close()
    await rm(profile, { recursive: true, force: true, maxRetries: 5 })
  }
}
