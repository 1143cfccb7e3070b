// Opens the built site in Chromium, for the settings that Stet's own page tests don't have.
import { spawn } from "node:child_process"
import { once } from "node:events"
import { mkdtempSync, readFileSync, rmSync } from "node:fs"
import { createServer } from "node:http"
import { tmpdir } from "node:os"
import { extname, join } from "node:path"

const types = { ".html": "text/html", ".js": "text/javascript", ".css": "text/css", ".svg": "image/svg+xml" }

function serve(request, response) {
  const path = new URL(request.url, "http://site").pathname.replace(/\/$/, "/index.html")
  try {
    const body = readFileSync(join(process.env.SITE, path))
    response.writeHead(200, { "content-type": types[extname(path)] ?? "text/plain" }).end(body)
  } catch {
    response.writeHead(404).end()
  }
}

// Gives a function that sends one command of the DevTools protocol, and waits for its answer.
function connect(chromium) {
  const waiting = new Map()
  let sent = 0, unread = ""
  chromium.stdio[4].setEncoding("utf8").on("data", text => {
    const messages = (unread + text).split("\0")
    unread = messages.pop()
    for (const message of messages.map(text => JSON.parse(text))) waiting.get(message.id)?.(message)
  })

  return async (method, params = {}, sessionId) => {
    const id = ++sent
    chromium.stdio[3].write(JSON.stringify({ id, method, params, sessionId }) + "\0")
    const { result, error } = await new Promise(resolve => {
      waiting.set(id, resolve)
      setTimeout(resolve, 120_000, { error: { message: "Chromium didn't answer" } }).unref()
    })
    waiting.delete(id)
    if (error) throw new Error(`${method}: ${error.message}`)
    return result
  }
}

// These run in the page, as globals.
function addHelpers() {
  window.all = selector => [...document.querySelectorAll(selector)]
  window.one = selector => all(selector)[0] ?? (() => { throw new Error(`nothing matches ${selector}`) })()
  window.drawn = () => new Promise(resolve => setTimeout(resolve))
  window.slide = (selector, value) => {
    one(selector).value = value
    for (const name of ["input", "change"]) one(selector).dispatchEvent(new Event(name, { bubbles: true }))
    return drawn()
  }
  window.fiftyYears = 368
  window.goTo = tick => slide(".timeline input", tick)
  window.rig = async whale => {
    for (const [slider, value] of Object.entries(whale)) await slide(`.slider-${slider} input`, value)
  }
  window.press = selector => (one(selector).click(), drawn())
}

// Each page is fresh, with nothing saved. `scheme` turns on forced colors, "dark" or "light".
async function open(send, address, { width, height, font = 16, scheme, touch = false }) {
  const { browserContextId } = await send("Target.createBrowserContext")
  const { targetId } = await send("Target.createTarget", { url: "about:blank", browserContextId })
  const { sessionId } = await send("Target.attachToTarget", { targetId, flatten: true })
  const page = {
    send: (method, params) => send(method, params, sessionId),
    close: () => send("Target.disposeBrowserContext", { browserContextId }),
    resize: (width, height) =>
      page.send("Emulation.setDeviceMetricsOverride", { width, height, deviceScaleFactor: 1, mobile: touch }),

    // Runs a function in the page, so it can use only its arguments and the page's globals.
    async run(code, ...values) {
      const expression = `(${code})(...${JSON.stringify(values)})`
      const reply = await page.send("Runtime.evaluate", { expression, awaitPromise: true, returnByValue: true })
      if (reply.exceptionDetails) throw new Error(reply.exceptionDetails.exception.description)
      return reply.result.value
    },
  }

  const features = [{ name: "prefers-reduced-motion", value: "reduce" }]
  if (scheme) features.push({ name: "forced-colors", value: "active" }, { name: "prefers-color-scheme", value: scheme })
  await page.send("Emulation.setEmulatedMedia", { features })
  await page.send("Emulation.setTouchEmulationEnabled", { enabled: touch })
  await page.send("Page.setFontSizes", { fontSizes: { standard: font } })
  await page.resize(width, height)
  const { errorText } = await page.send("Page.navigate", { url: address })
  if (errorText) throw new Error(`the page didn't load: ${errorText}`)
  await page.run(addHelpers)
  await page.run(async () => {
    while (all(".timeline").length == 0) {
      if (performance.now() > 20_000) throw new Error(`the page didn't start: ${location}, ${document.readyState}`)
      await drawn()
    }
  })
  if (!await page.run(query => matchMedia(query).matches, `(${(width - 1) / font}em < width < ${(width + 1) / font}em)`)) {
    throw new Error(`Chromium didn't take a default font of ${font} pixels`)
  }

  return page
}

// Runs `work`, which opens pages and reports what's wrong with them. Any report fails the script.
export async function check(work) {
  const server = createServer(serve).listen(0, "127.0.0.1")
  await once(server, "listening")
  const profile = mkdtempSync(join(tmpdir(), "diner-"))

  // Chromium has no sandbox for root. It only ever loads this site.
  const flags = ["--headless", "--disable-gpu", "--remote-debugging-pipe", `--user-data-dir=${profile}`]
  if (process.getuid?.() === 0) flags.push("--no-sandbox")
  const chromium = spawn(process.env.CHROME_PATH ?? "chromium", flags, {
    stdio: ["ignore", "ignore", "ignore", "pipe", "pipe"],
  })
  const exited = once(chromium, "exit")
  const send = connect(chromium)
  const faults = []
  try {
    await Promise.race([
      work(settings => open(send, `http://127.0.0.1:${server.address().port}/`, settings), fault => faults.push(fault)),
      exited.then(() => { throw new Error("Chromium ended early") }),
    ])
  } finally {
    if (chromium.exitCode === null) send("Browser.close")
    await exited
    server.close()
    rmSync(profile, { recursive: true, force: true, maxRetries: 5 })
  }

  for (const fault of faults) console.log(fault)
  console.log(`${faults.length} faults`)
  if (faults.length > 0) process.exitCode = 1
}
