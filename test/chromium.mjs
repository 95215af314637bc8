// Opens the built site in a headless Chromium, which is driven through its DevTools pipe.
import { spawn } from "node:child_process"
import { EventEmitter, once } from "node:events"
import { existsSync, mkdtempSync, readFileSync, rmSync } from "node:fs"
import { createServer } from "node:http"
import { tmpdir } from "node:os"
import { delimiter, extname, join } from "node:path"

const contentTypes = { ".html": "text/html", ".js": "text/javascript", ".css": "text/css" }

async function serve(site) {
  const server = createServer((request, response) => {
    const { pathname } = new URL(request.url, "http://127.0.0.1")
    const file = join(site, pathname === "/" ? "index.html" : pathname)
    if (!existsSync(file)) return response.writeHead(404).end()

    response.writeHead(200, { "content-type": contentTypes[extname(file)] ?? "text/plain" })
    response.end(readFileSync(file))
  })

  await once(server.listen(0, "127.0.0.1").unref(), "listening")
  return server
}

function launch(profile) {
  const onPath = ["chromium", "chromium-browser", "google-chrome", "chrome-headless-shell"]
    .flatMap(name => process.env.PATH.split(delimiter).map(folder => join(folder, name)))
  const program = process.env.CHROME_PATH ?? onPath.find(existsSync)
  if (!program) throw new Error("Chromium isn't on PATH, and CHROME_PATH isn't set.")

  const flags = ["--headless", "--remote-debugging-pipe", "--disable-background-networking"]

  // Root can't have Chromium's own sandbox. The only page that's opened is ours.
  if (process.getuid?.() === 0) flags.push("--no-sandbox")
  return spawn(program, [...flags, `--user-data-dir=${profile}`], {
    stdio: ["ignore", "ignore", "ignore", "pipe", "pipe"],
    timeout: 5 * 60_000,

    // Its processes get a group of their own, so that they can be killed together.
    detached: true,
  })
}

// A reply is emitted under its request's id, and an event under its name.
function connect(chromium) {
  const messages = new EventEmitter()
  let unread = "", lastId = 0
  chromium.stdio[4].setEncoding("utf8").on("data", chunk => {
    const texts = (unread + chunk).split("\0")
    unread = texts.pop()
    for (const message of texts.map(text => JSON.parse(text))) {
      messages.emit(`${message.id ?? message.method}`, message)
    }
  })

  async function send(method, params, sessionId) {
    const id = ++lastId
    chromium.stdio[3].write(JSON.stringify({ id, method, params, sessionId }) + "\0")
    const [{ result, error }] = await once(messages, `${id}`)
    const fault = error ?? result.exceptionDetails
    if (fault) throw new Error(JSON.stringify(fault))
    return result
  }

  return { messages, send }
}

async function openTab({ messages, send }, url) {
  const { targetId } = await send("Target.createTarget", { url: "about:blank" })
  const { sessionId } = await send("Target.attachToTarget", { targetId, flatten: true })
  await send("Page.enable", {}, sessionId)

  const visit = url =>
    Promise.all([once(messages, "Page.loadEventFired"), send("Page.navigate", { url }, sessionId)])

  async function load() {
    await visit(url)
    await run(async () => {
      while (!document.querySelector("#market")) await new Promise(requestAnimationFrame)
    })
  }

  // Calls a function in the page, where it can't see anything that's declared around it.
  async function run(work, ...values) {
    const expression = `(${work})(...${JSON.stringify(values)})`
    const params = { expression, awaitPromise: true, returnByValue: true }
    return (await send("Runtime.evaluate", params, sessionId)).result.value
  }

  async function forget() {
    await visit("about:blank")
    const { origin } = new URL(url)
    await send("Storage.clearDataForOrigin", { origin, storageTypes: "all" }, sessionId)
    await load()
  }

  // `count` is 2 for the second half of a double click.
  async function click({ x, y }, count = 1) {
    for (const type of ["mouseMoved", "mousePressed", "mouseReleased"]) {
      const press = type === "mouseMoved" ? {} : { button: "left", clickCount: count }
      await send("Input.dispatchMouseEvent", { type, x, y, ...press }, sessionId)
    }
  }

  function resize(width, height) {
    const metrics = { width, height, deviceScaleFactor: 1, mobile: false }
    return send("Emulation.setDeviceMetricsOverride", metrics, sessionId)
  }

  // Gives these bytes to Open a tune…, as if they were a file that someone had picked.
  function offerTune(bytes) {
    return run(base64 => {
      const contents = Uint8Array.from(atob(base64), it => it.charCodeAt(0))
      const chosen = new DataTransfer()
      chosen.items.add(new File([contents], "tune.mid"))
      const field = document.querySelector("input[type=file]")
      field.files = chosen.files
      field.dispatchEvent(new Event("change", { bubbles: true }))
    }, bytes.toString("base64"))
  }

  await load()
  return { click, forget, load, offerTune, resize, run }
}

export async function openSite(site) {
  const profile = mkdtempSync(join(tmpdir(), "melody-"))
  const server = await serve(site)
  const tab = { crash, close }
  let chromium, browser

  async function start() {
    chromium = launch(profile)
    browser = connect(chromium)
    return Object.assign(tab, await openTab(browser, `http://127.0.0.1:${server.address().port}/`))
  }

  // Kills all of this browser's processes with no warning, and opens the site again.
  async function crash() {
    process.kill(-chromium.pid, "SIGKILL")
    await once(chromium, "exit")
    await start()
  }

  async function close() {
    browser.send("Browser.close")
    await once(chromium, "exit")
    server.close()
    rmSync(profile, { recursive: true, force: true, maxRetries: 10 })
  }

  return start()
}

// The rest are run in the page.

export function setSlider(label, value) {
  const slider = document.querySelector(`[aria-label=${label}]`)
  slider.value = value
  slider.dispatchEvent(new Event("input", { bubbles: true }))
}

// Picks the first item of Start from… that begins with these words, and says whether there was one.
export async function startFrom(words) {
  const find = (selector, text) =>
    [...document.querySelectorAll(selector)].find(it => it.textContent.trim().startsWith(text))

  find("button", "Start from…").click()
  for (let tries = 0; tries < 100 && !find("[role=menuitem]", words); tries++) {
    await new Promise(resolve => setTimeout(resolve, 100))
  }

  const item = find("[role=menuitem]", words)
  item?.click()
  return item !== undefined
}
