// Drives the built page in Chromium, for what a page test can't show: tabs that run at the same
// time, and real times. The scripts beside this file are given the site in SITE by `stet test`.
import { spawn } from "node:child_process"
import { once } from "node:events"
import { mkdtempSync, readFileSync, rmSync, statSync } from "node:fs"
import { createServer } from "node:http"
import { tmpdir } from "node:os"
import { extname, join } from "node:path"
import { setTimeout as sleep } from "node:timers/promises"

const types = { ".html": "text/html", ".js": "text/javascript", ".css": "text/css" }

function serve(request, response) {
  const path = join(process.env.SITE, new URL(request.url, "http://site").pathname)
  const isFile = statSync(path, { throwIfNoEntry: false })?.isFile()
  const file = isFile ? path : join(process.env.SITE, "index.html")
  response.writeHead(200, { "content-type": types[extname(file)] ?? "application/octet-stream" })
  response.end(readFileSync(file))
}

// Runs `steps`, which is given a function that makes a browser with nothing in its storage.
export async function withChromium(steps) {
  const server = createServer(serve).listen(0, "127.0.0.1")
  await once(server, "listening")
  const site = `http://127.0.0.1:${server.address().port}`
  const profile = mkdtempSync(join(tmpdir(), "pottery-"))
  const chromium = spawn(
    process.env.CHROME ?? process.env.CHROME_PATH ?? "chromium",
    ["--headless", "--no-sandbox", "--remote-debugging-pipe", `--user-data-dir=${profile}`],
    { stdio: ["ignore", "ignore", "ignore", "pipe", "pipe"], timeout: 600_000 },
  )
  const ended = new Promise(resolve => chromium.on("exit", resolve))
  const send = connect(chromium)
  try {
    await steps(() => newBrowser(send, site))
  } finally {
    send("Browser.close").catch(() => {})
    await ended
    server.close()
    rmSync(profile, { recursive: true, force: true, maxRetries: 10 })
  }
}

// Gives a function that sends a command of the DevTools protocol, and waits for its answer.
function connect(chromium) {
  const waiting = new Map()
  let lastId = 0, unread = ""
  chromium.stdio[4].setEncoding("utf8").on("data", text => {
    const messages = (unread + text).split("\0")
    unread = messages.pop()
    for (const message of messages.map(it => JSON.parse(it))) waiting.get(message.id)?.(message)
  })

  return (method, params = {}, sessionId) => new Promise((resolve, reject) => {
    waiting.set(++lastId, it => it.error ? reject(new Error(it.error.message)) : resolve(it.result))
    chromium.stdio[3].write(JSON.stringify({ id: lastId, method, params, sessionId }) + "\0")
  })
}

async function newBrowser(send, site) {
  const { browserContextId } = await send("Target.createBrowserContext")
  return {
    close: () => send("Target.disposeBrowserContext", { browserContextId }),

    // Each tab has a process of its own, as it does when a person opens it separately.
    async open(address) {
      const target = { url: "about:blank", browserContextId, newWindow: true }
      const { targetId } = await send("Target.createTarget", target)
      const { sessionId } = await send("Target.attachToTarget", { targetId, flatten: true })
      const tab = new Tab((method, params) => send(method, params, sessionId))
      await tab.visit(site + address)
      return tab
    },
  }
}

class Tab {
  constructor(send) { this.send = send }

  async run(code, ...values) {
    const expression = `(${code})(...${JSON.stringify(values)})`
    const answer = await this.send("Runtime.evaluate", { expression, returnByValue: true })
    if (answer.exceptionDetails) throw new Error(answer.exceptionDetails.exception.description)
    return answer.result.value
  }

  async until(condition, ...values) {
    const deadline = Date.now() + 240_000
    while (!await this.run(condition, ...values)) {
      if (Date.now() > deadline) throw new Error(`gave up waiting for ${condition} ${values}`)
      await sleep(10)
    }
  }

  async visit(url) {
    await this.send("Page.navigate", { url })
    await this.until(() => document.querySelector("h1") !== null)
  }

  texts(selector) {
    return this.run(it => [...document.querySelectorAll(it)].map(one => one.textContent), selector)
  }

  shows(pattern) {
    return this.until(it => RegExp(it).test(document.body.textContent), pattern.source)
  }

  click(label) {
    return this.until(label => {
      const controls = [...document.querySelectorAll("a, button:enabled")]
      const control = controls.find(it => it.textContent.trim() === label)
      control?.click()
      return control !== undefined
    }, label)
  }

  type(selector, text) {
    return this.until((selector, text) => {
      const field = document.querySelector(selector)
      if (field) field.value = text
      return field?.dispatchEvent(new InputEvent("input", { bubbles: true }))
    }, selector, text)
  }

  async startEmpty() {
    await this.click("Start an empty register")
    await this.shows(/Started an empty register/)
  }

  // This only chooses the file. `hasAdded` waits for the page to deal with it.
  chooseSheet(name, rows, headings = "Number,Dig,Layer,Box,Rack,Shelf,Clay,Part") {
    return this.run((name, sheet) => {
      const field = document.querySelector("input[accept^='.csv']"), chosen = new DataTransfer()
      chosen.items.add(new File([sheet], name))
      field.files = chosen.files
      field.dispatchEvent(new Event("change", { bubbles: true }))
    }, name, [headings, ...rows].join("\n"))
  }

  hasAdded(name) { return this.shows(RegExp(`Added the fragments in ${name}`)) }
}
