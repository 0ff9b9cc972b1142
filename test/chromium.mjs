// Drives the built site in a real Chromium, for what a page test's browser doesn't have: pages that
// are kept for Back, other sites, and a choice of the default font.
import { spawn } from "node:child_process"
import { once } from "node:events"
import fs from "node:fs"
import http from "node:http"
import os from "node:os"
import path from "node:path"
import { setTimeout as sleep } from "node:timers/promises"
import { isDeepStrictEqual } from "node:util"

const types = { ".html": "text/html", ".js": "text/javascript", ".svg": "image/svg+xml" }

function serve(request, response) {
  const file = path.join(process.env.SITE, request.url === "/" ? "index.html" : request.url)
  if (!fs.existsSync(file)) return response.writeHead(404).end()
  response.setHeader("content-type", types[path.extname(file)] ?? "text/plain")
  response.end(fs.readFileSync(file))
}

// Runs `steps` in a browser of its own, and gives it a function that opens a tab.
export async function test(title, steps) {
  const server = http.createServer(serve).listen(0, "127.0.0.1")
  await once(server, "listening")
  const profile = fs.mkdtempSync(path.join(os.tmpdir(), "leggy-"))
  const browser = spawn(
    process.env.CHROME_PATH ?? process.env.CHROME ?? "chromium",
    ["--headless", "--no-sandbox", "--remote-debugging-pipe", `--user-data-dir=${profile}`],
    { stdio: ["ignore", "ignore", "ignore", "pipe", "pipe"] },
  )

  const closed = once(browser, "close")
  const send = connect(browser)
  try {
    await steps(() => Tab.open(send, server.address().port))
    console.log(`passed: ${title}`)
  } catch (error) {
    console.log(`failed: ${title}\n  ${error.message}`)
    process.exitCode = 1
  }

  send("Browser.close").catch(() => browser.kill())
  await closed
  server.close()
  fs.rmSync(profile, { recursive: true, maxRetries: 5 })
}

// Speaks the DevTools protocol, whose messages each end in a zero byte.
function connect(browser) {
  const waiting = new Map()
  let sent = 0, unread = ""
  browser.stdio[4].setEncoding("utf8").on("data", text => {
    const messages = (unread + text).split("\0")
    unread = messages.pop()
    for (const reply of messages.map(message => JSON.parse(message))) waiting.get(reply.id)?.(reply)
  })

  return (method, params, sessionId) => new Promise((resolve, reject) => {
    waiting.set(++sent, ({ error, result }) => error ? reject(Error(error.message)) : resolve(result))
    setTimeout(() => reject(Error(`${method} had no answer`)), 20_000).unref()
    browser.stdio[3].write(JSON.stringify({ id: sent, method, params, sessionId }) + "\0")
  })
}

// A page is asked again until it gives the right answer, since it may be loading or thinking.
async function expectSoon(what, ask, wanted) {
  let got
  for (const deadline = Date.now() + 15_000; Date.now() < deadline; await sleep(50)) {
    got = await Promise.race([ask().catch(error => error.message), sleep(2000, "no answer", { ref: false })])
    if (isDeepStrictEqual(got, wanted)) return
  }

  throw Error(`${what} is ${JSON.stringify(got)}, and not ${JSON.stringify(wanted)}`)
}

class Tab {
  static async open(send, port) {
    const { targetId } = await send("Target.createTarget", { url: "about:blank" })
    const { sessionId } = await send("Target.attachToTarget", { targetId, flatten: true })
    return Object.assign(new Tab(), {
      send: (method, params) => send(method, params, sessionId),
      game: `http://127.0.0.1:${port}/`,
      licenses: `http://127.0.0.1:${port}/licenses.txt`,
      otherSite: `http://localhost:${port}/licenses.txt`,
    })
  }

  // Calls a function in the page.
  async run(code, ...values) {
    const expression = `(${code})(...${JSON.stringify(values)})`
    const reply = await this.send("Runtime.evaluate", { expression, returnByValue: true })
    if (reply.exceptionDetails) throw Error(reply.result.description)
    return reply.result.value
  }

  // Each page has its own `timeOrigin`, so a change of that means that another is showing.
  async #navigate(method, params) {
    const before = await this.run(() => performance.timeOrigin)
    await this.send(method, params)
    const hasLoaded = before => performance.timeOrigin !== before && !!document.querySelector("main, pre")
    await expectSoon("whether the page has loaded", () => this.run(hasLoaded, before), true)
  }

  visit(url) { return this.#navigate("Page.navigate", { url, transitionType: "typed" }) }
  reload() { return this.#navigate("Page.reload") }

  // Presses Forward this many times, or Back if it's negative.
  async go(presses) {
    for (let pressed = 0; pressed < Math.abs(presses); pressed++) {
      const { entries, currentIndex } = await this.send("Page.getNavigationHistory")
      const entryId = entries[currentIndex + Math.sign(presses)].id
      await this.#navigate("Page.navigateToHistoryEntry", { entryId })
    }
  }

  // Puts this saved game in the place of the one that's showing.
  async load(saved) {
    await this.run(text => sessionStorage.setItem("game", text), JSON.stringify(saved))
    await this.reload()
  }

  async press(...keys) {
    for (const key of keys) {
      for (const type of ["keyDown", "keyUp"]) await this.send("Input.dispatchKeyEvent", { type, key })
    }
  }

  // These two look in the page's frame, if it has one.
  waitFor(selector) {
    const isThere = found => (frames[0] ?? window).document.querySelector(found) !== null
    return expectSoon(`whether ${selector} is there`, () => this.run(isThere, selector), true)
  }

  async click(selector) {
    await this.waitFor(selector)
    await this.run(found => (frames[0] ?? window).document.querySelector(found).click(), selector)
  }

  // Each match's text, or for a shape, where it's drawn.
  read(selector) {
    const readAll = found => [...document.querySelectorAll(found)]
      .map(element => element.getAttribute("transform") ?? element.textContent.trim())
    return this.run(readAll, selector)
  }

  expect(selector, ...wanted) { return expectSoon(selector, () => this.read(selector), wanted) }
}
