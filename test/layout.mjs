#!/usr/bin/env node
// Every word and button shows in full and covers nothing, from 260 wide up, and with larger text.
import { test } from "./chromium.mjs"
import { dotWithNoRoom, grown, position, seedling, swoon } from "./positions.mjs"

const widths = [260, 280, 300, 319, 320, 360, 390, 480, 640, 840, 1280]
const defaultFonts = [16, 20, 24, 32]

const late = { sun: "afternoon", round: 14, turn: 2 }
const stuck = position([dotWithNoRoom(), seedling("lurch")], { ...late, stem: "crane" })
const crowded = position(
  ["pip", "spike", "dot", "vera", "bea", "lurch"].map(pot => seedling(pot, 38)),
  { ...late, stem: "crane" },
)

const leaning = position(
  [seedling("pip"), grown(seedling("dot", 34), [swoon, swoon]), seedling("vera"), seedling("lurch", 39)],
  { sun: "morning", turn: 2 },
)

const won = position([seedling("dot", 40), seedling("lurch")])

// Each is a game, the keys to press and what to click in it, and something that then shows.
const screens = {
  "no room": [stuck, [], [], "#pass"],
  "the shears": [stuck, ["x"], [], ".snip"],
  "a race of six": [crowded, [], [], ".bloom"],
  "a long forecast": [leaning, ["2"], [], ".peril"],
  "a peek at a fall": [leaning, ["2", "s"], [], ".fate"],
  "a result": [won, [], [], ".result"],
  "the opponents": [won, [], ["[aria-label='New game']"], "dialog .opponents"],
  "the help": [won, ["?"], ["summary"], "details[open]"],
}

// This and the next run in the browser. The game is in a frame, since Chromium now and then stops
// answering when a whole tab is resized.
function openInFrame(address, saved) {
  sessionStorage.setItem("game", JSON.stringify(saved))
  document.body.innerHTML = `<iframe src="${address}" height="700"></iframe>`
}

function findFaults(width) {
  frames[0].frameElement.width = width
  const { document } = frames[0]
  const root = document.querySelector("dialog") ?? document.querySelector("main")
  const parts = [...root.querySelectorAll("button, .turns i, .tag, .prompt")]
    .map(element => ({ name: element.ariaLabel ?? (element.className || element.textContent), element, box: element.getBoundingClientRect() }))

  const texts = document.createTreeWalker(root, NodeFilter.SHOW_TEXT)
  while (texts.nextNode()) {
    const element = texts.currentNode.parentElement
    if (element.closest("svg, .sr-only") || getComputedStyle(element).clipPath !== "none") continue
    for (const word of texts.currentNode.data.matchAll(/\S+/g)) {
      const range = document.createRange()
      range.setStart(texts.currentNode, word.index)
      range.setEnd(texts.currentNode, word.index + word[0].length)

      // A font's box is taller than its letters, and lines that are set close share the rest.
      for (const { x, y, width, height } of range.getClientRects()) {
        parts.push({ name: word[0], element, isWord: true, box: new DOMRect(x, y + height / 6, width, height * 2 / 3) })
      }
    }
  }

  const slack = 0.5
  const isAcross = (outer, box) => outer.left - slack <= box.left && box.right <= outer.right + slack
  const isInside = (outer, box) => isAcross(outer, box) && outer.top - slack <= box.top && box.bottom <= outer.bottom + slack
  const overlap = (a, b) => Math.min(a.right, b.right) - Math.max(a.left, b.left) > slack
    && Math.min(a.bottom, b.bottom) - Math.max(a.top, b.top) > slack

  const faults = []
  const screen = new DOMRect(0, 0, document.documentElement.clientWidth, 0)
  for (const [i, part] of parts.entries()) {
    if (![screen, root.getBoundingClientRect()].every(edge => isAcross(edge, part.box))) {
      faults.push(`${part.name} runs off the edge`)
    }

    for (const other of parts.slice(0, i)) {
      if (!other.isWord && other.element.contains(part.element)) {
        if (!isInside(other.box, part.box)) faults.push(`${part.name} spills out of ${other.name}`)
      } else if (overlap(other.box, part.box)) {
        faults.push(`${part.name} covers ${other.name}`)
      }
    }
  }

  return faults
}

for (const hasTouch of [false, true]) {
  await test(`everything shows in full, ${hasTouch ? "on a touch screen" : "with a mouse"}`, async openTab => {
    const tab = await openTab()
    await tab.send("Emulation.setTouchEmulationEnabled", { enabled: hasTouch })
    await tab.send("Emulation.setScrollbarsHidden", { hidden: true })
    await tab.send("Emulation.setEmulatedMedia", { features: [{ name: "prefers-reduced-motion", value: "reduce" }] })
    await tab.visit(tab.licenses)
    await tab.run(() => localStorage.setItem("scores", `[["hasty",{"won":108,"played":240}]]`))
    const failures = []
    for (const font of defaultFonts) {
      await tab.send("Page.setFontSizes", { fontSizes: { standard: font } })
      for (const [screen, [saved, keys, buttons, sign]] of Object.entries(screens)) {
        await tab.run(openInFrame, tab.game, saved)
        await tab.waitFor(".round")
        await tab.run(() => frames[0].focus())
        await tab.press(...keys)
        for (const button of buttons) await tab.click(button)
        await tab.waitFor(sign)
        for (const width of widths) {
          const faults = await tab.run(findFaults, width)
          if (faults.length > 0) failures.push(`${screen}, ${width} wide, ${font} px text: ${faults.slice(0, 4).join("; ")}`)
        }
      }
    }

    if (failures.length > 0) throw Error(failures.join("\n  "))
  })
}
