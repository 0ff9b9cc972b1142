#!/usr/bin/env node
// Back and Forward, with the pages that Chromium keeps for them.
import { test } from "./chromium.mjs"
import { position, seedling } from "./positions.mjs"

const yourTurn = [".prompt h2", "Your turn: pick a tile"]
const cutSpent = [".cuts .side-you", "Your cut: spent"]
const record = "[aria-label='Play Hasty'] small"
const aboutToWin = position([seedling("pip", 39), seedling("dot"), seedling("lurch")])

async function grow(tab, pot) {
  await tab.expect(...yourTurn)
  await tab.click(`[data-hand=${pot}] .tile:enabled`)
  await tab.press("g")
}

async function win(tab) {
  await grow(tab, "dot")
  await tab.expect(".prompt h2", "You win!")
}

// Not every browser drops a kept page when it's sent a message, and then the page has to catch up.
const sendNoMessages = "BroadcastChannel.prototype.postMessage = () => {}"

for (const [route, source] of [["licenses", ""], ["licenses", sendNoMessages], ["otherSite", ""]]) {
  const way = `by way of ${route}${source && ", with no messages,"}`
  await test(`Back and Forward ${way} keep every move, and a spent cut`, async openTab => {
    const tab = await openTab()
    await tab.send("Page.enable")
    await tab.send("Page.addScriptToEvaluateOnNewDocument", { source })
    for (const page of [tab.game, tab[route], tab.game]) await tab.visit(page)
    for (const pot of ["pip", "dot"]) await grow(tab, pot)
    await tab.expect(...yourTurn)
    await tab.press("z", "g")
    await tab.expect(...cutSpent)
    await tab.expect(...yourTurn)
    const leaves = await tab.read(".in-sun .leaf")

    await tab.go(-2)
    await tab.expect(".round b", "Round 2 · Morning")
    await tab.expect(...cutSpent)
    await tab.expect(".in-sun .leaf", ...leaves)

    // About one deal in a hundred leaves Bea no room.
    await tab.expect(...yourTurn)
    const pot = (await tab.read("[data-hand=bea] .tile:enabled")).length > 0 ? "bea" : "dot"
    await grow(tab, pot)
    await tab.expect(`[data-hand=${pot}] .gap`, "Grown this round")
    const grown = await tab.read(`.in-sun [data-leaves=${pot}] .leaf`)

    await tab.go(2)
    await tab.reload()
    await tab.expect(`.in-sun [data-leaves=${pot}] .leaf`, ...grown)
    await tab.expect(...cutSpent)
  })
}

await test("after a win, Back by way of another site shows it, counted once", async openTab => {
  const tab = await openTab()
  await tab.visit(tab.game)
  await tab.load(aboutToWin)
  for (const page of [tab.otherSite, tab.game]) await tab.visit(page)
  await win(tab)
  await tab.go(-2)
  await tab.expect(".prompt h2", "You win!")
  await tab.expect(record, "You've won 1 of 1")
})

await test("Back shows a game that was begun since, with its opponent", async openTab => {
  const tab = await openTab()
  await tab.visit(tab.game)
  await tab.load(aboutToWin)
  await win(tab)

  // The first page is left twice.
  await tab.visit(tab.otherSite)
  await tab.go(-1)
  for (const page of [tab.otherSite, tab.game]) await tab.visit(page)
  await tab.click("[aria-label='Play Wily']")
  await tab.expect(".round b", "Round 1 · Dawn")
  await tab.go(-2)
  await tab.expect(".round b", "Round 1 · Dawn")
  await tab.click("[aria-label='New game']")
  await tab.expect("dialog [autofocus]", "Back to this game with Wily")
})

// Chromium keeps the licenses page, and with it an old copy of the tab's storage.
await test("if Back offers a game's last turn again, it counts once, and Forward undoes that", async openTab => {
  const tab = await openTab()
  await tab.visit(tab.game)
  await tab.load(aboutToWin)
  for (const page of [tab.licenses, tab.otherSite, tab.game]) await tab.visit(page)
  await win(tab)
  await tab.click("[aria-label='Play Hasty']")
  await tab.go(-3)
  if ((await tab.read(".round b"))[0] === "Round 2 · Noon") await win(tab)

  await tab.go(3)
  await tab.expect(".round b", "Round 1 · Dawn")
  await tab.click("[aria-label='New game']")
  await tab.expect(record, "You've won 1 of 1")
})
