#!/usr/bin/env node
// One tab adds a large sheet while another saves. A busy tab doesn't see what others have stored,
// and only a real browser shows that.
import assert from "node:assert/strict"
import { setTimeout as sleep } from "node:timers/promises"
import { withChromium } from "./chromium.mjs"

const rowsOf = count => Array.from({ length: count }, (_, i) =>
  `N${i},Kastri,${Math.floor(i / 40)},B-${Math.floor(i / 20)},A,1,Red,Body`)

async function openTwoTabs(browser) {
  const first = await browser.open("/files")
  await first.startEmpty()
  await first.chooseSheet("start.csv", ["K,Hill,1,1,A,1,Red,Body", "A,Hill,1,1,A,1,Red,Body"])
  await first.hasAdded("start.csv")
  return [first, await browser.open("/fragments/1")]
}

async function saveNote(tab, note) {
  await tab.click("Edit")
  await tab.type("textarea", note)
  await tab.click("Save fragment")
}

// What a new tab shows.
async function saved(browser) {
  const tab = await browser.open("/fragments/1")
  const note = (await tab.texts(".record dd")).at(-1), joins = await tab.texts(".joins b")
  await tab.click("Vessels")
  await tab.shows(/Pots, at least/)
  return { note, joins, fragments: (await tab.texts(".stats dd"))[0] }
}

async function noteAndJoinAreKept(browser) {
  const [first, second] = await openTwoTabs(browser)

  // This leaves the second tab time for both of its changes, however quick the page is.
  await first.send("Emulation.setCPUThrottlingRate", { rate: 3 })
  await first.chooseSheet("large.csv", rowsOf(20_000))
  await sleep(200)
  await saveNote(second, "Painted")
  await second.click("Record a join")
  await second.type("[aria-label='Second fragment']", "A")
  await second.click("Save join")
  await second.shows(/Joined K and A/)
  await first.hasAdded("large.csv")
  assert.deepEqual(await saved(browser), { note: "Painted", joins: ["K and A"], fragments: "20,002" })
}

await withChromium(async newBrowser => {
  await noteAndJoinAreKept(await newBrowser())
})
