#!/usr/bin/env node
// One tab adds a large sheet while another saves. A busy tab doesn't see what others have stored,
// and only a real browser shows that.
import assert from "node:assert/strict"
import { setTimeout as sleep } from "node:timers/promises"
import { withChromium } from "./chromium.mjs"
import { openTwoTabs, saved } from "./storehouse.mjs"

const rowsOf = count => Array.from({ length: count }, (_, i) =>
  `N${i},Kastri,${Math.floor(i / 40)},B-${Math.floor(i / 20)},A,1,Red,Body`)

await withChromium(async newBrowser => {
  const browser = await newBrowser()
  const [first, second] = await openTwoTabs(browser)

  // This leaves the second tab time for both of its changes, however quick the page is.
  await first.send("Emulation.setCPUThrottlingRate", { rate: 20 })
  await first.chooseSheet("large.csv", rowsOf(20_000))
  await sleep(500)
  await second.click("Edit")
  await second.type("textarea", "Painted")
  await second.click("Save fragment")
  await second.click("Record a join")
  await second.type("[aria-label='Second fragment']", "A")
  await second.click("Save join")
  await second.shows(/Joined K and A/)
  await first.send("Emulation.setCPUThrottlingRate", { rate: 1 })
  await first.hasAdded("large.csv")
  assert.deepEqual(await saved(browser), { note: "Painted", joins: ["K and A"], fragments: "20,002" })
})
