#!/usr/bin/env node
// One tab adds a large sheet while another saves. A busy tab doesn't see what others have stored,
// and only a real browser shows that.
import assert from "node:assert/strict"
import { setTimeout as sleep } from "node:timers/promises"
import { withChromium } from "./chromium.mjs"

const rowsOf = count => Array.from({ length: count }, (_, i) =>
  `N${i},Kastri,${Math.floor(i / 40)},B-${Math.floor(i / 20)},A,1,Red,Body`)

const bodies = numbers => numbers.map(number => `${number},Hill,1,1,A,1,Red,Body`)
const numbered = (prefix, count) => Array.from({ length: count }, (_, i) => `${prefix}${i}`)

async function openTwoTabs(browser, others = []) {
  const first = await browser.open("/files")
  await first.startEmpty()
  await first.chooseSheet("start.csv", bodies(["K", "A", ...others]))
  await first.hasAdded("start.csv")
  return [first, await browser.open("/fragments/1")]
}

async function saveNote(tab, note) {
  await tab.click("Edit")
  await tab.type("textarea", note)
  await tab.click("Save fragment")
}

// What a new tab shows.
async function saved(browser) {
  const tab = await browser.open("/fragments/1")
  const note = (await tab.texts(".record dd")).at(-1), joins = await tab.texts(".joins b")
  await tab.click("Vessels")
  await tab.shows(/Pots, at least/)
  return { note, joins, fragments: (await tab.texts(".stats dd"))[0] }
}

async function noteAndJoinAreKept(browser) {
  const [first, second] = await openTwoTabs(browser)

  // This leaves the second tab time for both of its changes, however quick the page is.
  await first.send("Emulation.setCPUThrottlingRate", { rate: 20 })
  await first.chooseSheet("large.csv", rowsOf(20_000))
  await sleep(500)
  await saveNote(second, "Painted")
  await second.click("Record a join")
  await second.type("[aria-label='Second fragment']", "A")
  await second.click("Save join")
  await second.shows(/Joined K and A/)
  await first.send("Emulation.setCPUThrottlingRate", { rate: 1 })
  await first.hasAdded("large.csv")
  assert.deepEqual(await saved(browser), { note: "Painted", joins: ["K and A"], fragments: "20,002" })
  await browser.close()
}

// The tab may need a moment to hear what the other has stored.
async function warnsJustIfLost(tab, isLost, what) {
  const isWarned = async () => /wasn't saved|Nothing was added/.test(await tab.texts("main"))
  for (let tries = 0; isLost && tries < 100 && !await isWarned(); tries++) await sleep(100)
  assert.equal(await isWarned(), isLost, what)
}

// A note is saved `delay` ms after a sheet is chosen. Each of the two has to be kept, unless its
// own tab says otherwise. Gives how long the sheet took.
async function nothingIsLostSilently(browser, othersCount, delay) {
  const [first, second] = await openTwoTabs(browser, numbered("F", othersCount))
  await second.click("Edit")
  await second.type("textarea", "Painted")

  const start = Date.now()
  await first.chooseSheet("large.csv", bodies(numbered("N", 8_000)))
  const [took] = await Promise.all([
    first.shows(/Added the fragments in large.csv|Nothing was added/).then(() => Date.now() - start),
    sleep(delay).then(() => second.click("Save fragment")),
  ])

  const found = await saved(browser), when = `among ${othersCount + 2} fragments, after ${delay} ms`
  const hasSheet = found.fragments === (othersCount + 8_002).toLocaleString("en")
  await warnsJustIfLost(first, !hasSheet, `the sheet, ${when}`)
  await warnsJustIfLost(second, found.note !== "Painted", `the note, ${when}`)
  await browser.close()
  return took
}

await withChromium(async newBrowser => {
  await noteAndJoinAreKept(await newBrowser())

  // In a large register the note is slow to save too, so the sheet can land in the middle of that.
  for (const othersCount of [0, 8_000]) {
    const took = await nothingIsLostSilently(await newBrowser(), othersCount, 0)
    for (const part of [0.1, 0.2, 0.3, 0.45, 0.6]) {
      await nothingIsLostSilently(await newBrowser(), othersCount, Math.round(took * part))
    }
  }
})
