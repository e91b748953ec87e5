#!/usr/bin/env node
// However a sheet in one tab and a save in another are timed, neither is lost in silence.
import assert from "node:assert/strict"
import { setTimeout as sleep } from "node:timers/promises"
import { withChromium } from "./chromium.mjs"
import { bodies, numbered, openTwoTabs, saved } from "./storehouse.mjs"

// The tab may need a moment to hear what the other has stored.
async function warnsJustIfLost(tab, isLost, what) {
  const isWarned = async () => /wasn't saved|Nothing was added/.test(await tab.texts("main"))
  for (let tries = 0; isLost && tries < 100 && !await isWarned(); tries++) await sleep(100)
  assert.equal(await isWarned(), isLost, what)
}

// A note is saved `delay` ms after a sheet is chosen. Each of the two has to be kept, unless its
// own tab says otherwise. Gives how long the sheet took.
async function nothingIsLostSilently(browser, othersCount, delay) {
  const [first, second] = await openTwoTabs(browser, numbered("F", othersCount))
  await second.click("Edit")
  await second.type("textarea", "Painted")

  const start = Date.now()
  await first.chooseSheet("large.csv", bodies(numbered("N", 8_000)))
  const [took] = await Promise.all([
    first.shows(/Added the fragments in large.csv|Nothing was added/).then(() => Date.now() - start),
    sleep(delay).then(() => second.click("Save fragment")),
  ])

  const found = await saved(browser), when = `among ${othersCount + 2} fragments, after ${delay} ms`
  const hasSheet = found.fragments === (othersCount + 8_002).toLocaleString("en")
  await warnsJustIfLost(first, !hasSheet, `the sheet, ${when}`)
  await warnsJustIfLost(second, found.note !== "Painted", `the note, ${when}`)
  await browser.close()
  return took
}

await withChromium(async newBrowser => {
  // In a large register the note is slow to save too, so the sheet can land in the middle of that.
  for (const othersCount of [0, 8_000]) {
    const took = await nothingIsLostSilently(await newBrowser(), othersCount, 0)
    for (const part of [0.1, 0.2, 0.3, 0.45, 0.6]) {
      await nothingIsLostSilently(await newBrowser(), othersCount, Math.round(took * part))
    }
  }
})
