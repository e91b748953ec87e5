#!/usr/bin/env node
// A sheet takes about as long with thousands of names as with ten. Times are compared, and not held
// to a number of seconds, since machines differ.
import assert from "node:assert/strict"
import { withChromium } from "./chromium.mjs"

const slowestRatio = 8

async function timeSheet(tab, name, count, rowOf) {
  const rows = Array.from({ length: count }, (_, i) => `${name}${i},${rowOf(i)},A,1,Body`)
  const start = Date.now()
  await tab.chooseSheet(`${name}.csv`, rows, "Number,Dig,Layer,Box,Clay,Form,Rack,Shelf,Part")
  await tab.hasAdded(`${name}.csv`)
  return Date.now() - start
}

await withChromium(async newBrowser => {
  async function inEmptyRegister(steps) {
    const browser = await newBrowser(), tab = await browser.open("/files")
    await tab.startEmpty()
    const result = await steps(tab)
    await browser.close()
    return result
  }

  const usual = await inEmptyRegister(tab =>
    timeSheet(tab, "N", 24_000, i => `Καστρί,${i % 10},Κ-${i % 10},Red,`))

  function expectQuick(what, took) {
    console.log(`${what}: ${took} ms, against ${usual} ms with ten layers and boxes`)
    assert.ok(took < usual * slowestRatio, `${what} took too long`)
  }

  // Every row has a name of its own, which is new in the first sheet, and known in the second.
  for (const [list, rowOf] of Object.entries({
    digs: i => `Καστρί ${i},1,1,Red,`,
    layers: i => `Kastri,Layer ${i},1,Red,`,
    boxes: i => `Hill,1,Κιβώτιο ${i},Red,`,
    clays: i => `Hill,1,1,Πηλός ${i},`,
    forms: i => `Hill,1,1,Red,Σχήμα ${i}`,
  })) {
    await inEmptyRegister(async tab => {
      expectQuick(`8,000 new ${list}`, await timeSheet(tab, "N", 8_000, rowOf))
      expectQuick(`8,000 known ${list}`, await timeSheet(tab, "M", 8_000, rowOf))
    })
  }

  await inEmptyRegister(async tab => {
    const rowOf = i => `Καστρί,${Math.floor(i / 8)},Κ-${Math.floor(i / 8)},Red,`
    expectQuick("3,000 layers and boxes", await timeSheet(tab, "N", 24_000, rowOf))
    await tab.click("Layers")
    await tab.shows(/Whole storehouse/)
    assert.deepEqual(await tab.texts(".count"), Array(3_001).fill("1 pot"))
    assert.equal((await tab.texts(".fragments")).at(-1), "from 24,000 fragments")
    await tab.click("Boxes")
    await tab.shows(/Rack A/)
    assert.deepEqual(await tab.texts(".ticket small"), Array(3_000).fill("8 fragments"))
  })
})
