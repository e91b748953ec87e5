// A register with two loose pieces, K and A, that's open in two tabs.

export const bodies = numbers => numbers.map(number => `${number},Hill,1,1,A,1,Red,Body`)
export const numbered = (prefix, count) => Array.from({ length: count }, (_, i) => `${prefix}${i}`)

export async function openTwoTabs(browser, others = []) {
  const first = await browser.open("/files")
  await first.startEmpty()
  await first.chooseSheet("start.csv", bodies(["K", "A", ...others]))
  await first.hasAdded("start.csv")
  return [first, await browser.open("/fragments/1")]
}

// What a new tab shows.
export async function saved(browser) {
  const tab = await browser.open("/fragments/1")
  const note = (await tab.texts(".record dd")).at(-1), joins = await tab.texts(".joins b")
  await tab.click("Vessels")
  await tab.shows(/Pots, at least/)
  return { note, joins, fragments: (await tab.texts(".stats dd"))[0] }
}
