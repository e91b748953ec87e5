part of minimum

spec fn Pot.is_in(self, band: Band) -> Bool { @clay == band.clay and band.from <= @size <= band.to }

spec fn pots_in(band: Band, pots: [Pot]) -> Int { pots.count(pot => pot.is_in(band)) }

spec fn rim_in(band: Band, lots: [Lot]) -> Int {
  lots.sum(lot => if band.holds(lot) { lot.rim } else { 0 })
}

spec fn halves_in(band: Band, lots: [Lot]) -> Int {
  lots.count(lot => band.holds(lot) and lot.is_over_half())
}

spec fn lots_in(band: Band, lots: [Lot]) -> Int { lots.count(lot => band.holds(lot)) }

// Whether so many pots have room for those of the lots that are in the band.
spec fn have_room(pots: Int, band: Band, lots: [Lot]) -> Bool {
  rim_in(band, lots) <= pots * full_circle
    and halves_in(band, lots) <= pots
    and (pots > 0 or lots_in(band, lots) == 0)
}

proof fn pot_has_room(band: Band, pot: Pot) {
  require pot.is_possible()
  claim have_room(if pot.is_in(band) { 1 } else { 0 }, band, pot.lots)
}

proof fn pots_have_room(band: Band, pots: [Pot]) {
  require every pot in pots { pot.is_possible() }
  claim have_room(pots_in(band, pots), band, pots.flat_map(pot => pot.lots))

  if pots.size == 0 { return }
  (earlier, last) = (pots[..pots.size - 1], pots[pots.size - 1])
  pots_have_room(band, earlier)
  pot_has_room(band, last)
}

proof fn band_has_enough_pots(lots: [Lot], band: Band, forced: Int, pots: [Pot]) {
  require accounts_for(pots, lots) and is_forced(forced, lots.filter(lot => band.holds(lot)))
  claim forced <= pots_in(band, pots)

  pots_have_room(band, pots)
  held = lots.filter(lot => band.holds(lot))
  prove held.sum(lot => lot.rim) == rim_in(band, lots)
  prove held.count(lot => lot.is_over_half()) == halves_in(band, lots)
}

proof fn bands_share_no_pot(lines: [Line], pots: [Pot]) {
  require every line in lines { line.pots <= pots_in(line.band, pots) }
  require every later in 0..lines.size {
    every at in 0..later { lines[at].band.is_apart_from(lines[later].band) }
  }

  claim lines.sum(line => line.pots) <= pots.size
  decreases lines.size

  if lines.size == 0 { return }
  (earlier, last) = (lines[..lines.size - 1], lines[lines.size - 1])
  others = pots.filter(pot => not pot.is_in(last.band))

  // Setting the last band's pots aside takes none from the other bands.
  prove every line in earlier { pots_in(line.band, others) == pots_in(line.band, pots) }
  bands_share_no_pot(earlier, others)
}
