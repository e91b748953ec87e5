// Pots that hold the lots are at least as many as the working says, and each fragment needs one.
part of minimum

spec fn Pot.is_in(self, band: Band, lots: [Lot]) -> Bool {
  any lot in lots { @has(lot) and band.holds(lot) }
}

spec fn pots_in(band: Band, pots: [Pot], lots: [Lot]) -> Int {
  pots.count(pot => pot.is_in(band, lots))
}

proof fn lines_need_no_more(pots: [Pot], lines: [Line], lots: [Lot]) {
  require is_sound(lines, lots) and hold(pots, lots)
  claim lines.sum(line => line.pots) <= pots.size

  prove every line in lines { line.pots <= pots_in(line.band, pots, lots) } by {
    band_has_enough_pots(lots, line.band, line.pots, pots)
  }

  bands_share_no_pot(lines, pots, lots)
}

// Whether so many pots have room for these lots.
spec fn have_room(pots: Int, lots: [Lot]) -> Bool {
  lots.sum(lot => lot.rim) <= pots * full_circle
    and lots.count(lot => lot.is_over_half()) <= pots
    and (pots > 0 or lots.size == 0)
}

proof fn one_circle_has_room(lots: [Lot]) {
  require lots.sum(lot => lot.rim) <= full_circle
  claim have_room(1, lots)
}

proof fn pots_have_room(pots: [Pot], lots: [Lot]) {
  require cover(pots, lots) and every pot in pots { pot.rim_of_lots(lots) <= full_circle }
  claim have_room(pots.size, lots)
  decreases pots.size

  if pots.size == 0 { return }

  (earlier, last) = (pots[..pots.size - 1], pots[pots.size - 1])
  (taken, left) = (lots.filter(lot => last.has(lot)), lots.filter(lot => not last.has(lot)))
  pots_have_room(earlier, left)
  prove taken.sum(lot => lot.rim) == last.rim_of_lots(lots)
  one_circle_has_room(taken)
  room_adds_up(lots, lot => last.has(lot), 1, earlier.size)
}

proof fn room_adds_up(lots: [Lot], is_taken: fn(Lot) -> Bool, for_taken: Int, for_rest: Int) {
  require for_taken > 0 and have_room(for_taken, lots.filter(is_taken))
  require have_room(for_rest, lots.filter(lot => not is_taken(lot)))
  claim have_room(for_taken + for_rest, lots)
}

proof fn band_has_enough_pots(lots: [Lot], band: Band, forced: Int, pots: [Pot]) {
  require hold(pots, lots) and forced == pots_needed(lots.filter(lot => band.holds(lot)))
  claim forced <= pots_in(band, pots, lots)

  held = lots.filter(lot => band.holds(lot))
  inside = pots.filter(pot => pot.is_in(band, lots))
  prove every pot in pots { pot.rim_of_lots(held) <= pot.rim_of_lots(lots) }
  pots_have_room(inside, held)
}

proof fn bands_share_no_pot(lines: [Line], pots: [Pot], lots: [Lot]) {
  require every pot in pots { pot.has_only_alike(lots) }
  require every line in lines { line.pots <= pots_in(line.band, pots, lots) }
  require every later in 0..lines.size {
    every at in 0..later { lines[at].band.is_apart_from(lines[later].band) }
  }

  claim lines.sum(line => line.pots) <= pots.size
  decreases lines.size

  if lines.size == 0 { return }
  (earlier, last) = (lines[..lines.size - 1], lines[lines.size - 1])
  others = pots.filter(pot => not pot.is_in(last.band, lots))

  prove every line in earlier {
    every pot in pots {
      not (pot.is_in(line.band, lots) and pot.is_in(last.band, lots))
    }
  }

  // Setting the last band's pots aside takes none from the other bands.
  prove every line in earlier {
    pots_in(line.band, others, lots) == pots_in(line.band, pots, lots)
  }

  bands_share_no_pot(earlier, others, lots)
}

spec fn band_around(piece: Fragment) -> Band {
  if piece.part is :rim(rim) {
    Band {
      clay: piece.clay,
      form: piece.form,
      from: rim.diameter - diameter_tolerance,
      to: rim.diameter,
    }
  } else {
    Band { clay: piece.clay, form: piece.form, from: -diameter_tolerance, to: max_diameter }
  }
}

proof fn piece_needs_a_pot(
  piece: Fragment,
  fragments: [Fragment],
  joins: [Join],
  groups: [Group],
  layer: Id?,
  lots: [Lot],
) {
  spec lists = groups.flat_map(group => counted_together(group, layer))

  require fragments.has(piece) and was_found_in(piece, layer)
  require are_grouped(groups, fragments, joins) and stand_for(lots, lists)

  claim band_around(piece).needs(lots) >= 1

  group = groups.first_where(it => it.leader == leader_of(joins, piece.id)) else return
  prove group.pieces.filter(it => was_found_in(it, layer)).has(piece)
  prove any list in counted_together(group, layer) { list.has(piece) }
  prove any list in lists { list.has(piece) }
  at = lists.find_where(list => list.has(piece)) else return
  band = band_around(piece)
  prove lots.filter(lot => band.holds(lot)).has(lots[at])
}
