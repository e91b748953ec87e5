// A sweep's best choice needs as many pots as any bands could, for the lots that it has seen.
part of bands

spec fn Scope.has(self, lot: Lot) -> Bool {
  lot.clay == @clay and lot.form == @form and @floor < lot.least_size()
}

spec fn above(lots: [Lot], size: Int) -> [Lot] { lots.filter(lot => size < lot.least_size()) }

spec fn Choice.is_within(self, scope: Scope, lots: [Lot]) -> Bool {
  @is_valid(scope.clay, lots) and scope.floor <= @up_to and every band in @bands {
    band.form == scope.form and scope.floor < band.from <= band.to
  }
}

spec fn OpenBand.is_kept(self, scope: Scope, lots: [Lot]) -> Bool {
  @below.is_within(scope, lots) and @tally.is_of(above(lots, @below.up_to))
}

spec fn OpenBand.takes(self, lot: Lot) -> Bool { @below.up_to < lot.least_size() }

spec fn OpenBand.has_taken(self, was: OpenBand, lot: Lot) -> Bool {
  @below == was.below
    and if was.takes(lot) {
      @tally.lots == was.tally.lots + 1
        and @tally.rim == was.tally.rim + lot.rim
        and @tally.over_half == was.tally.over_half + if 2 * lot.rim > full_circle { 1 } else { 0 }
    } else {
      @tally == was.tally
    }
}

spec fn have_taken(open: [OpenBand], was: [OpenBand], lot: Lot) -> Bool {
  open.size == was.size and every at in 0..open.size { open[at].has_taken(was[at], lot) }
}

// The choices under the open bands climb from the floor to these pots, and each is the best that
// there is below the next.
spec fn are_steps(open: [OpenBand], floor: Int, pots: Int, lots: [Lot]) -> Bool {
  open.size > 0
    and open[0].below.up_to == floor
    and open[open.size - 1].below.pots == pots
    and every at in 1..open.size {
      is_unbeaten(open[at - 1].below.pots, lots, open[at].below.up_to - 1)
    }
}

proof fn fewer_picks_need_no_more(lots: [Lot], picks: fn(Lot) -> Bool, other: fn(Lot) -> Bool) {
  require every lot in lots {
    if picks(lot) { other(lot) }
  }

  claim pots_needed(lots.filter(picks)) <= pots_needed(lots.filter(other))

  fewer_lots_need_no_more(lots, lots.size, picks, lots.size, other)
}

proof fn bands_with_a_lot_more(bands: [Band], lots: [Lot], lot: Lot) {
  claim total_need(bands, lots) <= total_need(bands, lots + [lot])
  claim if every band in bands { not band.holds(lot) } {
    total_need(bands, lots) == total_need(bands, lots + [lot])
  }

  if bands.size == 0 { return }
  bands_with_a_lot_more(bands[..bands.size - 1], lots, lot)
}

proof fn choice_outlasts_a_lot(choice: Choice, scope: Scope, lots: [Lot], lot: Lot) {
  require choice.is_within(scope, lots)
  claim choice.is_within(scope, lots + [lot])

  bands_with_a_lot_more(choice.bands, lots, lot)
}

proof fn open_band_is_kept(now: OpenBand, was: OpenBand, scope: Scope, lots: [Lot], lot: Lot) {
  require was.is_kept(scope, lots) and now.has_taken(was, lot)
  claim now.is_kept(scope, lots + [lot])

  choice_outlasts_a_lot(was.below, scope, lots, lot)
}

proof fn open_bands_are_kept(
  open: [OpenBand],
  was: [OpenBand],
  scope: Scope,
  lots: [Lot],
  lot: Lot,
) {
  require have_taken(open, was, lot) and every it in was { it.is_kept(scope, lots) }
  claim every at in 0..open.size { open[at].is_kept(scope, lots + [lot]) } by {
    open_band_is_kept(open[at], was[at], scope, lots, lot)
  }
}

proof fn unbeaten_below_a_lot(pots: Int, lots: [Lot], size: Int, lot: Lot) {
  require is_unbeaten(pots, lots, size) and size < lot.most_size()
  claim is_unbeaten(pots, lots + [lot], size)

  prove every rival: Rival {
    if are_apart(rival.bands) and hold_nothing_above(rival.bands, lots + [lot], size) {
      total_need(rival.bands, lots + [lot]) <= pots
    }
  } by {
    bands_with_a_lot_more(rival.bands, lots, lot)
  }
}

proof fn best_was_a_step(pots: Int, lots: [Lot], lot: Lot) {
  require is_unbeaten(pots, lots, max_diameter)
  claim is_unbeaten(pots, lots + [lot], lot.most_size() - 1)

  unbeaten_below_a_lot(pots, lots, lot.most_size() - 1, lot)
}

proof fn closed_band_is_valid(
  open: OpenBand,
  band: Band,
  choice: Choice,
  scope: Scope,
  lots: [Lot],
) {
  require open.is_kept(scope, lots)
  require every lot in lots { scope.has(lot) and lot.most_size() <= band.to }
  require band.clay == scope.clay and band.form == scope.form
  require open.below.up_to + 1 == band.from <= band.to == choice.up_to
  require choice.bands == open.below.bands + [band] and choice.pots == open.pots()
  claim choice.is_within(scope, lots)

  fewer_picks_need_no_more(lots, lot => open.below.up_to < lot.least_size(), lot => band.holds(lot))
}

// The open bands have taken the lot, and those that hold it need no more than `pots`.
spec fn are_tried(
  open: [OpenBand],
  scope: Scope,
  lots: [Lot],
  lot: Lot,
  earlier: Int,
  pots: Int,
) -> Bool {
  scope.has(lot)
    and (every it in lots { scope.has(it) and it.most_size() <= lot.most_size() })
    and is_unbeaten(earlier, lots, max_diameter)
    and are_steps(open, scope.floor, earlier, lots + [lot])
    and earlier <= pots
    and every it in open {
      it.is_kept(scope, lots + [lot]) and if it.takes(lot) { it.pots() <= pots }
    }
}

proof fn open_bands_miss_nothing(
  open: [OpenBand],
  scope: Scope,
  lots: [Lot],
  lot: Lot,
  earlier: Int,
  pots: Int,
) {
  require are_tried(open, scope, lots, lot, earlier, pots)
  claim is_unbeaten(pots, lots + [lot], max_diameter)

  prove every rival: Rival {
    if are_apart(rival.bands) { total_need(rival.bands, lots + [lot]) <= pots }
  } by {
    rival_was_open(rival.bands, open, scope, lots, lot, earlier, pots)
  }
}

// A rival's band that holds the new lot lies within an open band, and its others are below that.
proof fn rival_was_open(
  bands: [Band],
  open: [OpenBand],
  scope: Scope,
  lots: [Lot],
  lot: Lot,
  earlier: Int,
  pots: Int,
) {
  require are_tried(open, scope, lots, lot, earlier, pots) and are_apart(bands)
  claim total_need(bands, lots + [lot]) <= pots

  if bands.all(band => not band.holds(lot)) {
    bands_with_a_lot_more(bands, lots, lot)
    rival_is_beaten(bands, earlier, lots, max_diameter)
    return
  }

  at = bands.find_where(band => band.holds(lot)) else return
  (top, all) = (bands[at], lots + [lot])
  size = max(top.from - 1, scope.floor)
  step = open.find_last_where(it => it.below.up_to <= size) else return
  below = open[step].below
  if step + 1 < open.size {
    stays_unbeaten(all, below.pots, open[step + 1].below.up_to - 1, below.pots, size)
  } else {
    best_was_a_step(earlier, lots, lot)
    stays_unbeaten(all, earlier, lot.most_size() - 1, earlier, size)
  }

  others_are_apart(bands, at)
  prove hold_nothing_above(bands.without(at), all, size)
  rival_is_beaten(bands.without(at), below.pots, all, size)
  fewer_picks_need_no_more(all, it => top.holds(it), it => below.up_to < it.least_size())
  prove open[step].tally.pots() == pots_needed(above(all, below.up_to))
  prove below.pots + top.needs(all) <= open[step].pots() <= pots
}
