// The search finds bands that need as many pots as any bands could.
part of bands

spec fn are_largest_first(lots: [Lot]) -> Bool {
  every later in 0..lots.size {
    every at in 0..later { lots[at].least_size() >= lots[later].least_size() }
  }
}

spec fn need_the_same(one: [Lot], other: [Lot]) -> Bool {
  every band: Band { band.needs(one) == band.needs(other) }
}

spec fn fitting(lots: [Lot], to: Int) -> [Lot] { lots.filter(lot => lot.most_size() <= to) }

spec fn Tally.is_of(self, lots: [Lot]) -> Bool {
  @lots == lots.size
    and @rim == lots.sum(lot => lot.rim)
    and @over_half == lots.count(lot => 2 * lot.rim > full_circle)
}

spec fn Band.is_used(self, lots: [Lot]) -> Bool {
  any lot in lots { @holds(lot) }
}

spec fn hold_nothing_above(bands: [Band], lots: [Lot], size: Int) -> Bool {
  every band in bands {
    every lot in lots {
      if band.holds(lot) { lot.most_size() <= size }
    }
  }
}

// No bands need more pots than this, unless they hold a lot that may be above this size.
spec fn is_unbeaten(pots: Int, lots: [Lot], up_to: Int) -> Bool {
  opaque

  every rival: Rival {
    if are_apart(rival.bands) and hold_nothing_above(rival.bands, lots, up_to) {
      total_need(rival.bands, lots) <= pots
    }
  }
}

spec fn Choice.is_valid(self, clay: Id, lots: [Lot]) -> Bool {
  are_apart(@bands)
    and 0 <= @pots <= total_need(@bands, lots)
    and every band in @bands { band.clay == clay and band.to <= @up_to }
}

spec fn Choice.is_best(self, clay: Id, lots: [Lot]) -> Bool {
  @is_valid(clay, lots) and is_unbeaten(@pots, lots, @up_to)
}

spec fn is_next_size(size: Int, next: Int, lots: [Lot]) -> Bool {
  size <= next and every lot in lots { lot.most_size() <= size or next <= lot.most_size() }
}

spec fn are_kept_so_far(choices: [Choice], clay: Id, lots: [Lot]) -> Bool {
  (every it in choices { it.is_best(clay, lots) })
    and every at in 1..choices.size { is_next_size(choices[at - 1].up_to, choices[at].up_to, lots) }
}

// So many pots are enough for a top band whose last lot is this one, and for any bands below it.
spec fn has_tried(pots: Int, lots: [Lot], last: Int, to: Int) -> Bool {
  require 0 <= last < lots.size

  lots[last].most_size() > to
    or is_unbeaten(
      pots - pots_needed(fitting(lots[..last + 1], to)),
      lots,
      lots[last].least_size() - 1,
    )
}

spec fn rim_of(lots: [Lot]) -> Int {
  opaque

  lots.sum(lot => lot.rim)
}

spec fn halves_in(lots: [Lot]) -> Int {
  opaque

  lots.count(lot => 2 * lot.rim > full_circle)
}

spec fn is_no_more_than(few: [Lot], many: [Lot]) -> Bool {
  few.size <= many.size and rim_of(few) <= rim_of(many) and halves_in(few) <= halves_in(many)
}

// Each test picks lots up to its own end, and the other picks all that the first does.
proof fn fewer_lots_need_no_more(
  lots: [Lot],
  end: Int,
  picks: fn(Lot) -> Bool,
  other_end: Int,
  other_picks: fn(Lot) -> Bool,
) {
  require 0 <= end <= lots.size and 0 <= other_end <= lots.size
  require every at in 0..end {
    if picks(lots[at]) { at < other_end and other_picks(lots[at]) }
  }

  claim is_no_more_than(lots[..end].filter(picks), lots[..other_end].filter(other_picks))
  decreases end + other_end

  last = max(end, other_end) - 1
  if last >= 0 {
    fewer_lots_need_no_more(lots, min(end, last), picks, min(other_end, last), other_picks)
    if end > last { one_more_is_picked(lots, last, picks) }
    if other_end > last { one_more_is_picked(lots, last, other_picks) }
  }
}

proof fn one_more_is_picked(lots: [Lot], at: Int, picks: fn(Lot) -> Bool) {
  require 0 <= at < lots.size

  spec was = lots[..at].filter(picks)
  spec now = lots[..at + 1].filter(picks)
  spec added = if picks(lots[at]) { lots[at].rim } else { 0 }
  claim now.size == was.size + if picks(lots[at]) { 1 } else { 0 }
  claim rim_of(now) == rim_of(was) + added
  claim halves_in(now) == halves_in(was) + if 2 * added > full_circle { 1 } else { 0 }

  prove now == if picks(lots[at]) { was + [lots[at]] } else { was }
}

proof fn unused_band_needs_nothing(band: Band, lots: [Lot]) {
  require not band.is_used(lots)
  claim band.needs(lots) == 0
}

proof fn unused_bands_need_nothing(bands: [Band], lots: [Lot]) {
  require every band in bands { not band.is_used(lots) }
  claim total_need(bands, lots) == 0
}

proof fn no_lots_need_no_pots(lots: [Lot]) {
  claim is_unbeaten(0, lots, Int.min_value())

  prove every rival: Rival {
    if hold_nothing_above(rival.bands, lots, Int.min_value()) { total_need(rival.bands, lots) == 0 }
  } by {
    unused_bands_need_nothing(rival.bands, lots)
  }
}

proof fn stays_unbeaten(lots: [Lot], pots: Int, up_to: Int, more: Int, size: Int) {
  require is_unbeaten(pots, lots, up_to) and pots <= more
  require every lot in lots {
    if lot.most_size() <= size { lot.most_size() <= up_to }
  }

  claim is_unbeaten(more, lots, size)
}

proof fn trial_is_counted(
  choices: [Choice],
  position: Int,
  clay: Id,
  lots: [Lot],
  at: Int,
  to: Int,
  pots: Int,
) {
  require 0 <= position < choices.size and 0 <= at < lots.size and lots[at].most_size() <= to
  require are_kept_so_far(choices, clay, lots)
    and is_next_size(choices[choices.size - 1].up_to, to, lots)
  require position + 1 == choices.size or choices[position + 1].up_to >= lots[at].least_size()
  require pots == choices[position].pots + pots_needed(fitting(lots[..at + 1], to))
  claim has_tried(pots, lots, at, to)

  below = choices[position]
  stays_unbeaten(lots, below.pots, below.up_to, below.pots, lots[at].least_size() - 1)
}

proof fn trials_stay_counted(lots: [Lot], at: Int, to: Int, earlier: Int, latest: Int) {
  require 0 <= at < lots.size and has_tried(latest, lots, at, to)
  require every last in 0..at { has_tried(earlier, lots, last, to) }
  claim every last in 0..at + 1 { has_tried(max(earlier, latest), lots, last, to) } by {
    if lots[last].most_size() <= to {
      spec top = pots_needed(fitting(lots[..last + 1], to))
      spec size = lots[last].least_size() - 1
      spec pots = if last == at { latest } else { earlier }
      stays_unbeaten(lots, pots - top, size, max(earlier, latest) - top, size)
    }
  }
}

proof fn trial_is_valid(below: Choice, trial: Choice, band: Band, lots: [Lot], at: Int) {
  spec clay = band.clay

  require 0 <= at < lots.size and are_largest_first(lots) and every lot in lots { lot.clay == clay }
  require band.from == lots[at].least_size() and band.to == trial.up_to
  require below.is_valid(clay, lots) and below.up_to < band.from <= band.to
  require trial.bands == below.bands + [band]
  require trial.pots == below.pots + pots_needed(fitting(lots[..at + 1], band.to))

  claim trial.is_valid(clay, lots)

  fewer_lots_need_no_more(
    lots,
    at + 1,
    lot => lot.most_size() <= band.to,
    lots.size,
    lot => band.holds(lot),
  )
}

proof fn trials_miss_nothing(pots: Int, clay: Id, lots: [Lot], to: Int) {
  require pots >= 0 and every lot in lots { lot.clay == clay }
  require every last in 0..lots.size { has_tried(pots, lots, last, to) }
  claim is_unbeaten(pots, lots, to)

  prove every rival: Rival {
    if are_apart(rival.bands) and hold_nothing_above(rival.bands, lots, to) {
      total_need(rival.bands, lots) <= pots
    }
  } by {
    rival_was_tried(rival.bands, pots, clay, lots, to)
  }
}

// The position of the highest band that holds a lot, or -1.
spec fn top_used(bands: [Band], lots: [Lot]) -> Int {
  claim -1 <= result < bands.size and if result >= 0 { bands[result].is_used(lots) }
  claim every band in bands {
    if band.is_used(lots) { result >= 0 and band.to <= bands[result].to }
  }

  last = bands.size - 1
  if last < 0 { return -1 }
  top = top_used(bands[..last], lots)
  if bands[last].is_used(lots) and (top < 0 or bands[last].to > bands[top].to) { last } else { top }
}

// A rival's top band needs no more than one that was tried, and its others all lie below that.
proof fn rival_was_tried(bands: [Band], pots: Int, clay: Id, lots: [Lot], to: Int) {
  require pots >= 0 and every lot in lots { lot.clay == clay }
  require every last in 0..lots.size { has_tried(pots, lots, last, to) }
  require are_apart(bands) and hold_nothing_above(bands, lots, to)
  claim total_need(bands, lots) <= pots

  at = top_used(bands, lots)
  if at < 0 {
    unused_bands_need_nothing(bands, lots)
    return
  }

  top = bands[at]
  last = lots.find_last_where(lot => top.holds(lot)) else return
  fewer_lots_need_no_more(
    lots,
    lots.size,
    lot => top.holds(lot),
    last + 1,
    lot => lot.most_size() <= to,
  )
  tried = pots_needed(fitting(lots[..last + 1], to))
  prove top.needs(lots) <= tried
  prove is_unbeaten(pots - tried, lots, lots[last].least_size() - 1)

  others = Rival { bands: bands.without(at) }
  prove every band in others.bands {
    band.is_apart_from(top) and if band.is_used(lots) { band.to <= top.to }
  }

  prove are_apart(others.bands)
  prove hold_nothing_above(others.bands, lots, lots[last].least_size() - 1)
  prove total_need(others.bands, lots) <= pots - tried
}

proof fn last_choice_is_best(last: Choice, clay: Id, lots: [Lot]) {
  require last.is_best(clay, lots) and every lot in lots { lot.most_size() <= last.up_to }
  claim are_best(last.bands, lots)
}

proof fn order_changes_no_need(one: [Lot], other: [Lot]) {
  require is_permutation(one, other)
  claim need_the_same(one, other)

  prove every band: Band { band.needs(one) == band.needs(other) } by {
    permutation_filter(one, other, lot => band.holds(lot))
  }
}

// A band that holds a lot with no rim spans every size, so it holds the lots with rims too.
proof fn rimless_lots_add_nothing(lots: [Lot]) {
  require every lot in lots { lot.clay == lots[0].clay }

  spec with_rims = lots.filter(lot => lot.diameters is not none)
  claim with_rims.size == 0 or need_the_same(with_rims, lots)

  if with_rims.size == 0 { return }
  prove every band: Band { band.needs(with_rims) == band.needs(lots) } by {
    spec few = with_rims.filter(lot => band.holds(lot))
    spec all = lots.filter(lot => band.holds(lot))
    rimless_lots_add_no_rim(band, lots)

    prove pots_needed(few) == pots_needed(all)
  }
}

proof fn rimless_lots_add_no_rim(band: Band, lots: [Lot]) {
  spec few = lots.filter(lot => lot.diameters is not none).filter(lot => band.holds(lot))
  spec all = lots.filter(lot => band.holds(lot))
  claim few.size <= all.size and few.sum(lot => lot.rim) == all.sum(lot => lot.rim)
  claim few.count(lot => 2 * lot.rim > full_circle) == all.count(lot => 2 * lot.rim > full_circle)

  if lots.size > 0 { rimless_lots_add_no_rim(band, lots[..lots.size - 1]) }
}

spec fn need_in(clays: [Id], bands: [Band], lots: [Lot]) -> Int {
  bands.sum(band => if clays.has(band.clay) { band.needs(lots) } else { 0 })
}

spec fn are_best_for(clays: [Id], bands: [Band], lots: [Lot]) -> Bool {
  are_apart(bands) and (every band in bands { clays.has(band.clay) }) and every rival: Rival {
    if are_apart(rival.bands) { need_in(clays, rival.bands, lots) <= total_need(bands, lots) }
  }
}

proof fn band_holds_its_own_clay(band: Band, lots: [Lot], clay: Id) {
  require band.clay == clay
  claim lots.filter(lot => lot.clay == clay).filter(lot => band.holds(lot))
    == lots.filter(lot => band.holds(lot))

  if lots.size > 0 { band_holds_its_own_clay(band, lots[..lots.size - 1], clay) }
}

proof fn band_sees_one_clay(band: Band, lots: [Lot], clay: Id) {
  claim band.needs(lots.filter(lot => lot.clay == clay))
    == if band.clay == clay { band.needs(lots) } else { 0 }

  of_clay = lots.filter(lot => lot.clay == clay)
  if band.clay == clay {
    band_holds_its_own_clay(band, lots, clay)
  } else {
    unused_band_needs_nothing(band, of_clay)
  }
}

proof fn best_of_clays_add_up(
  lots: [Lot],
  done: [Id],
  found: [Band],
  clay: Id,
  telling: [Lot],
  more: [Band],
) {
  require are_best_for(done, found, lots) and not done.has(clay)
  require need_the_same(telling, lots.filter(lot => lot.clay == clay))
  require are_best(more, telling) and every band in more { band.clay == clay }
  claim are_best_for(done + [clay], found + more, lots)

  prove every band: Band {
    band.needs(telling) == if band.clay == clay { band.needs(lots) } else { 0 }
  } by {
    band_sees_one_clay(band, lots, clay)
  }

  prove total_need(more, telling) == total_need(more, lots)
}

proof fn best_for_every_clay(lots: [Lot], clays: [Id], found: [Band]) {
  require are_best_for(clays, found, lots) and every lot in lots { clays.has(lot.clay) }
  claim are_best(found, lots)

  prove every band: Band {
    if not clays.has(band.clay) { band.needs(lots) == 0 }
  }
}
