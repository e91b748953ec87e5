// The search finds bands that need as many pots as any bands could.
part of bands

spec fn are_largest_first(lots: [Lot]) -> Bool {
  every later in 0..lots.size {
    every at in 0..later { lots[at].least_size() >= lots[later].least_size() }
  }
}

spec fn need_the_same(one: [Lot], other: [Lot]) -> Bool {
  every band: Band { band.needs(one) == band.needs(other) }
}

spec fn fitting(lots: [Lot], to: Int) -> [Lot] { lots.filter(lot => lot.most_size() <= to) }

spec fn Tally.is_of(self, lots: [Lot]) -> Bool {
  @lots == lots.size
    and @rim == lots.sum(lot => lot.rim)
    and @over_half == lots.count(lot => 2 * lot.rim > full_circle)
}

spec fn Band.is_used(self, lots: [Lot]) -> Bool {
  any lot in lots { @holds(lot) }
}

spec fn hold_nothing_above(bands: [Band], lots: [Lot], size: Int) -> Bool {
  every band in bands {
    every lot in lots {
      if band.holds(lot) { lot.most_size() <= size }
    }
  }
}

// No bands need more pots than this, unless they hold a lot that may be above this size.
spec fn is_unbeaten(pots: Int, lots: [Lot], up_to: Int) -> Bool {
  opaque

  every rival: Rival {
    if are_apart(rival.bands) and hold_nothing_above(rival.bands, lots, up_to) {
      total_need(rival.bands, lots) <= pots
    }
  }
}

spec fn Choice.is_valid(self, clay: Id, lots: [Lot]) -> Bool {
  are_apart(@bands)
    and 0 <= @pots <= total_need(@bands, lots)
    and every band in @bands { band.clay == clay and band.to <= @up_to }
}

spec fn Choice.is_best(self, clay: Id, lots: [Lot]) -> Bool {
  @is_valid(clay, lots) and is_unbeaten(@pots, lots, @up_to)
}

spec fn is_next_size(size: Int, next: Int, lots: [Lot]) -> Bool {
  size <= next and every lot in lots { lot.most_size() <= size or next <= lot.most_size() }
}

spec fn are_kept_so_far(choices: [Choice], clay: Id, lots: [Lot]) -> Bool {
  (every it in choices { it.is_best(clay, lots) })
    and every at in 1..choices.size { is_next_size(choices[at - 1].up_to, choices[at].up_to, lots) }
}

// So many pots are enough for a top band whose last lot is this one, and for any bands below it.
spec fn has_tried(pots: Int, lots: [Lot], last: Int, to: Int) -> Bool {
  require 0 <= last < lots.size

  lots[last].most_size() > to
    or is_unbeaten(
      pots - pots_needed(fitting(lots[..last + 1], to)),
      lots,
      lots[last].least_size() - 1,
    )
}

spec fn rim_of(lots: [Lot]) -> Int {
  opaque

  lots.sum(lot => lot.rim)
}

spec fn halves_in(lots: [Lot]) -> Int {
  opaque

  lots.count(lot => 2 * lot.rim > full_circle)
}

spec fn is_no_more_than(few: [Lot], many: [Lot]) -> Bool {
  few.size <= many.size and rim_of(few) <= rim_of(many) and halves_in(few) <= halves_in(many)
}

// Each test picks lots up to its own end, and the other picks all that the first does.
proof fn fewer_lots_need_no_more(
  lots: [Lot],
  end: Int,
  picks: fn(Lot) -> Bool,
  other_end: Int,
  other_picks: fn(Lot) -> Bool,
) {
  require 0 <= end <= lots.size and 0 <= other_end <= lots.size
  require every at in 0..end {
    if picks(lots[at]) { at < other_end and other_picks(lots[at]) }
  }

  claim is_no_more_than(lots[..end].filter(picks), lots[..other_end].filter(other_picks))
  decreases end + other_end

  last = max(end, other_end) - 1
  if last >= 0 {
    fewer_lots_need_no_more(lots, min(end, last), picks, min(other_end, last), other_picks)
    if end > last { one_more_is_picked(lots, last, picks) }
    if other_end > last { one_more_is_picked(lots, last, other_picks) }
  }
}

proof fn one_more_is_picked(lots: [Lot], at: Int, picks: fn(Lot) -> Bool) {
  require 0 <= at < lots.size

  spec was = lots[..at].filter(picks)
  spec now = lots[..at + 1].filter(picks)
  spec added = if picks(lots[at]) { lots[at].rim } else { 0 }
  claim now.size == was.size + if picks(lots[at]) { 1 } else { 0 }
  claim rim_of(now) == rim_of(was) + added
  claim halves_in(now) == halves_in(was) + if 2 * added > full_circle { 1 } else { 0 }

  prove now == if picks(lots[at]) { was + [lots[at]] } else { was }
}

proof fn unused_band_needs_nothing(band: Band, lots: [Lot]) {
  require not band.is_used(lots)
  claim band.needs(lots) == 0
}

proof fn no_lots_need_no_pots(lots: [Lot]) { claim is_unbeaten(0, lots, Int.min_value()) }

proof fn stays_unbeaten(lots: [Lot], pots: Int, up_to: Int, more: Int, size: Int) {
  require is_unbeaten(pots, lots, up_to) and pots <= more
  require every lot in lots {
    if lot.most_size() <= size { lot.most_size() <= up_to }
  }

  claim is_unbeaten(more, lots, size)
}

proof fn trial_is_counted(
  choices: [Choice],
  position: Int,
  clay: Id,
  lots: [Lot],
  at: Int,
  to: Int,
  pots: Int,
) {
  require 0 <= position < choices.size and 0 <= at < lots.size and lots[at].most_size() <= to
  require are_kept_so_far(choices, clay, lots)
    and is_next_size(choices[choices.size - 1].up_to, to, lots)
  require position + 1 == choices.size or choices[position + 1].up_to >= lots[at].least_size()
  require pots == choices[position].pots + pots_needed(fitting(lots[..at + 1], to))
  claim has_tried(pots, lots, at, to)

  below = choices[position]
  stays_unbeaten(lots, below.pots, below.up_to, below.pots, lots[at].least_size() - 1)
}

proof fn trials_stay_counted(lots: [Lot], at: Int, to: Int, earlier: Int, latest: Int) {
  require 0 <= at < lots.size and has_tried(latest, lots, at, to)
  require every last in 0..at { has_tried(earlier, lots, last, to) }
  claim every last in 0..at + 1 { has_tried(max(earlier, latest), lots, last, to) } by {
    if lots[last].most_size() <= to {
      spec top = pots_needed(fitting(lots[..last + 1], to))
      spec size = lots[last].least_size() - 1
      spec pots = if last == at { latest } else { earlier }
      stays_unbeaten(lots, pots - top, size, max(earlier, latest) - top, size)
    }
  }
}

proof fn trial_is_valid(below: Choice, trial: Choice, band: Band, lots: [Lot], at: Int) {
  spec clay = band.clay

  require 0 <= at < lots.size and are_largest_first(lots) and every lot in lots { lot.clay == clay }
  require band.form is none and band.from == lots[at].least_size() and band.to == trial.up_to
  require below.is_valid(clay, lots) and below.up_to < band.from <= band.to
  require trial.bands == below.bands + [band]
  require trial.pots == below.pots + pots_needed(fitting(lots[..at + 1], band.to))

  claim trial.is_valid(clay, lots)

  fewer_lots_need_no_more(
    lots,
    at + 1,
    lot => lot.most_size() <= band.to,
    lots.size,
    lot => band.holds(lot),
  )
}

proof fn rival_is_beaten(bands: [Band], pots: Int, lots: [Lot], up_to: Int) {
  require is_unbeaten(pots, lots, up_to)
  require are_apart(bands) and hold_nothing_above(bands, lots, up_to)
  claim total_need(bands, lots) <= pots
}

proof fn others_are_apart(bands: [Band], at: Int) {
  require are_apart(bands) and 0 <= at < bands.size
  claim are_apart(bands.without(at))
  claim every band in bands.without(at) { bands.has(band) and band.is_apart_from(bands[at]) }
}

proof fn joined_bands_are_apart(one: [Band], other: [Band]) {
  require are_apart(one) and are_apart(other)
  require every a in one {
    every b in other { a.is_apart_from(b) }
  }

  claim are_apart(one + other)
}

proof fn bands_split(bands: [Band], picks: fn(Band) -> Bool, lots: [Lot]) {
  require are_apart(bands)

  spec picked = bands.filter(picks)
  spec others = bands.filter(band => not picks(band))
  claim are_apart(picked) and are_apart(others)
  claim total_need(bands, lots) == total_need(picked, lots) + total_need(others, lots)
}

proof fn filter_hides_nothing(band: Band, lots: [Lot], keeps: fn(Lot) -> Bool) {
  require every lot in lots {
    if band.holds(lot) { keeps(lot) }
  }

  claim lots.filter(keeps).filter(lot => band.holds(lot)) == lots.filter(lot => band.holds(lot))

  if lots.size > 0 { filter_hides_nothing(band, lots[..lots.size - 1], keeps) }
}

// Each top band for all forms was tried, and so was each stretch.
spec fn is_all_tried(
  for_all_forms: Int,
  pots: Int,
  choices: [Choice],
  clay: Id,
  lots: [Lot],
  rising: [Lot],
  to: Int,
) -> Bool {
  (every lot in lots { lot.clay == clay })
    and (every last in 0..lots.size { has_tried(for_all_forms, lots, last, to) })
    and for_all_forms <= pots
    and choices.size > 0
    and choices[0].up_to == Int.min_value()
    and are_kept_so_far(choices, clay, lots)
    and is_next_size(choices[choices.size - 1].up_to, to, lots)
    and is_permutation(rising, lots)
    and stretches_need_at_most(pots, choices, rising, to)
}

proof fn trials_miss_nothing(
  for_all_forms: Int,
  pots: Int,
  choices: [Choice],
  clay: Id,
  lots: [Lot],
  rising: [Lot],
  to: Int,
) {
  require is_all_tried(for_all_forms, pots, choices, clay, lots, rising, to)
  claim is_unbeaten(pots, lots, to)

  prove every rival: Rival {
    if are_apart(rival.bands) and hold_nothing_above(rival.bands, lots, to) {
      total_need(rival.bands, lots) <= pots
    }
  } by {
    rival_was_tried(rival.bands, for_all_forms, pots, choices, clay, lots, rising, to)
  }
}

spec fn Band.is_used_for_all(self, lots: [Lot]) -> Bool { @form is none and @is_used(lots) }

// The position of the highest band for all forms that holds a lot, or -1.
spec fn top_used(bands: [Band], lots: [Lot]) -> Int {
  claim -1 <= result < bands.size and if result >= 0 { bands[result].is_used_for_all(lots) }
  claim every band in bands {
    if band.is_used_for_all(lots) { result >= 0 and band.to <= bands[result].to }
  }

  last = bands.size - 1
  if last < 0 { return -1 }
  top = top_used(bands[..last], lots)
  is_higher = top < 0 or bands[last].to > bands[top].to
  if bands[last].is_used_for_all(lots) and is_higher { last } else { top }
}

// A rival ends either in a band for all forms, or in a stretch above the last such band.
proof fn rival_was_tried(
  bands: [Band],
  for_all_forms: Int,
  pots: Int,
  choices: [Choice],
  clay: Id,
  lots: [Lot],
  rising: [Lot],
  to: Int,
) {
  require is_all_tried(for_all_forms, pots, choices, clay, lots, rising, to)
  require are_apart(bands) and hold_nothing_above(bands, lots, to)
  claim total_need(bands, lots) <= pots

  at = top_used(bands, lots)
  if at < 0 {
    stretch_was_tried(bands, Int.min_value(), choices[0], pots, lots, rising, to)
    return
  }

  top = bands[at]
  if bands.all(band => not (band.is_used(lots) and top.to < band.from)) {
    top_band_was_tried(bands, at, for_all_forms, clay, lots, to)
    return
  }

  prove Int.min_value() < top.to < to
  position = choices.find_last_where(it => it.up_to <= top.to) else return
  below = choices[position]
  prove every lot in lots {
    if lot.most_size() <= top.to { lot.most_size() <= below.up_to }
  }

  stays_unbeaten(lots, below.pots, below.up_to, below.pots, top.to)
  others_are_apart(bands, at)
  prove every i in 0..bands.size {
    if bands[i].is_used(lots) {
      bands[i].to <= top.to or bands[i].is_for_a_form_above(top.to)
    }
  }

  stretch_was_tried(bands, top.to, below, pots, lots, rising, to)
}

proof fn stretch_was_tried(
  bands: [Band],
  size: Int,
  below: Choice,
  pots: Int,
  lots: [Lot],
  rising: [Lot],
  to: Int,
) {
  require are_apart(bands) and hold_nothing_above(bands, lots, to) and is_permutation(rising, lots)
  require every band in bands {
    if band.is_used(lots) { band.to <= size or band.is_for_a_form_above(size) }
  }

  require below.up_to <= size and is_unbeaten(below.pots, lots, size)
  require forms_need_at_most(pots - below.pots, rising, below.up_to, to)
  claim total_need(bands, lots) <= pots

  upper = bands.filter(band => band.is_for_a_form_above(size))
  lower = bands.filter(band => not band.is_for_a_form_above(size))
  bands_split(bands, band => band.is_for_a_form_above(size), lots)
  rival_is_beaten(lower, below.pots, lots, size)
  form_bands_are_beaten(upper, pots - below.pots, rising, below.up_to, to)
  order_changes_no_need(rising, lots)
}

// A rival's top band needs no more than one that was tried, and its others all lie below that.
proof fn top_band_was_tried(bands: [Band], at: Int, pots: Int, clay: Id, lots: [Lot], to: Int) {
  require every lot in lots { lot.clay == clay }
  require every last in 0..lots.size { has_tried(pots, lots, last, to) }
  require are_apart(bands) and hold_nothing_above(bands, lots, to)
  require 0 <= at < bands.size and bands[at].is_used_for_all(lots)
  require every band in bands {
    if band.is_used(lots) { band.from <= bands[at].to }
  }

  claim total_need(bands, lots) <= pots

  top = bands[at]
  last = lots.find_last_where(lot => top.holds(lot)) else return
  fewer_lots_need_no_more(
    lots,
    lots.size,
    lot => top.holds(lot),
    last + 1,
    lot => lot.most_size() <= to,
  )
  tried = pots_needed(fitting(lots[..last + 1], to))
  prove top.needs(lots) <= tried

  others_are_apart(bands, at)
  rival_is_beaten(bands.without(at), pots - tried, lots, lots[last].least_size() - 1)
}

proof fn order_changes_no_choice(choice: Choice, clay: Id, one: [Lot], other: [Lot]) {
  require is_permutation(one, other)
  claim choice.is_valid(clay, one) == choice.is_valid(clay, other)

  order_changes_no_need(one, other)
}

proof fn last_choice_is_best(last: Choice, clay: Id, lots: [Lot]) {
  require last.is_best(clay, lots) and every lot in lots { lot.most_size() <= last.up_to }
  claim are_best(last.bands, lots)
}

proof fn order_changes_no_need(one: [Lot], other: [Lot]) {
  require is_permutation(one, other)
  claim need_the_same(one, other)

  prove every band: Band { band.needs(one) == band.needs(other) } by {
    permutation_filter(one, other, lot => band.holds(lot))
  }
}

spec fn is_telling(lot: Lot, measured_forms: Set<Id?>) -> Bool {
  lot.diameters is not none or (lot.form is not none and not measured_forms.has(lot.form))
}

// A band that holds a lot with no rim spans every size, so it holds that form's rims too.
proof fn rimless_lots_add_nothing(lots: [Lot], measured_forms: Set<Id?>) {
  spec with_rims = lots.filter(lot => lot.diameters is not none)
  spec telling = lots.filter(lot => is_telling(lot, measured_forms))

  require every lot in lots { lot.clay == lots[0].clay }
  require every form in measured_forms {
    any lot in with_rims { lot.form == form }
  }

  claim with_rims.size == 0 or need_the_same(telling, lots)

  if with_rims.size == 0 { return }
  prove every band: Band { band.needs(telling) == band.needs(lots) } by {
    spec few = telling.filter(lot => band.holds(lot))
    spec all = lots.filter(lot => band.holds(lot))
    rimless_lots_add_no_rim(band, lots, measured_forms)
    if lots.first_where(lot => band.holds(lot)) is some(held) {
      // If that lot is left out, this measured one is in the band too.
      alike = with_rims.first_where(lot => held.form is none or lot.form == held.form)
      if not is_telling(held, measured_forms) and alike is some(measured) {
        prove few.has(measured)
      }
    }

    prove pots_needed(few) == pots_needed(all)
  }
}

proof fn rimless_lots_add_no_rim(band: Band, lots: [Lot], measured_forms: Set<Id?>) {
  spec few = lots.filter(lot => is_telling(lot, measured_forms)).filter(lot => band.holds(lot))
  spec all = lots.filter(lot => band.holds(lot))
  claim few.size <= all.size and few.sum(lot => lot.rim) == all.sum(lot => lot.rim)
  claim few.count(lot => 2 * lot.rim > full_circle) == all.count(lot => 2 * lot.rim > full_circle)

  if lots.size > 0 {
    rimless_lots_add_no_rim(band, lots[..lots.size - 1], measured_forms)
  }
}

spec fn need_in(clays: [Id], bands: [Band], lots: [Lot]) -> Int {
  bands.sum(band => if clays.has(band.clay) { band.needs(lots) } else { 0 })
}

spec fn are_best_for(clays: [Id], bands: [Band], lots: [Lot]) -> Bool {
  are_apart(bands) and (every band in bands { clays.has(band.clay) }) and every rival: Rival {
    if are_apart(rival.bands) { need_in(clays, rival.bands, lots) <= total_need(bands, lots) }
  }
}

proof fn band_sees_one_clay(band: Band, lots: [Lot], clay: Id) {
  claim band.needs(lots.filter(lot => lot.clay == clay))
    == if band.clay == clay { band.needs(lots) } else { 0 }

  of_clay = lots.filter(lot => lot.clay == clay)
  if band.clay == clay {
    filter_hides_nothing(band, lots, lot => lot.clay == clay)
  } else {
    unused_band_needs_nothing(band, of_clay)
  }
}

proof fn best_of_clays_add_up(
  lots: [Lot],
  done: [Id],
  found: [Band],
  clay: Id,
  telling: [Lot],
  more: [Band],
) {
  require are_best_for(done, found, lots) and not done.has(clay)
  require need_the_same(telling, lots.filter(lot => lot.clay == clay))
  require are_best(more, telling) and every band in more { band.clay == clay }
  claim are_best_for(done + [clay], found + more, lots)

  prove every band: Band {
    band.needs(telling) == if band.clay == clay { band.needs(lots) } else { 0 }
  } by {
    band_sees_one_clay(band, lots, clay)
  }

  prove total_need(more, telling) == total_need(more, lots)
}

proof fn best_for_every_clay(lots: [Lot], clays: [Id], found: [Band]) {
  require are_best_for(clays, found, lots) and every lot in lots { clays.has(lot.clay) }
  claim are_best(found, lots)

  prove every band: Band {
    if not clays.has(band.clay) { band.needs(lots) == 0 }
  }
}
