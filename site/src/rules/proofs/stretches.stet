// A stretch has the best of the bands that are each for one form, and no stretch is passed over
// that could have won.
part of bands

spec fn are_rising(lots: [Lot], clay: Id) -> Bool {
  (every lot in lots { lot.clay == clay }) and every later in 0..lots.size {
    every at in 0..later { lots[at].most_size() <= lots[later].most_size() }
  }
}

// Every band is above the lowest floor.
spec fn Band.is_for_a_form_above(self, floor: Int) -> Bool {
  @form is not none and (floor < @from or floor == Int.min_value())
}

spec fn forms_need_at_most(pots: Int, lots: [Lot], floor: Int, to: Int) -> Bool {
  opaque

  every rival: Rival {
    if are_form_bands(rival.bands, lots, floor, to) { total_need(rival.bands, lots) <= pots }
  }
}

spec fn are_form_bands(bands: [Band], lots: [Lot], floor: Int, to: Int) -> Bool {
  are_apart(bands)
    and hold_nothing_above(bands, lots, to)
    and every band in bands { band.is_for_a_form_above(floor) }
}

spec fn stretches_need_at_most(pots: Int, choices: [Choice], lots: [Lot], to: Int) -> Bool {
  every below in choices { forms_need_at_most(pots - below.pots, lots, below.up_to, to) }
}

spec fn are_stacked(bands: [Band], clay: Id, floor: Int, to: Int) -> Bool {
  are_apart(bands) and every band in bands {
    band.clay == clay and band.form is not none and floor < band.from <= band.to <= to
  }
}

spec fn bands_of(sweeps: [Sweep]) -> [Band] { sweeps.flat_map(sweep => sweep.best.bands) }

spec fn Stretch.bands(self) -> [Band] { bands_of(@sweeps.values()) }

spec fn Stretch.begins_as(self, other: Stretch) -> Bool {
  @clay == other.clay
    and @floor == other.floor
    and @pots_below == other.pots_below
    and @bands_below == other.bands_below
}

spec fn Stretch.has_seen(self, lots: [Lot]) -> Bool {
  (every _, sweep in @sweeps { sweep.seen == lots.filter(lot => sweep.scope.has(lot)) })
    and every lot in lots {
      if lot.form is some(form) and @floor < lot.least_size() { @sweeps.has(form) }
    }
}

spec fn Stretch.has_taken(self, rising: [Lot], to: Int) -> Bool {
  0 <= @done <= rising.size
    and @has_seen(rising[..@done])
    and every at in 0..@done { rising[at].most_size() <= to }
}

spec fn Stretch.is_above(self, below: Choice, rising: [Lot], to: Int) -> Bool {
  @floor == below.up_to <= to
    and below.is_valid(@clay, rising)
    and @has_taken(rising, to)
    and are_stacked(@bands_below, @clay, Int.min_value(), @floor)
    and @pots_below <= total_need(@bands_below, rising)
}

spec fn are_above(
  stretches: [Stretch],
  choices: [Choice],
  clay: Id,
  rising: [Lot],
  to: Int,
) -> Bool {
  stretches.size == choices.size > 0
    and choices[0].up_to == Int.min_value()
    and every at in 0..choices.size {
      stretches[at].clay == clay and stretches[at].is_above(choices[at], rising, to)
    }
}

proof fn form_bands_are_beaten(bands: [Band], pots: Int, lots: [Lot], floor: Int, to: Int) {
  require forms_need_at_most(pots, lots, floor, to) and are_form_bands(bands, lots, floor, to)
  claim total_need(bands, lots) <= pots
}

proof fn stretches_stay_counted(
  earlier: Int,
  choices: [Choice],
  at: Int,
  lots: [Lot],
  to: Int,
  pots: Int,
) {
  require 0 <= at < choices.size and earlier <= pots
  require stretches_need_at_most(earlier, choices[..at], lots, to)
  require forms_need_at_most(pots - choices[at].pots, lots, choices[at].up_to, to)
  claim stretches_need_at_most(pots, choices[..at + 1], lots, to)
}

// Any bands in a stretch, with the lowest stretch's bands below them, are a rival to that one's.
proof fn lowest_gains_most(
  stretch: Stretch,
  below: Choice,
  lowest: Int,
  lots: [Lot],
  to: Int,
  pots: Int,
) {
  require stretch.is_above(below, lots, to) and lowest - stretch.pots_below <= pots
  require forms_need_at_most(lowest, lots, Int.min_value(), to)
  claim forms_need_at_most(pots, lots, stretch.floor, to)

  prove every rival: Rival {
    if are_form_bands(rival.bands, lots, stretch.floor, to) {
      total_need(rival.bands, lots) <= pots
    }
  } by {
    joined_bands_are_apart(stretch.bands_below, rival.bands)

    // So the rival needs no more than the lowest stretch, less what that needed below the floor.
    form_bands_are_beaten(stretch.bands_below + rival.bands, lowest, lots, Int.min_value(), to)
  }
}

// There's a sweep for each of some forms, which has seen all of that form's lots above the floor.
spec fn have_swept(sweeps: [Sweep], clay: Id, floor: Int, lots: [Lot]) -> Bool {
  (every sweep in sweeps {
    sweep.scope.clay == clay
      and sweep.scope.floor == floor
      and sweep.seen == lots.filter(lot => sweep.scope.has(lot))
  })
    and every later in 0..sweeps.size {
      every at in 0..later { sweeps[at].scope.form != sweeps[later].scope.form }
    }
}

proof fn bands_see_their_scope(bands: [Band], scope: Scope, lots: [Lot]) {
  require every lot in lots { lot.clay == scope.clay }
  require every band in bands {
    band.form == scope.form and band.is_for_a_form_above(scope.floor)
  }

  claim total_need(bands, lots.filter(lot => scope.has(lot))) == total_need(bands, lots)

  prove every band in bands {
    band.needs(lots.filter(lot => scope.has(lot))) == band.needs(lots)
  } by {
    filter_hides_nothing(band, lots, lot => scope.has(lot))
  }
}

proof fn sweeps_stack_up(sweeps: [Sweep], clay: Id, floor: Int, lots: [Lot], to: Int) {
  require have_swept(sweeps, clay, floor, lots) and floor <= to
  require every lot in lots { lot.clay == clay and lot.most_size() <= to }
  claim are_stacked(bands_of(sweeps), clay, floor, to)
  claim 0 <= sweeps.sum(sweep => sweep.best.pots) <= total_need(bands_of(sweeps), lots)
  decreases sweeps.size

  if sweeps.size == 0 { return }
  (earlier, last) = (sweeps[..sweeps.size - 1], sweeps[sweeps.size - 1])
  sweeps_stack_up(earlier, clay, floor, lots, to)
  prove every band in bands_of(earlier) { band.form != last.scope.form }
  bands_see_their_scope(last.best.bands, last.scope, lots)
}

proof fn sweeps_miss_nothing(sweeps: [Sweep], clay: Id, floor: Int, lots: [Lot], bands: [Band]) {
  require have_swept(sweeps, clay, floor, lots) and every lot in lots { lot.clay == clay }
  require are_apart(bands) and every band in bands {
    band.is_for_a_form_above(floor)
      and if band.is_used(lots) {
        any sweep in sweeps { band.form == sweep.scope.form }
      }
  }

  claim total_need(bands, lots) <= sweeps.sum(sweep => sweep.best.pots)
  decreases sweeps.size

  if sweeps.size == 0 { return }

  (earlier, last) = (sweeps[..sweeps.size - 1], sweeps[sweeps.size - 1])
  own = bands.filter(band => band.form == last.scope.form)
  others = bands.filter(band => not (band.form == last.scope.form))
  bands_split(bands, band => band.form == last.scope.form, lots)
  sweeps_miss_nothing(earlier, clay, floor, lots, others)
  bands_see_their_scope(own, last.scope, lots)
  rival_is_beaten(own, last.best.pots, last.seen, max_diameter)
}

proof fn first_lots_need_no_more(bands: [Band], lots: [Lot], done: Int) {
  require 0 <= done <= lots.size
  claim total_need(bands, lots[..done]) <= total_need(bands, lots)
  claim if every band in bands {
    every at in done..lots.size { not band.holds(lots[at]) }
  } {
    total_need(bands, lots[..done]) == total_need(bands, lots)
  }

  decreases lots.size - done

  if done == lots.size { return }
  first_lots_need_no_more(bands, lots, done + 1)
  bands_with_a_lot_more(bands, lots[..done], lots[done])
}

proof fn stretch_is_best(stretch: Stretch, rising: [Lot], to: Int) {
  require stretch.has_taken(rising, to) and stretch.floor <= to
  require every lot in rising { lot.clay == stretch.clay }
  require every at in stretch.done..rising.size { to < rising[at].most_size() }
  claim forms_need_at_most(stretch.pots, rising, stretch.floor, to)
  claim are_stacked(stretch.bands(), stretch.clay, stretch.floor, to)
  claim 0 <= stretch.pots <= total_need(stretch.bands(), rising)

  (sweeps, seen) = (stretch.sweeps.values(), rising[..stretch.done])
  sweeps_stack_up(sweeps, stretch.clay, stretch.floor, seen, to)
  first_lots_need_no_more(stretch.bands(), rising, stretch.done)
  prove every rival: Rival {
    if are_form_bands(rival.bands, rising, stretch.floor, to) {
      total_need(rival.bands, rising) <= stretch.pots
    }
  } by {
    first_lots_need_no_more(rival.bands, rising, stretch.done)
    sweeps_miss_nothing(sweeps, stretch.clay, stretch.floor, seen, rival.bands)
  }
}
