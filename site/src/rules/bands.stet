// A band is a clay, a range of pot sizes, and either one form or all of them. No pot is in two
// bands that are apart, so the pots that each of them needs can be added up. Fixed classes of
// diameter wouldn't do, since a pot whose pieces measure 19 and 20 cm could fall on both sides of a
// boundary, and be counted twice.
import ./finds { Id }
import ./lots { Lot }
import ./measures { diameter_tolerance, full_circle, max_diameter }

part stretches
part sweeps
part proofs/bands
part proofs/stretches
part proofs/sweeps

// With no form, it's for all of them, and for the lots that have none.
pub data Band { clay: Id, form: Id? = none, from: Int, to: Int }

// Whether the lot's pot has to be in this band.
pub fn Band.holds(self, lot: Lot) -> Bool {
  claim if lot.diameters is some(span) {
    result
      == (lot.clay == @clay
        and (@form is none or lot.form == @form)
        and span.narrowest <= @to
        and span.widest >= @from + diameter_tolerance)
  }

  lot.clay == @clay
    and (@form is none or lot.form == @form)
    and @from <= lot.least_size()
    and lot.most_size() <= @to
}

pub fn Band.is_apart_from(self, other: Band) -> Bool {
  claim result
    != (@clay == other.clay
      and (@form is none or other.form is none or @form == other.form)
      and @from <= other.to
      and other.from <= @to)

  are_two_forms = @form is not none and other.form is not none and @form != other.form
  @clay != other.clay or are_two_forms or @to < other.from or other.to < @from
}

pub data Tally { lots: Int = 0, rim: Int = 0, over_half: Int = 0 }

pub fn Tally.pots(self) -> Int {
  max(min(@lots, 1), max(@rim.ceil_div(full_circle), @over_half))
}

fn Tally.add(edit self, lot: Lot) {
  @lots += 1
  @rim += lot.rim
  if lot.is_over_half() { @over_half += 1 }
}

// Lots need a pot if there are any, one for each circle of rim that they begin, and one for each of
// them that has over half a rim.
pub spec fn pots_needed(lots: [Lot]) -> Int {
  circles_begun = (lots.sum(lot => lot.rim) + full_circle - 1) / full_circle
  max(min(lots.size, 1), max(circles_begun, lots.count(lot => 2 * lot.rim > full_circle)))
}

pub spec fn Band.needs(self, lots: [Lot]) -> Int {
  opaque

  claim result >= 0

  pots_needed(lots.filter(lot => @holds(lot)))
}

pub spec fn total_need(bands: [Band], lots: [Lot]) -> Int { bands.sum(band => band.needs(lots)) }

pub spec fn are_apart(bands: [Band]) -> Bool {
  every later in 0..bands.size {
    every at in 0..later { bands[at].is_apart_from(bands[later]) }
  }
}

pub spec data Rival { bands: List<Band> }

pub spec fn no_bands_need_more(pots: Int, lots: [Lot]) -> Bool {
  every rival: Rival {
    if are_apart(rival.bands) { total_need(rival.bands, lots) <= pots }
  }
}

pub spec fn are_best(bands: [Band], lots: [Lot]) -> Bool {
  are_apart(bands) and no_bands_need_more(total_need(bands, lots), lots)
}

// Finds the bands that need the most pots between them.
pub fn best_bands(lots: [Lot]) -> List<Band> {
  claim are_best(result, lots)

  var found = List<Band>()
  by_clay = lots.group_by(lot => lot.clay)
  clays = by_clay.keys()
  for at, clay in clays {
    // No band has two clays, so the best for each of them are the best for all.
    invariant are_best_for(clays[..at], found, lots)

    telling = telling_lots(by_clay[clay])
    more = best_for_clay(clay, telling)
    proof best_of_clays_add_up(lots, clays[..at], found, clay, telling, more)
    found.append(more)
  }

  proof best_for_every_clay(lots, clays, found)
  found
}

// A lot with no rim could be from any pot of its clay and its form, so it only counts if no such
// pot has a measured rim. The largest come first.
fn telling_lots(of_clay: [Lot]) -> List<Lot> {
  proved require every lot in of_clay { lot.clay == of_clay[0].clay }
  claim need_the_same(result, of_clay) and are_largest_first(result)
  claim every lot in result { of_clay.has(lot) }

  with_rims = of_clay.filter(lot => lot.diameters is not none)
  measured_forms = Set.of(with_rims.map(lot => lot.form))
  telling = of_clay.filter(lot => {
    lot.diameters is not none or (lot.form is not none and not measured_forms.has(lot.form))
  })

  proof rimless_lots_add_nothing(of_clay, measured_forms)
  largest_first(if with_rims.is_empty() { of_clay } else { telling })
}

fn largest_first(lots: [Lot]) -> List<Lot> {
  claim need_the_same(result, lots) and are_largest_first(result)
  claim every lot in result { lots.has(lot) }

  sorted = lots.sorted_by(lot => -lot.least_size())
  proof order_changes_no_need(sorted, lots)
  sorted
}

// Of two choices that need as many pots, the one that takes in more lots explains the count better.
data Choice { bands: List<Band> = [], pots: Int = 0, lots: Int = 0, up_to: Int = Int.min_value() }

// Goes up through the sizes, and keeps the best choice that ends at or below each one.
fn best_for_clay(clay: Id, lots: [Lot]) -> List<Band> {
  proved require are_largest_first(lots) and every lot in lots { lot.clay == clay }
  claim are_best(result, lots) and every band in result { band.clay == clay }

  sizes = upper_ends(lots)
  var choices: List<Choice> = [Choice {}]
  rising = lots.sorted_by(lot => lot.most_size())
  var stretches: List<Stretch> = [Stretch { clay, floor: Int.min_value() }]
  proof no_lots_need_no_pots(lots)
  for at, to in sizes {
    invariant choices.size == at + 1 and are_kept_so_far(choices, clay, lots)
    invariant are_above(stretches, choices, clay, rising, choices[at].up_to)

    for_all_forms = best_up_to(to, clay, lots, choices)
    best = try_stretches(for_all_forms, clay, rising, choices, edit stretches)
    proof order_changes_no_choice(best, clay, rising, lots)
    proof trials_miss_nothing(for_all_forms.pots, best.pots, choices, clay, lots, rising, to)
    choices.push(best)
  }

  proof last_choice_is_best(choices[sizes.size], clay, lots)
  choices[sizes.size].bands
}

// The sizes at which it's worth ending a band, smallest first.
fn upper_ends(lots: [Lot]) -> List<Int> {
  claim every lot in lots { result.has(lot.most_size()) }
  claim every later in 0..result.size {
    every at in 0..later { result[at] <= result[later] }
  }

  Set.of(lots.map(lot => lot.most_size())).keys().sorted()
}

// Tries each band for all forms that ends at this size, on top of the best choice that's below it.
fn best_up_to(to: Int, clay: Id, lots: [Lot], choices: [Choice]) -> Choice {
  proved require are_largest_first(lots) and every lot in lots { lot.clay == clay }
  proved require choices.size > 0 and are_kept_so_far(choices, clay, lots)
  proved require is_next_size(choices[choices.size - 1].up_to, to, lots)
  claim result.up_to == to and result.is_valid(clay, lots)
  claim every last in 0..lots.size { has_tried(result.pots, lots, last, to) }

  var best = Choice { ..choices[choices.size - 1], up_to: to }, tally = Tally {}
  for at, lot in lots {
    invariant tally.is_of(fitting(lots[..at], to))

    // The best choice's bands do need its pots, and no choice that's been tried needs more.
    invariant best.up_to == to
      and best.is_valid(clay, lots)
      and every last in 0..at { has_tried(best.pots, lots, last, to) }

    if lot.most_size() > to { continue }
    tally.add(lot)
    from = lot.least_size()
    position = choices.partition_point(it => it.up_to < from) - 1
    below = choices[position]
    (pots, held) = (below.pots + tally.pots(), below.lots + tally.lots)
    prove pots == below.pots + pots_needed(fitting(lots[..at + 1], to))
    proof trial_is_counted(choices, position, clay, lots, at, to, pots)
    proof trials_stay_counted(lots, at, to, best.pots, pots)
    if (pots, held) > (best.pots, best.lots) {
      band = Band { clay, from, to }
      best = Choice { bands: below.bands + [band], pots, lots: held, up_to: to }
      proof trial_is_valid(below, best, band, lots, at)
    }
  }

  best
}
