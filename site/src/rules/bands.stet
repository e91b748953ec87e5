// A band is a clay and a range of pot sizes. No pot is in two bands that are apart, so the pots
// that each of them needs can be added up. Fixed classes of diameter wouldn't do, since a pot whose
// pieces measure 19 and 20 cm could fall on both sides of a boundary, and be counted twice.
import ./finds { Id }
import ./lots { Lot }
import ./measures { full_circle }

pub data Band { clay: Id, from: Int, to: Int }

// Whether the lot's pot has to be in this band.
pub fn Band.holds(self, lot: Lot) -> Bool {
  lot.clay == @clay and @from <= lot.least_size() and lot.most_size() <= @to
}

pub fn Band.is_apart_from(self, other: Band) -> Bool {
  @clay != other.clay or @to < other.from or other.to < @from
}

pub data Tally { lots: Int = 0, rim: Int = 0, over_half: Int = 0 }

pub fn Tally.pots(self) -> Int {
  max(min(@lots, 1), max(@rim.ceil_div(full_circle), @over_half))
}

fn Tally.add(edit self, lot: Lot) {
  @lots += 1
  @rim += lot.rim
  if lot.is_over_half() { @over_half += 1 }
}

// Finds the bands that need the most pots between them.
pub fn best_bands(lots: [Lot]) -> List<Band> {
  var found = List<Band>()
  for clay, of_clay in lots.group_by(lot => lot.clay) {
    // A lot with no rim could be from any pot of its clay, so it only counts if there's no other.
    with_rims = of_clay.filter(lot => lot.diameters is not none)
    found.append(best_for_clay(clay, if with_rims.is_empty() { of_clay } else { with_rims }))
  }

  found
}

// Of two choices that need as many pots, the one that takes in more lots explains the count better.
data Choice { bands: List<Band> = [], pots: Int = 0, lots: Int = 0, up_to: Int = Int.min_value() }

// Goes up through the sizes, and keeps the best choice that ends at or below each one.
fn best_for_clay(clay: Id, lots: [Lot]) -> List<Band> {
  largest_first = lots.sorted_by(lot => -lot.least_size())
  var choices: List<Choice> = [Choice {}], best = Choice {}
  for to in Set.of(lots.map(lot => lot.most_size()).sorted()) {
    var tally = Tally {}
    for lot in largest_first {
      if lot.most_size() > to { continue }
      tally.add(lot)
      from = lot.least_size()
      below = choices[choices.partition_point(it => it.up_to < from) - 1]
      (pots, held) = (below.pots + tally.pots(), below.lots + tally.lots)
      if (pots, held) > (best.pots, best.lots) {
        best = Choice { bands: below.bands + [Band { clay, from, to }], pots, lots: held }
      }
    }

    choices.push(Choice { ..best, up_to: to })
  }

  best.bands
}
