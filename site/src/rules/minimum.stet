// The minimum vessel count: a number of pots that there must have been, at least.
import ./bands { Band, best_bands }
import ./finds { Id }
import ./groups { Group }
import ./lots { Lot, counted_together, lots_from, stand_for }
import ./measures { Diameter, diameter_tolerance, full_circle }

part proofs/minimum

// One line of the working: the lots in a band, and how many pots it takes to hold them.
pub data Line { band: Band, lots: List<Lot>, pots: Size }

// A count as the page shows it, with what was counted and the working.
pub type Count {
  pub readonly lots: List<Lot>,
  pub readonly lines: List<Line>,
  pub readonly pots: Int,
}
  claim is_sound(@lines, @lots)
  claim @pots == @lines.sum(line => line.pots)

// Counts one layer's pots, or the whole storehouse's if no layer is given.
pub fn count_pots(groups: [Group], layer: Id?) -> Count {
  claim stand_for(result.lots, groups.flat_map(group => counted_together(group, layer)))

  lots = lots_from(groups, layer)
  lines = working_for(lots).sorted_by(line => line.band.clay)
  Count { lots, pots: lines.sum(line => line.pots), lines }
}

// A pot as it may once have been, with the lots that came from it.
pub spec data Pot { clay: Id, size: Diameter, lots: List<Lot> }

// A pot has one clay and one circle of rim, all of which measures within the tolerance of its size.
pub spec fn Pot.is_possible(self) -> Bool {
  @lots.sum(lot => lot.rim) <= full_circle and every lot in @lots {
    lot.clay == @clay
      and if lot.diameters is some(span) {
        @size <= span.narrowest and span.widest <= @size + diameter_tolerance
      }
  }
}

pub spec fn accounts_for(pots: [Pot], lots: [Lot]) -> Bool {
  is_permutation(pots.flat_map(pot => pot.lots), lots) and every pot in pots { pot.is_possible() }
}

fn working_for(lots: [Lot]) -> List<Line> {
  claim is_sound(result, lots)

  // The search only proposes. Checking here that no pot is in two bands keeps it out of the proof.
  var lines = List<Line>()
  for band in best_bands(lots) {
    if lines.all(line => line.band.is_apart_from(band)) {
      held = lots.filter(lot => band.holds(lot))
      lines.push(Line { band, pots: pots_to_hold(held), lots: held })
    }
  }

  lines
}

pub spec fn is_sound(lines: [Line], lots: [Lot]) -> Bool {
  (every line in lines {
    line.lots == lots.filter(lot => line.band.holds(lot)) and is_forced(line.pots, line.lots)
  })
    and every later in 0..lines.size {
      every at in 0..later { lines[at].band.is_apart_from(lines[later].band) }
    }
}

// Lots need a pot if there are any, one for each circle of rim that they begin, and one for each of
// them that has over half a rim.
pub spec fn is_forced(pots: Int, lots: [Lot]) -> Bool {
  pots <= min(lots.size, 1)
    or (pots - 1) * full_circle < lots.sum(lot => lot.rim)
    or pots <= lots.count(lot => lot.is_over_half())
}

fn pots_to_hold(lots: [Lot]) -> Size {
  claim is_forced(result, lots)

  bands.Tally {
    lots: lots.size,
    rim: lots.sum(lot => lot.rim),
    over_half: lots.count(lot => lot.is_over_half()),
  }.pots()
}

// However the lots were really shared among pots, there were no fewer pots than the count says.
pub proof fn count_is_never_too_high(lots: [Lot], lines: [Line], pots: [Pot]) {
  require is_sound(lines, lots) and accounts_for(pots, lots)
  claim lines.sum(line => line.pots) <= pots.size

  prove every line in lines { line.pots <= pots_in(line.band, pots) } by {
    band_has_enough_pots(lots, line.band, line.pots, pots)
  }

  bands_share_no_pot(lines, pots)
}
