// The minimum vessel count: a number of pots that there must have been, at least.
import ./bands { Band, best_bands }
import ./finds { Fragment, Id }
import ./groups { Group, are_grouped, could_be_one_pot, groups_in }
import ./joins { Join, are_connected, groups_follow_chains, leader_of }
import ./lots { Lot, counted_together, lots_from, stand_for, was_found_in }
import ./measures { full_circle }
import ./register { Register }

part proofs/minimum
part proofs/pots

// One line of the working: the lots in a band, and how many pots it takes to hold them.
pub data Line { band: Band, lots: List<Lot>, pots: Size }

// A count as the page shows it, with what was counted and the working.
pub type Count {
  pub readonly lots: List<Lot>,
  pub readonly lines: List<Line>,
  pub readonly pots: Int,
}
  claim is_sound(@lines, @lots)
  claim @pots == @lines.sum(line => line.pots)

// Counts one layer's pots, or the whole storehouse's if no layer is given.
pub fn count_pots(groups: [Group], layer: Id?) -> Count {
  claim stand_for(result.lots, groups.flat_map(group => counted_together(group, layer)))

  lots = lots_from(groups, layer)
  lines = working_for(lots).sorted_by(line => line.band.clay)
  Count { lots, pots: lines.sum(line => line.pots), lines }
}

fn working_for(lots: [Lot]) -> List<Line> {
  claim is_sound(result, lots)

  // The search only proposes. Checking here that no pot is in two bands keeps it out of the proof.
  var lines = List<Line>()
  for band in best_bands(lots) {
    if lines.all(line => line.band.is_apart_from(band)) {
      held = lots.filter(lot => band.holds(lot))
      lines.push(Line { band, pots: pots_to_hold(held), lots: held })
    }
  }

  lines
}

pub spec fn is_sound(lines: [Line], lots: [Lot]) -> Bool {
  (every line in lines {
    line.lots == lots.filter(lot => line.band.holds(lot)) and is_forced(line.pots, line.lots)
  })
    and every later in 0..lines.size {
      every at in 0..later { lines[at].band.is_apart_from(lines[later].band) }
    }
}

// Lots need a pot if there are any, one for each circle of rim that they begin, and one for each of
// them that has over half a rim.
pub spec fn is_forced(pots: Int, lots: [Lot]) -> Bool {
  pots <= min(lots.size, 1)
    or (pots - 1) * full_circle < lots.sum(lot => lot.rim)
    or pots <= lots.count(lot => lot.is_over_half())
}

fn pots_to_hold(lots: [Lot]) -> Size {
  claim is_forced(result, lots)

  bands.Tally {
    lots: lots.size,
    rim: lots.sum(lot => lot.rim),
    over_half: lots.count(lot => lot.is_over_half()),
  }.pots()
}

// A pot as it may once have been, with the ids of the fragments that came from it.
pub spec data Pot { ids: List<Id> }

pub spec fn Pot.pieces(self, fragments: [Fragment]) -> [Fragment] {
  fragments.filter(it => @ids.has(it.id))
}

// Joins are taken as right, so a pot has all that's connected to any of its pieces, unless that
// group is impossible.
pub spec fn Pot.is_possible(self, fragments: [Fragment], joins: [Join]) -> Bool {
  could_be_one_pot(@pieces(fragments)) and every piece in fragments {
    group = connected_to(piece, fragments, joins)
    if @ids.has(piece.id) and could_be_one_pot(group) {
      every it in group { @ids.has(it.id) }
    }
  }
}

pub spec fn connected_to(piece: Fragment, fragments: [Fragment], joins: [Join]) -> [Fragment] {
  fragments.filter(it => are_connected(joins, piece.id, it.id))
}

// The pots are possible, and each fragment that was found in the layer came from one of them.
pub spec fn accounts_for(pots: [Pot], fragments: [Fragment], joins: [Join], layer: Id?) -> Bool {
  (every pot in pots { pot.is_possible(fragments, joins) }) and every it in fragments {
    if was_found_in(it, layer) {
      any pot in pots { pot.ids.has(it.id) }
    }
  }
}

// Whichever pots a layer's fragments really came from, there were no fewer than its count says.
pub proof fn count_is_never_too_high(register: Register, layer: Id?, pots: [Pot]) {
  require accounts_for(pots, register.fragments.values(), register.joins, layer)
  claim count_pots(groups_in(register), layer).pots <= pots.size

  groups = groups_in(register)
  count = count_pots(groups, layer)
  pots_hold_the_lots(pots, register.fragments.values(), register.joins, groups, layer, count.lots)
  lines_need_no_more(pots, count.lines, count.lots)
}
