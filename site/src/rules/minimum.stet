// The minimum vessel count: a number of pots that there must have been, at least.
import ./bands {
  Band, Rival, Tally, are_apart, best_bands, no_bands_need_more, pots_needed, total_need,
}
import ./finds { Fragment, Id }
import ./groups { Group, are_grouped, could_be_one_pot, groups_in }
import ./joins { Join, are_connected, groups_follow_chains, leader_of }
import ./lots { Lot, counted_together, lots_from, stand_for, was_found_in }
import ./measures { diameter_tolerance, full_circle, max_diameter }
import ./register { Register }

part proofs/minimum
part proofs/pots

// One line of the working: the lots in a band, and how many pots it takes to hold them.
pub data Line { band: Band, lots: List<Lot>, pots: Size }

// A count as the page shows it, with what was counted and the working.
pub type Count {
  pub readonly lots: List<Lot>,
  pub readonly lines: List<Line>,
  pub readonly pots: Int,
}
  claim is_sound(@lines, @lots)
  claim @pots == @lines.sum(line => line.pots)
  // It's as high as the method can make it, whichever bands are chosen.
  claim no_bands_need_more(@pots, @lots)

// Counts one layer's pots, or the whole storehouse's if no layer is given.
pub fn count_pots(groups: [Group], layer: Id?) -> Count {
  claim stand_for(result.lots, groups.flat_map(group => counted_together(group, layer)))

  count_lots(lots_from(groups, layer))
}

// Counts the pots of one form, from its own vessels and single pieces alone.
pub fn count_form(lots: [Lot], form: Id) -> Count {
  claim result.lots == lots.filter(lot => lot.form == form)

  count_lots(lots.filter(lot => lot.form == form))
}

fn count_lots(take lots: List<Lot>) -> Count {
  claim result.lots == old lots

  lines = working_for(lots).sorted_by(line => line.band.clay)
  var pots = 0
  for line in lines { pots += line.pots }
  Count { lots, lines, pots }
}

fn working_for(lots: [Lot]) -> List<Line> {
  claim is_sound(result, lots) and no_bands_need_more(result.sum(line => line.pots), lots)

  best_bands(lots).map(band => line_for(band, lots))
}

// Each line has its band's lots and the pots that they need, and no pot could be in two of the
// bands.
pub spec fn is_sound(lines: [Line], lots: [Lot]) -> Bool {
  (every line in lines {
    line.lots == lots.filter(lot => line.band.holds(lot)) and line.pots == pots_needed(line.lots)
  })
    and every later in 0..lines.size {
      every at in 0..later { lines[at].band.is_apart_from(lines[later].band) }
    }
}

fn line_for(band: Band, lots: [Lot]) -> Line {
  claim result.band == band and result.lots == lots.filter(lot => band.holds(lot))
  claim result.pots == pots_needed(result.lots) and result.pots == band.needs(lots)

  held = lots.filter(lot => band.holds(lot))
  tally = Tally {
    lots: held.size,
    rim: held.sum(lot => lot.rim),
    over_half: held.count(lot => lot.is_over_half()),
  }

  Line { band, lots: held, pots: tally.pots() }
}

// A pot as it may once have been, with the ids of the fragments that came from it.
pub spec data Pot { ids: List<Id> }

pub spec fn Pot.pieces(self, fragments: [Fragment]) -> [Fragment] {
  fragments.filter(it => @ids.has(it.id))
}

// Joins are taken as right, so a pot has all that's connected to any of its pieces, unless that
// group is impossible.
pub spec fn Pot.is_possible(self, fragments: [Fragment], joins: [Join]) -> Bool {
  could_be_one_pot(@pieces(fragments)) and every piece in fragments {
    group = connected_to(piece, fragments, joins)
    if @ids.has(piece.id) and could_be_one_pot(group) {
      every it in group { @ids.has(it.id) }
    }
  }
}

pub spec fn connected_to(piece: Fragment, fragments: [Fragment], joins: [Join]) -> [Fragment] {
  fragments.filter(it => are_connected(joins, piece.id, it.id))
}

// The pots are possible, and each fragment that was found in the layer came from one of them.
pub spec fn accounts_for(pots: [Pot], fragments: [Fragment], joins: [Join], layer: Id?) -> Bool {
  (every pot in pots { pot.is_possible(fragments, joins) }) and every it in fragments {
    if was_found_in(it, layer) {
      any pot in pots { pot.ids.has(it.id) }
    }
  }
}

// Whichever pots a layer's fragments really came from, there were no fewer than its count says.
pub proof fn count_is_never_too_high(register: Register, layer: Id?, pots: [Pot]) {
  require accounts_for(pots, register.fragments.values(), register.joins, layer)
  claim count_pots(groups_in(register), layer).pots <= pots.size

  groups = groups_in(register)
  count = count_pots(groups, layer)
  pots_hold_the_lots(pots, register.fragments.values(), register.joins, groups, layer, count.lots)
  lines_need_no_more(pots, count.lines, count.lots)
}

// Of those pots, no fewer were of a form than that form's count says.
pub proof fn form_count_is_never_too_high(register: Register, layer: Id?, form: Id, pots: [Pot]) {
  spec fragments = register.fragments.values()

  require accounts_for(pots, fragments, register.joins, layer)

  claim count_form(lots_from(groups_in(register), layer), form).pots
    <= pots.count(pot => pot.has_form(form, fragments))

  groups = groups_in(register)
  lots = lots_from(groups, layer)
  lists = groups.flat_map(group => counted_together(group, layer))
  count = count_form(lots, form)
  pots_hold_the_lots(pots, fragments, register.joins, groups, layer, lots)
  prove every pot in pots {
    every at in 0..lots.size {
      if pot.has(lots[at]) and lots[at].form == form { pot.has_form(form, fragments) }
    }
  } by {
    pot_has_its_lots_form(pot, fragments, lots[at], lists[at], form)
  }

  pots_of_a_form_hold_its_lots(pots, fragments, lots, form)
  lines_need_no_more(pots.filter(pot => pot.has_form(form, fragments)), count.lines, count.lots)
}

pub spec fn Pot.has_form(self, form: Id, fragments: [Fragment]) -> Bool {
  any it in fragments { @ids.has(it.id) and it.form == form }
}

// Fragments that differ in clay, in form, or by over 2 cm of diameter, are never counted as one
// pot. So a layer that has any fragment has a pot, and it has one for each of its clays.
pub proof fn unlike_pieces_all_count(register: Register, layer: Id?, pieces: [Fragment]) {
  require every it in pieces {
    register.fragments.values().has(it) and was_found_in(it, layer)
  }

  require every later in 0..pieces.size {
    every at in 0..later { are_unlike(pieces[at], pieces[later]) }
  }

  claim count_pots(groups_in(register), layer).pots >= pieces.size

  groups = groups_in(register)
  count = count_pots(groups, layer)
  prove every it in pieces { band_around(it).needs(count.lots) >= 1 } by {
    piece_needs_a_pot(it, register.fragments.values(), register.joins, groups, layer, count.lots)
  }

  rival = Rival { bands: pieces.map(it => band_around(it)) }
  prove are_apart(rival.bands)

  // A band round each piece needs this many pots, and the count beats any rival.
  prove total_need(rival.bands, count.lots) >= pieces.size
}

pub spec fn are_unlike(a: Fragment, b: Fragment) -> Bool {
  a.clay != b.clay
    or (a.form is not none and b.form is not none and a.form != b.form)
    or (a.part is :rim(one)
      and b.part is :rim(other)
      and (one.diameter - other.diameter).abs() > 20)
}

// With no forms recorded, every pot comes from a band for all forms, as before there were any.
pub proof fn no_forms_change_no_count(register: Register, layer: Id?) {
  require every _, it in register.fragments { it.form is none }
  claim every line in count_pots(groups_in(register), layer).lines {
    line.band.form is none or line.pots == 0
  }

  groups = groups_in(register)
  count = count_pots(groups, layer)
  lists_are_recorded(groups, register.fragments.values(), register.joins, layer)
  prove every at in 0..count.lots.size { count.lots[at].form is none }
}

// Fragments that could all be one pot never count as two. This also shows that there are pots which
// meet `accounts_for`, without which `count_is_never_too_high` would say nothing.
pub proof fn one_pot_counts_once(register: Register, layer: Id?) {
  require could_be_one_pot(register.fragments.values())
  claim count_pots(groups_in(register), layer).pots <= 1

  fragments = register.fragments.values()
  pot = Pot { ids: fragments.map(it => it.id) }
  prove pot.pieces(fragments) == fragments
  count_is_never_too_high(register, layer, [pot])
}
