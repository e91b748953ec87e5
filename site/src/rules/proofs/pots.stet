// Pots that account for a layer's fragments also hold its lots.
part of minimum

spec fn Pot.has(self, lot: Lot) -> Bool { @ids.has(lot.first_piece) }

spec fn Pot.rim_of(self, pieces: [Fragment]) -> Int {
  claim result >= 0

  pieces.sum(it => if @ids.has(it.id) { it.rim_share() } else { 0 })
}

spec fn Pot.rim_of_lots(self, lots: [Lot]) -> Int {
  lots.sum(lot => if @has(lot) { lot.rim } else { 0 })
}

spec fn Pot.has_only_alike(self, lots: [Lot]) -> Bool {
  every a in lots {
    every b in lots {
      if @has(a) and @has(b) { are_alike(a, b) }
    }
  }
}

spec fn are_alike(a: Lot, b: Lot) -> Bool {
  a.clay == b.clay
    and (a.form is none or b.form is none or a.form == b.form)
    and a.least_size() <= b.most_size()
}

spec fn cover(pots: [Pot], lots: [Lot]) -> Bool {
  every lot in lots {
    any pot in pots { pot.has(lot) }
  }
}

spec fn hold(pots: [Pot], lots: [Lot]) -> Bool {
  cover(pots, lots) and every pot in pots {
    pot.rim_of_lots(lots) <= full_circle and pot.has_only_alike(lots)
  }
}

// The list is of recorded fragments, and the pot has all of them or none.
spec fn Pot.keeps_whole(self, list: [Fragment], fragments: [Fragment]) -> Bool {
  every it in list {
    fragments.has(it) and @ids.has(it.id) == @ids.has(list[0].id)
  }
}

proof fn pots_hold_the_lots(
  pots: [Pot],
  fragments: [Fragment],
  joins: [Join],
  groups: [Group],
  layer: Id?,
  lots: [Lot],
) {
  spec lists = groups.flat_map(group => counted_together(group, layer))

  require accounts_for(pots, fragments, joins, layer)
  require are_grouped(groups, fragments, joins) and stand_for(lots, lists)

  claim hold(pots, lots)
  claim every pot in pots { lists.all(list => pot.keeps_whole(list, fragments)) }

  prove every pot in pots { lists.all(list => pot.keeps_whole(list, fragments)) } by {
    prove every group in groups {
      counted_together(group, layer).all(list => pot.keeps_whole(list, fragments))
    } by {
      vessel_is_kept_whole(pot, fragments, joins, group, layer)
    }
  }

  prove every pot in pots { pot.rim_of_lots(lots) <= full_circle } by {
    lots_have_their_lists_rim(pot, fragments, lots, lists)
    lists_repeat_no_rim(pot, groups, layer)
    groups_repeat_no_rim(pot, groups, fragments, joins)
  }

  prove every pot in pots { pot.has_only_alike(lots) } by {
    prove every i in 0..lots.size {
      every j in 0..lots.size {
        if pot.has(lots[i]) and pot.has(lots[j]) { are_alike(lots[i], lots[j]) }
      }
    } by {
      lots_of_a_pot_are_alike(pot, fragments, lots[i], lists[i], lots[j], lists[j])
    }
  }

  lists_reach_the_layer(groups, layer)
  prove every at in 0..lots.size {
    any pot in pots { pot.has(lots[at]) }
  } by {
    if lists[at].first_where(it => was_found_in(it, layer)) is some(found) {
      lists_are_recorded(groups, fragments, joins, layer)
    }
  }
}

// The pots that have a piece of a form are enough to hold that form's lots.
proof fn pots_of_a_form_hold_its_lots(pots: [Pot], fragments: [Fragment], lots: [Lot], form: Id) {
  require hold(pots, lots)
  require every pot in pots {
    every lot in lots {
      if pot.has(lot) and lot.form == form { pot.has_form(form, fragments) }
    }
  }

  claim hold(
    pots.filter(pot => pot.has_form(form, fragments)),
    lots.filter(lot => lot.form == form),
  )
}

proof fn pot_has_its_lots_form(
  pot: Pot,
  fragments: [Fragment],
  lot: Lot,
  list: [Fragment],
  form: Id,
) {
  require lot.stands_for(list) and pot.keeps_whole(list, fragments)
  claim if pot.has(lot) and lot.form == form { pot.has_form(form, fragments) }
}

proof fn lists_reach_the_layer(groups: [Group], layer: Id?) {
  claim every list in groups.flat_map(group => counted_together(group, layer)) {
    any it in list { was_found_in(it, layer) }
  }
}

proof fn lists_are_recorded(groups: [Group], fragments: [Fragment], joins: [Join], layer: Id?) {
  require are_grouped(groups, fragments, joins)
  claim every list in groups.flat_map(group => counted_together(group, layer)) {
    every it in list { fragments.has(it) }
  }
}

proof fn vessel_is_kept_whole(
  pot: Pot,
  fragments: [Fragment],
  joins: [Join],
  group: Group,
  layer: Id?,
) {
  require pot.is_possible(fragments, joins)
  require group.pieces == fragments.filter(it => leader_of(joins, it.id) == group.leader)
  claim counted_together(group, layer).all(list => pot.keeps_whole(list, fragments))

  prove every piece in group.pieces { connected_to(piece, fragments, joins) == group.pieces } by {
    prove every it in fragments {
      are_connected(joins, piece.id, it.id) == (leader_of(joins, it.id) == group.leader)
    } by {
      groups_follow_chains(joins, piece.id, it.id)
    }
  }
}

proof fn lots_of_a_pot_are_alike(
  pot: Pot,
  fragments: [Fragment],
  a: Lot,
  of_a: [Fragment],
  b: Lot,
  of_b: [Fragment],
) {
  require could_be_one_pot(pot.pieces(fragments))
  require pot.has(a) and a.stands_for(of_a) and pot.keeps_whole(of_a, fragments)
  require pot.has(b) and b.stands_for(of_b) and pot.keeps_whole(of_b, fragments)
  claim are_alike(a, b)
}

proof fn lots_have_their_lists_rim(
  pot: Pot,
  fragments: [Fragment],
  lots: [Lot],
  lists: [List<Fragment>],
) {
  require stand_for(lots, lists) and lists.all(list => pot.keeps_whole(list, fragments))
  claim pot.rim_of_lots(lots) == lists.sum(list => pot.rim_of(list))
  decreases lots.size

  if lots.size == 0 { return }
  last = lots.size - 1
  lots_have_their_lists_rim(pot, fragments, lots[..last], lists[..last])
  prove lots[last].stands_for(lists[last]) and pot.keeps_whole(lists[last], fragments)
}

proof fn lists_repeat_no_rim(pot: Pot, groups: [Group], layer: Id?) {
  claim groups.flat_map(group => counted_together(group, layer)).sum(list => pot.rim_of(list))
    <= groups.sum(group => pot.rim_of(group.pieces))

  if groups.size == 0 { return }
  (earlier, last) = (groups[..groups.size - 1], groups[groups.size - 1])
  lists_repeat_no_rim(pot, earlier, layer)
  group_lists_repeat_no_rim(pot, last, layer)
}

proof fn group_lists_repeat_no_rim(pot: Pot, group: Group, layer: Id?) {
  claim counted_together(group, layer).sum(list => pot.rim_of(list)) <= pot.rim_of(group.pieces)

  here = group.pieces.filter(it => was_found_in(it, layer))
  if here.size > 0 and could_be_one_pot(group.pieces) { return }
  singles_have_the_same_rim(pot, here, counted_together(group, layer))
}

proof fn singles_have_the_same_rim(pot: Pot, pieces: [Fragment], singles: [List<Fragment>]) {
  require singles.size == pieces.size and every at in 0..pieces.size { singles[at] == [pieces[at]] }
  claim singles.sum(list => pot.rim_of(list)) == pot.rim_of(pieces)
  decreases pieces.size

  last = pieces.size - 1
  if last >= 0 {
    singles_have_the_same_rim(pot, pieces[..last], singles[..last])
  }
}

proof fn groups_repeat_no_rim(pot: Pot, groups: [Group], fragments: [Fragment], joins: [Join]) {
  require are_grouped(groups, fragments, joins)
  claim groups.sum(group => pot.rim_of(group.pieces)) <= pot.rim_of(fragments)
  decreases groups.size

  if groups.size == 0 { return }
  (earlier, last) = (groups[..groups.size - 1], groups[groups.size - 1])
  others = fragments.filter(it => leader_of(joins, it.id) != last.leader)
  prove every group in earlier {
    group.pieces == others.filter(it => leader_of(joins, it.id) == group.leader)
  } by {
    group_outlasts_another(fragments, joins, group.leader, last.leader)
  }

  groups_repeat_no_rim(pot, earlier, others, joins)
}

proof fn group_outlasts_another(fragments: [Fragment], joins: [Join], kept: Int, gone: Int) {
  require kept != gone

  spec others = fragments.filter(it => leader_of(joins, it.id) != gone)
  claim others.filter(it => leader_of(joins, it.id) == kept)
    == fragments.filter(it => leader_of(joins, it.id) == kept)

  if fragments.size > 0 {
    group_outlasts_another(fragments[..fragments.size - 1], joins, kept, gone)
  }
}
