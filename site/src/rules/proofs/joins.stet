part of joins

pub proof fn join_has_one_leader(joins: [Join], a: Int, b: Int) {
  require are_joined(joins, a, b)
  claim leader_of(joins, a) == leader_of(joins, b)

  earlier = joins[..joins.size - 1]
  if are_joined(earlier, a, b) { join_has_one_leader(earlier, a, b) }
}

proof fn chain_has_one_leader(joins: [Join], chain: Chain, a: Int, b: Int) {
  require chain.leads(joins, a, b)
  claim leader_of(joins, a) == leader_of(joins, b)

  prove every i in 0..chain.ids.size { leader_of(joins, chain.ids[i]) == leader_of(joins, a) } by {
    if i > 0 { join_has_one_leader(joins, chain.ids[i - 1], chain.ids[i]) }
  }
}

// If the earlier joins don't connect two fragments of a group, the chain crosses the last join.
spec fn chain_between(joins: [Join], a: Int, b: Int) -> Chain {
  if joins.size == 0 { return Chain { ids: [a] } }
  earlier = joins[..joins.size - 1]
  if leader_of(earlier, a) == leader_of(earlier, b) { return chain_between(earlier, a, b) }
  (near, far) = ends_from(earlier, joins[joins.size - 1].pair, a)
  Chain { ids: chain_between(earlier, a, near).ids + chain_between(earlier, far, b).ids }
}

// A pair's two ends, beginning with the one that's in the same group as `id`.
spec fn ends_from(joins: [Join], pair: Pair, id: Int) -> (Int, Int) {
  if leader_of(joins, id) == leader_of(joins, pair.first) { return (pair.first, pair.second) }
  (pair.second, pair.first)
}

proof fn one_leader_has_chain(joins: [Join], a: Int, b: Int) {
  require leader_of(joins, a) == leader_of(joins, b)
  claim chain_between(joins, a, b).leads(joins, a, b)

  if joins.size == 0 { return }
  earlier = joins[..joins.size - 1]
  if leader_of(earlier, a) == leader_of(earlier, b) {
    one_leader_has_chain(earlier, a, b)
  } else {
    (near, far) = ends_from(earlier, joins[joins.size - 1].pair, a)
    one_leader_has_chain(earlier, a, near)
    one_leader_has_chain(earlier, far, b)
  }
}

// If `others` connect the ends of every join, they connect each fragment to its leader.
proof fn leader_stays_in_reach(joins: [Join], others: [Join], id: Int) {
  require every it in joins {
    leader_of(others, it.pair.first) == leader_of(others, it.pair.second)
  }

  claim leader_of(others, leader_of(joins, id)) == leader_of(others, id)

  if joins.size == 0 { return }
  (earlier, pair) = (joins[..joins.size - 1], joins[joins.size - 1].pair)
  leader_stays_in_reach(earlier, others, id)
  leader_stays_in_reach(earlier, others, pair.first)
  leader_stays_in_reach(earlier, others, pair.second)
}

// Of any selection of the joins, only those in a fragment's own group decide its leader.
pub proof fn other_groups_dont_matter(selected: [Join], joins: [Join], leader: Int, id: Int) {
  require every it in selected {
    leader_of(joins, it.pair.first) == leader_of(joins, it.pair.second)
  }

  require leader_of(joins, id) == leader
  claim leader_of(selected.filter(it => leader_of(joins, it.pair.first) == leader), id)
    == leader_of(selected, id)

  if selected.size == 0 { return }
  (earlier, pair) = (selected[..selected.size - 1], selected[selected.size - 1].pair)
  other_groups_dont_matter(earlier, joins, leader, id)
  if leader_of(joins, pair.first) == leader {
    other_groups_dont_matter(earlier, joins, leader, pair.first)
    other_groups_dont_matter(earlier, joins, leader, pair.second)
  } else {
    leader_stays_in_reach(earlier, joins, id)
    leader_stays_in_reach(earlier, joins, pair.first)
    leader_stays_in_reach(earlier, joins, pair.second)
  }
}

// When a join is removed, each fragment of its group stays with one of its two ends.
pub proof fn removal_leaves_two_sides(joins: [Join], rest: [Join], pair: Pair, id: Int) {
  require rest == joins.filter(it => it.pair != pair)
  require leader_of(joins, id) == leader_of(joins, pair.first)
  claim is_with_an_end(rest, pair, id)

  one_leader_has_chain(joins, pair.first, id)
  ids = chain_between(joins, pair.first, id).ids
  prove every i in 0..ids.size { is_with_an_end(rest, pair, ids[i]) } by {
    if i > 0 and ids[i] != pair.first and ids[i] != pair.second {
      join_has_one_leader(rest, ids[i - 1], ids[i])
    }
  }
}

pub spec fn is_with_an_end(joins: [Join], pair: Pair, id: Int) -> Bool {
  leader_of(joins, id) == leader_of(joins, pair.first)
    or leader_of(joins, id) == leader_of(joins, pair.second)
}

// Whatever the two ends of each join have in common, a whole group has in common.
pub proof fn group_shares_label(joins: [Join], a: Int, b: Int, label: fn(Int) -> Int) {
  require every it in joins { label(it.pair.first) == label(it.pair.second) }
  require leader_of(joins, a) == leader_of(joins, b)
  claim label(a) == label(b)

  one_leader_has_chain(joins, a, b)
  ids = chain_between(joins, a, b).ids
  prove every i in 0..ids.size { label(ids[i]) == label(a) }
}
