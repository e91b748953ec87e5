part of groups

proof fn each_leader_makes_a_group(
  fragments: [Fragment],
  joins: [Join],
  pieces_by_leader: Map<Size, List<Fragment>>,
  joins_by_leader: Map<Size, List<Join>>,
) {
  require are_between(joins, fragments) and rims_fit(fragments, joins)
  require every leader, pieces in pieces_by_leader {
    pieces == fragments.filter(it => leader_of(joins, it.id) == leader)
  }

  require every leader, own in joins_by_leader {
    own == joins.filter(it => leader_of(joins, it.pair.first) == leader)
  }

  require every it in joins { joins_by_leader.has(leader_of(joins, it.pair.first)) }
  claim every leader, pieces in pieces_by_leader {
    own = joins_by_leader.get(leader) else []
    own == joins.filter(it => leader_of(joins, it.pair.first) == leader)
      and pieces.sum(it => it.rim_share()) <= full_circle
      and are_between(own, pieces)
      and every it in pieces { leader_of(own, it.id) == leader }
  } by {
    leader_makes_a_group(fragments, joins, leader, pieces, joins_by_leader.get(leader) else [])
  }
}

proof fn leader_makes_a_group(
  fragments: [Fragment],
  joins: [Join],
  leader: Size,
  pieces: [Fragment],
  own: [Join],
) {
  require are_between(joins, fragments) and rims_fit(fragments, joins)
  require pieces == fragments.filter(it => leader_of(joins, it.id) == leader)
  require own == joins.filter(it => leader_of(joins, it.pair.first) == leader)
  claim pieces.sum(it => it.rim_share()) <= full_circle
  claim are_between(own, pieces)
  claim every it in pieces { leader_of(own, it.id) == leader }

  prove pieces.sum(it => it.rim_share()) == rim_total(fragments, joins, leader)

  ends_share_a_leader(joins)
  prove every it in pieces { leader_of(own, it.id) == leader } by {
    other_groups_dont_matter(joins, joins, leader, it.id)
  }
}

proof fn ends_share_a_leader(joins: [Join]) {
  claim every it in joins {
    leader_of(joins, it.pair.first) == leader_of(joins, it.pair.second)
  }
}

proof fn own_joins_connect_alike(group: Group, joins: [Join], keeps: fn(Join) -> Bool) {
  require group.joins == joins.filter(it => leader_of(joins, it.pair.first) == group.leader)
  require every it in group.pieces { leader_of(joins, it.id) == group.leader }
  claim connect_alike(group.joins.filter(keeps), joins.filter(keeps), group.pieces)

  (own, all) = (group.joins.filter(keeps), joins.filter(keeps))
  ends_share_a_leader(joins)
  filters_commute(joins, it => leader_of(joins, it.pair.first) == group.leader, keeps)
  prove every it in group.pieces { leader_of(own, it.id) == leader_of(all, it.id) } by {
    other_groups_dont_matter(all, joins, group.leader, it.id)
  }

  leaders_follow_chains(own, group.pieces)
}

proof fn leaders_follow_chains(joins: [Join], pieces: [Fragment]) {
  claim every a in pieces {
    every b in pieces {
      are_connected(joins, a.id, b.id) == (leader_of(joins, a.id) == leader_of(joins, b.id))
    }
  } by {
    groups_follow_chains(joins, a.id, b.id)
  }
}

proof fn each_part_has_a_piece(parts: [Group], pieces: [Fragment], joins: [Join]) {
  require are_grouped(parts, pieces, joins)
  claim every part in parts {
    any it in pieces { leader_of(joins, it.id) == part.leader }
  }
}

proof fn one_part_means_connected(parts: [Group], pieces: [Fragment], joins: [Join]) {
  require are_grouped(parts, pieces, joins) and pieces.size > 0
  claim (parts.size == 1) == connect_all(joins, pieces)

  leaders_follow_chains(joins, pieces)
  if parts.size > 1 { prove parts[0].leader != parts[1].leader }
}

proof fn removal_leaves_one_part_or_two(group: Group, pair: Pair, parts: [Group]) {
  spec rest = group.joins.filter(join => join.pair != pair)

  require are_grouped(parts, group.pieces, rest)

  claim if any join in group.joins { join.pair == pair } {
    parts.size == if are_connected(rest, pair.first, pair.second) { 1 } else { 2 }
  }

  if not group.joins.any(join => join.pair == pair) { return }
  groups_follow_chains(rest, pair.first, pair.second)
  each_part_has_a_piece(parts, group.pieces, rest)
  prove every it in group.pieces { joins.is_with_an_end(rest, pair, it.id) } by {
    removal_leaves_two_sides(group.joins, rest, pair, it.id)
  }

  (one, other) = (leader_of(rest, pair.first), leader_of(rest, pair.second))
  prove every part in parts { part.leader == one or part.leader == other }
  if parts.size > 1 { prove parts[0].leader != parts[1].leader }
  if parts.size > 2 {
    prove parts[2].leader != parts[0].leader and parts[2].leader != parts[1].leader
  }
}

proof fn filters_commute(joins: [Join], one: fn(Join) -> Bool, other: fn(Join) -> Bool) {
  claim joins.filter(one).filter(other) == joins.filter(other).filter(one)

  if joins.size > 0 { filters_commute(joins[..joins.size - 1], one, other) }
}
