part of merging

// The record that stands for a piece after the merge.
spec fn heir(kept: Id, duplicate: Id, id: Int) -> Int {
  if id == duplicate { kept } else { id }
}

// A piece's old leader, if the duplicate's group is taken as part of the kept record's.
spec fn united_leader(joins: [Join], kept: Id, duplicate: Id, id: Int) -> Int {
  leader = leader_of(joins, id)
  if leader == leader_of(joins, duplicate) { leader_of(joins, kept) } else { leader }
}

proof fn merge_splits_nothing(
  merged: [Join],
  joins: [Join],
  kept: Id,
  duplicate: Id,
  a: Id,
  b: Id,
) {
  require kept != duplicate and are_merged(merged, joins, kept, duplicate)
  require leader_of(joins, a) == leader_of(joins, b)
  claim leader_of(merged, heir(kept, duplicate, a)) == leader_of(merged, heir(kept, duplicate, b))

  prove every it in joins {
    leader_of(merged, heir(kept, duplicate, it.pair.first))
      == leader_of(merged, heir(kept, duplicate, it.pair.second))
  } by {
    (first, second) = (heir(kept, duplicate, it.pair.first), heir(kept, duplicate, it.pair.second))
    if first != second { join_has_one_leader(merged, first, second) }
  }

  group_shares_label(joins, a, b, id => leader_of(merged, heir(kept, duplicate, id)))
}

proof fn merge_unites_no_others(
  merged: [Join],
  joins: [Join],
  kept: Id,
  duplicate: Id,
  a: Id,
  b: Id,
) {
  require kept != duplicate and are_merged(merged, joins, kept, duplicate)
  require leader_of(merged, a) == leader_of(merged, b)
  claim united_leader(joins, kept, duplicate, a) == united_leader(joins, kept, duplicate, b)

  prove every it in merged {
    united_leader(joins, kept, duplicate, it.pair.first)
      == united_leader(joins, kept, duplicate, it.pair.second)
  } by {
    // A join that's new was the duplicate's.
    if not are_joined(joins, it.pair.first, it.pair.second) {
      join_has_one_leader(joins, duplicate, it.pair.other_than(kept))
    }
  }

  group_shares_label(merged, a, b, id => united_leader(joins, kept, duplicate, id))
}

proof fn leaders_after_merge(merged: [Join], joins: [Join], kept: Id, duplicate: Id, a: Id, b: Id) {
  require kept != duplicate and are_merged(merged, joins, kept, duplicate)
  require a != duplicate and b != duplicate
  claim (leader_of(merged, a) == leader_of(merged, b))
    == (united_leader(joins, kept, duplicate, a) == united_leader(joins, kept, duplicate, b))

  if leader_of(merged, a) == leader_of(merged, b) {
    merge_unites_no_others(merged, joins, kept, duplicate, a, b)
  } else if leader_of(joins, a) == leader_of(joins, b) {
    merge_splits_nothing(merged, joins, kept, duplicate, a, b)
  } else {
    if leader_of(joins, a) == leader_of(joins, kept) {
      merge_splits_nothing(merged, joins, kept, duplicate, a, kept)
    }

    if leader_of(joins, b) == leader_of(joins, kept) {
      merge_splits_nothing(merged, joins, kept, duplicate, b, kept)
    }

    if leader_of(joins, a) == leader_of(joins, duplicate) {
      merge_splits_nothing(merged, joins, kept, duplicate, a, duplicate)
    }

    if leader_of(joins, b) == leader_of(joins, duplicate) {
      merge_splits_nothing(merged, joins, kept, duplicate, b, duplicate)
    }
  }
}

proof fn either_has_united_leader(joins: [Join], kept: Id, duplicate: Id, id: Id) {
  claim is_with_either(joins, kept, duplicate, id)
    == (united_leader(joins, kept, duplicate, id) == leader_of(joins, kept))

  // For each of the two records, to be connected to it is to share its leader.
  groups_follow_chains(joins, id, kept)
  groups_follow_chains(joins, id, duplicate)
}

pub proof fn merge_unites_two_groups(merged: [Join], joins: [Join], kept: Id, duplicate: Id) {
  require kept != duplicate and are_merged(merged, joins, kept, duplicate)
  claim unite_two_groups(merged, joins, kept, duplicate)
  claim every id: Id {
    id == duplicate or are_connected(merged, id, kept) == is_with_either(joins, kept, duplicate, id)
  }

  prove every a: Id {
    every b: Id {
      a == duplicate
        or b == duplicate
        or are_connected(merged, a, b)
          == if is_with_either(joins, kept, duplicate, a) {
            is_with_either(joins, kept, duplicate, b)
          } else {
            are_connected(joins, a, b)
          }
    }
  } by {
    if a != duplicate and b != duplicate {
      leaders_after_merge(merged, joins, kept, duplicate, a, b)
    }

    groups_follow_chains(merged, a, b)
  }
}

// Only the kept record's group can grow, so no other rim can be overfilled.
pub proof fn one_rim_decides(
  fragments: [Fragment],
  merged: [Join],
  joins: [Join],
  kept: Id,
  duplicate: Id,
) {
  require kept != duplicate and are_merged(merged, joins, kept, duplicate)
  require rims_fit(fragments, joins)
  claim rims_fit(fragments.filter(it => it.id != duplicate), merged)
    == (merged_rim(fragments, joins, kept, duplicate) <= full_circle)

  rest = fragments.filter(it => it.id != duplicate)
  own = leader_of(merged, kept)
  prove every it in fragments {
    it.id == duplicate
      or (leader_of(merged, it.id) == own) == is_with_either(joins, kept, duplicate, it.id)
  } by {
    if it.id != duplicate {
      leaders_after_merge(merged, joins, kept, duplicate, it.id, kept)
    }

    either_has_united_leader(joins, kept, duplicate, it.id)
  }

  prove rim_total(rest, merged, own) == merged_rim(fragments, joins, kept, duplicate)
  prove every leader: Int {
    leader == own or rim_total(rest, merged, leader) <= full_circle
  } by {
    if leader != own
        and rest.first_where(it => leader_of(merged, it.id) == leader) is some(member) {
      spec was = leader_of(joins, member.id)
      prove every it in fragments {
        if it.id != duplicate and leader_of(merged, it.id) == leader {
          leader_of(joins, it.id) == was
        }
      } by {
        if it.id != duplicate {
          leaders_after_merge(merged, joins, kept, duplicate, it.id, member.id)
        }
      }

      // Any other group is part of one that there was before, and that one fitted.
      prove rim_total(rest, merged, leader) <= rim_total(fragments, joins, was) <= full_circle
    }
  }
}
