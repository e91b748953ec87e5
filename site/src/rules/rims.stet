// The rule that no group of fragments has more than a full circle of rim.
import ./finds { Fragment, Id }
import ./joins { Join, are_joined, fewer_joins_only_split, find_leaders, leader_of }
import ./measures { full_circle }

pub spec fn rim_total(fragments: [Fragment], joins: [Join], leader: Int) -> Int {
  fragments.sum(it => if leader_of(joins, it.id) == leader { it.rim_share() } else { 0 })
}

pub spec fn rims_fit(fragments: [Fragment], joins: [Join]) -> Bool {
  every leader: Int { rim_total(fragments, joins, leader) <= full_circle }
}

// Gives each fragment's leader, by the fragment's id.
pub fn leaders_for(fragments: [Fragment], joins: [Join]) -> List<Size> {
  claim every it in fragments {
    it.id < result.size and result[it.id] == leader_of(joins, it.id)
  }

  last_id: Size = fragments.max_by(it => it.id)?.id else 0
  find_leaders(joins, last_id + 1)
}

// If a group has too much rim, gives the number of its first piece, and its total.
pub fn overfull_rim(fragments: [Fragment], joins: [Join]) -> (Text, Int)? {
  claim (result is none) == rims_fit(fragments, joins)

  leaders = leaders_for(fragments, joins)
  var totals = Map<Int, Int>()
  for at, fragment in fragments {
    invariant every leader: Int {
      (totals.get(leader) else 0) == rim_total(fragments[..at], joins, leader)
    }

    totals.get_or_insert(leaders[fragment.id], 0) += fragment.rim_share()
  }

  for fragment in fragments {
    total = totals.get(leaders[fragment.id]) else 0
    if total > full_circle { return (fragment.number, total) }
  }

  none
}

// Taking joins away can't overfill a rim, so it needs no check.
pub proof fn rims_fit_fewer_joins(fragments: [Fragment], fewer: [Join], joins: [Join]) {
  require rims_fit(fragments, joins)
  require every join in fewer { are_joined(joins, join.pair.first, join.pair.second) }
  claim rims_fit(fragments, fewer)

  prove every leader: Int { rim_total(fragments, fewer, leader) <= full_circle } by {
    if fragments.first_where(it => leader_of(fewer, it.id) == leader) is some(member) {
      spec whole = leader_of(joins, member.id)
      prove every it in fragments {
        if leader_of(fewer, it.id) == leader { leader_of(joins, it.id) == whole }
      } by {
        fewer_joins_only_split(fewer, joins, it.id, member.id)
      }

      // The group is part of one that there was before, and that one fitted.
      prove rim_total(fragments, fewer, leader) <= rim_total(fragments, joins, whole) <= full_circle
    } else {
      // This id leads no group.
      prove rim_total(fragments, fewer, leader) == 0
    }
  }
}

// A new piece has no joins, so it can't overfill a rim.
pub proof fn loose_piece_fits(fragments: [Fragment], piece: Fragment, joins: [Join]) {
  require rims_fit(fragments, joins) and every it in fragments { it.id != piece.id }
  require every join in joins { not join.pair.has(piece.id) }
  claim rims_fit(fragments + [piece], joins)

  prove every id: Int { (leader_of(joins, id) == piece.id) == (id == piece.id) } by {
    loose_piece_leads_itself(joins, piece.id, id)
  }
}

proof fn loose_piece_leads_itself(joins: [Join], loose: Id, id: Int) {
  require every join in joins { not join.pair.has(loose) }
  claim (leader_of(joins, id) == loose) == (id == loose)
  decreases joins.size

  if joins.size == 0 { return }
  (earlier, pair) = (joins[..joins.size - 1], joins[joins.size - 1].pair)
  loose_piece_leads_itself(earlier, loose, id)
  loose_piece_leads_itself(earlier, loose, pair.first)
  loose_piece_leads_itself(earlier, loose, pair.second)
}
