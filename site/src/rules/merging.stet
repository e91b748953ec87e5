// What becomes of the joins when a duplicate is merged into the record that's kept.
import ./finds { Fragment, Id }
import ./joins {
  Join, Pair, are_connected, are_joined, group_shares_label, groups_follow_chains,
  join_has_one_leader, leader_of,
}
import ./measures { full_circle }
import ./rims { rim_total, rims_fit }

part proofs/merging

pub spec fn are_merged(merged: [Join], joins: [Join], kept: Id, duplicate: Id) -> Bool {
  // The duplicate has no joins left, and no join between two other pieces comes, goes or changes.
  (every it in merged { not it.pair.has(duplicate) })
    and (every it: Join {
      it.pair.has(kept) or it.pair.has(duplicate) or merged.has(it) == joins.has(it)
    })
    // Any other piece is joined to the kept record if it was to either, and physically if it was
    // so.
    and every other: Id {
      if other != kept and other != duplicate {
        are_joined(merged, kept, other)
            == (are_joined(joins, kept, other) or are_joined(joins, duplicate, other))
          and physically_join(merged, kept, other)
            == (physically_join(joins, kept, other) or physically_join(joins, duplicate, other))
      }
    }
}

spec fn physically_join(joins: [Join], a: Id, b: Id) -> Bool {
  any it in joins {
    it.certainty == :physical and it.pair.first == min(a, b) and it.pair.second == max(a, b)
  }
}

pub fn merged_joins(joins: [Join], kept: Id, duplicate: Id) -> List<Join> {
  proved require kept != duplicate and joins.all_distinct(it => it.pair)
  claim are_merged(result, joins, kept, duplicate)
  claim result.all_distinct(it => it.pair)

  var merged = joins.filter(it => not it.pair.has(duplicate))
  for done, join in joins {
    invariant every other: Id {
      if other != kept and other != duplicate {
        are_joined(merged, kept, other)
          == (are_joined(joins, kept, other) or are_joined(joins[..done], duplicate, other))
      }
    }

    invariant every other: Id {
      if other != kept and other != duplicate {
        physically_join(merged, kept, other)
          == (physically_join(joins, kept, other)
            or physically_join(joins[..done], duplicate, other))
      }
    }

    if not join.pair.has(duplicate) { continue }

    // A join between the two records would join the piece to itself, so it goes.
    pair = Pair.between(kept, join.pair.other_than(duplicate)) else continue
    if merged.find_where(it => it.pair == pair) is some(at) {
      if join.certainty == :physical { merged[at].certainty = :physical }
    } else {
      merged.push(Join { pair, certainty: join.certainty })
    }
  }

  merged
}

pub spec fn is_with_either(joins: [Join], kept: Id, duplicate: Id, id: Int) -> Bool {
  are_connected(joins, id, kept) or are_connected(joins, id, duplicate)
}

// The two records' groups become one, without the duplicate, and every other group is as it was.
pub spec fn unite_two_groups(merged: [Join], joins: [Join], kept: Id, duplicate: Id) -> Bool {
  every a: Id {
    every b: Id {
      a == duplicate
        or b == duplicate
        or are_connected(merged, a, b)
          == if is_with_either(joins, kept, duplicate, a) {
            is_with_either(joins, kept, duplicate, b)
          } else {
            are_connected(joins, a, b)
          }
    }
  }
}

// The rim of both records' groups, without the duplicate's own share.
pub spec fn merged_rim(fragments: [Fragment], joins: [Join], kept: Id, duplicate: Id) -> Int {
  fragments.sum(it => if it.id != duplicate and is_with_either(joins, kept, duplicate, it.id) {
    it.rim_share()
  } else {
    0
  })
}
