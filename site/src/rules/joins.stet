// Joins between fragments, and which fragments they connect.
import graph
import json { Json }
import ./finds { Id }

part proofs/joins

pub type Certainty = physical | probable
pub Certainty is Json

// The smaller id comes first, so a pair has one spelling and no fragment is joined to itself.
pub data Pair is Json { first: Id, second: Id } where first < second

pub fn Pair.between(a: Id, b: Id) -> Pair? {
  if a == b { none } else { Pair { first: min(a, b), second: max(a, b) } }
}

pub fn Pair.has(self, id: Id) -> Bool { @first == id or @second == id }

pub fn Pair.other_than(self, id: Id) -> Id {
  if @first == id { @second } else { @first }
}

pub data Join is Json { key pair: Pair, certainty: Certainty }

pub spec data Chain { ids: List<Int> }

pub spec fn are_joined(joins: [Join], a: Int, b: Int) -> Bool {
  any join in joins {
    join.pair.first == min(a, b) and join.pair.second == max(a, b)
  }
}

pub spec fn Chain.leads(self, joins: [Join], from: Int, to: Int) -> Bool {
  @ids.size > 0
    and @ids[0] == from
    and @ids[@ids.size - 1] == to
    and every i in 1..@ids.size { are_joined(joins, @ids[i - 1], @ids[i]) }
}

// Whether some chain of joins leads from one fragment to the other.
pub spec fn are_connected(joins: [Join], a: Int, b: Int) -> Bool {
  any chain: Chain { chain.leads(joins, a, b) }
}

// A group is known by its leader, which is the first of its fragments to have been recorded.
pub spec fn leader_of(joins: [Join], id: Int) -> Int {
  claim result == id or 1 <= result < id

  if joins.size == 0 { return id }
  earlier = joins[..joins.size - 1]
  pair = joins[joins.size - 1].pair
  (first, second) = (leader_of(earlier, pair.first), leader_of(earlier, pair.second))
  own = leader_of(earlier, id)
  if own == first or own == second { min(first, second) } else { own }
}

// Gives the leader of each id that's below `id_count`.
pub fn find_leaders(joins: [Join], id_count: Size) -> List<Size> {
  claim result.size == id_count
  claim every id in 0..id_count { result[id] == leader_of(joins, id) }

  var sets = graph.UnionFind()
  for at, join in joins {
    invariant every id: Int { sets.smallest_in_set(id) == leader_of(joins[..at], id) }

    _ = sets.union(join.pair.first, join.pair.second)
  }

  sets.labels(id_count)
}

// Two fragments are in one group exactly when a chain of joins connects them.
pub proof fn groups_follow_chains(joins: [Join], a: Int, b: Int) {
  claim (leader_of(joins, a) == leader_of(joins, b)) == are_connected(joins, a, b)

  if leader_of(joins, a) == leader_of(joins, b) { one_leader_has_chain(joins, a, b) }
  prove every chain: Chain {
    if chain.leads(joins, a, b) { leader_of(joins, a) == leader_of(joins, b) }
  } by {
    chain_has_one_leader(joins, chain, a, b)
  }
}

// Taking joins away never brings two fragments together.
pub proof fn fewer_joins_only_split(fewer: [Join], joins: [Join], a: Int, b: Int) {
  require every join in fewer { are_joined(joins, join.pair.first, join.pair.second) }
  require leader_of(fewer, a) == leader_of(fewer, b)
  claim leader_of(joins, a) == leader_of(joins, b)

  one_leader_has_chain(fewer, a, b)
  chain_has_one_leader(joins, chain_between(fewer, a, b), a, b)
}

// Removing a join splits nothing if other joins still connect its two ends.
pub proof fn spare_join_splits_nothing(joins: [Join], removed: Pair, a: Int, b: Int) {
  require are_connected(joins.filter(it => it.pair != removed), removed.first, removed.second)
  claim are_connected(joins.filter(it => it.pair != removed), a, b) == are_connected(joins, a, b)

  rest = joins.filter(it => it.pair != removed)
  groups_follow_chains(rest, removed.first, removed.second)
  prove every it in joins {
    leader_of(rest, it.pair.first) == leader_of(rest, it.pair.second)
  } by {
    if it.pair != removed { join_has_one_leader(rest, it.pair.first, it.pair.second) }
  }

  leader_stays_in_reach(joins, rest, a)
  leader_stays_in_reach(joins, rest, b)
  if leader_of(rest, a) == leader_of(rest, b) { fewer_joins_only_split(rest, joins, a, b) }
}
