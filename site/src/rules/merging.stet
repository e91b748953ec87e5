// What becomes of the joins when a duplicate is merged into the record that's kept.
import ./finds { Id }
import ./joins { Join, Pair }

pub fn merged_joins(joins: [Join], kept: Id, duplicate: Id) -> List<Join> {
  var merged = joins.filter(it => not it.pair.has(duplicate))
  for join in joins {
    if not join.pair.has(duplicate) { continue }

    // A join between the two records would join the piece to itself, so it goes.
    pair = Pair.between(kept, join.pair.other_than(duplicate)) else continue
    if merged.find_where(it => it.pair == pair) is some(at) {
      if join.certainty == :physical { merged[at].certainty = :physical }
    } else {
      merged.push(Join { pair, certainty: join.certainty })
    }
  }

  merged
}
