import ./finds { Fragment }
import ./fixtures { bowl, join, piece, register_of, rim, seen }
import ./joins { Certainty }
import ./register { Merge, Refusal, Register, Saved }

fn merge(edit register: Register, kept: Id, duplicate: Id) {
  records = copy register.fragments
  register.merge_duplicate(Merge { kept: seen(records, kept), duplicate: seen(records, duplicate) })
}

test "the duplicate's joins pass on as they were, and nothing else of it does" {
  duplicate = Fragment { ..piece(:base, clay: 2, layer: 2, box: 2, form: bowl), note: "Burnt" }
  var register = register_of(
    [piece(:body), piece(:body), piece(:body), duplicate, piece(:body)],
    [join(4, 1), join(2, 3), join(4, 5, :probable), join(1, 5, :probable)],
  )
  before = register.stand_in()
  merge(edit register, 2, 4)
  expect register.stand_in() == Saved {
    ..before,
    fragments: before.fragments.filter(it => it.number != "F4"),
    joins: [join(2, 3), join(1, 5, :probable), join(2, 1), join(2, 5, :probable)],
  }
}

test "two joins to one piece leave one, which is physical if either was" {
  (own, passed, left) = each(
    (Certainty.probable, Certainty.physical, Certainty.physical),
    (:physical, :probable, :physical),
    (:physical, :physical, :physical),
    (:probable, :probable, :probable),
  )
  joins = [join(1, 3, own), join(2, 3, passed), join(1, 2)]
  expect merged_joins(joins, 1, 2) == [join(1, 3, left)]
  expect merged_joins(joins.reversed(), 1, 2) == [join(1, 3, left)]
}

test "a merge may close a rim but not overfill it, and the duplicate's own share doesn't count" {
  joins = [join(2, 3, each(Certainty.physical, :probable))]
  var closed = register_of([piece(rim(20, 60)), piece(rim(20, 55)), piece(rim(20, 40))], joins)
  merge(edit closed, 1, 2)
  expect closed.fragments.keys() == [1, 3]

  var overfull = register_of([piece(rim(20, 60)), piece(rim(20, 55)), piece(rim(20, 41))], joins)
  before = copy overfull
  expect merge(edit overfull, 1, 2) fails Refusal.rim_overfull("F1", 1010)
  expect overfull == before
}

test "a merge needs two records, each still as it was seen" {
  var register = register_of([piece(:body), piece(:body), piece(:body)], [join(1, 2)])
  (same, corrected, removed) =
    (seen(register.fragments, 1), seen(register.fragments, 2), seen(register.fragments, 3))
  _ = register.save_fragment(corrected, Fragment { ..corrected.record, note: "Burnt" })
  register.remove_fragment(removed)
  before = copy register
  expect Merge.between(same, same) is none
  for (kept, duplicate) in [(same, corrected), (corrected, same)] {
    expect register.merge_duplicate(Merge { kept, duplicate }) fails Refusal.outdated
  }

  for (kept, duplicate) in [(same, removed), (removed, same)] {
    expect register.merge_duplicate(Merge { kept, duplicate }) fails Refusal.missing
  }

  expect register == before
}

// As it was done before there was a merge: note the joins, remove the record, and enter them again.
fn merge_by_hand(edit register: Register, kept: Id, duplicate: Id) {
  noted = register.joins.filter(it => it.pair.has(duplicate) and not it.pair.has(kept))
  register.remove_fragment(seen(register.fragments, duplicate))
  for it in noted {
    again = join(kept, it.pair.other_than(duplicate), it.certainty)
    register.add_join(again) catch :already_joined {
      if again.certainty == :physical { register.set_certainty(again.pair, :physical) }
    }
  }
}

type Place = Int where 1 <= it <= 6

test "a merge does what removing the duplicate and entering its joins again would do" (
  links: List<(Place, Place, Certainty)>,
  kept: Place,
  duplicate: Place,
) {
  if kept == duplicate { return }
  var register = register_of([60, 50, 40, 30, 10].map(it => piece(rim(20, it))) + [piece(:body)])
  for (a, b, certainty) in links {
    // A repeated join, or one that would overfill a rim, is refused here as it is on the page.
    if a != b {
      register.add_join(join(a, b, certainty)) catch _ {}
    }
  }

  var by_hand = copy register
  merge_by_hand(edit by_hand, kept, duplicate) catch _ {
    expect merge(edit register, kept, duplicate) fails Refusal.rim_overfull(_, _)
    return
  }

  merge(edit register, kept, duplicate)
  expect register == by_hand
}
