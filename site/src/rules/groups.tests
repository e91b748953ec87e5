import ./finds { Part, Rim }
import ./fixtures { bowl, cup, jar, join, pair, piece, register_of, rim }

fn ids(groups: [Group]) -> List<List<Id>> { groups.map(group => group.pieces.map(it => it.id)) }

fn chained(pieces: [Fragment]) -> Group {
  groups_in(register_of(pieces, List.filled_by(pieces.size - 1, at => join(at + 1, at + 2))))[0]
}

test "removing a join splits a vessel only when no other joins connect it" {
  var register = register_of(List.filled(5, piece(:body)), [
    join(1, 2), join(2, 4), join(1, 4, :probable), join(4, 5),
  ])
  expect ids(groups_in(register)) == [[1, 2, 4, 5], [3]]
  register.remove_join(pair(2, 4))
  expect ids(groups_in(register)) == [[1, 2, 4, 5], [3]]
  expect ids(groups_in(register)[0].without(pair(1, 4))) == [[1, 2], [4, 5]]
  register.remove_join(pair(1, 4))
  expect ids(groups_in(register)) == [[1, 2], [3], [4, 5]]
}

test "a vessel is certain only if it needs none of its probable joins" {
  pieces = List.filled(3, piece(:body))
  guessed = [join(1, 2), join(2, 3, :probable)]
  expect groups_in(register_of(pieces, guessed))[0].standing() == :probable
  expect groups_in(register_of(pieces, guessed + [join(1, 3)]))[0].standing() == :certain
}

test "a group is impossible with two clays, two sizes, or a chip beside a whole rim" {
  just_too_wide = Part.rim(Rim { diameter: 201, share: 10 })
  expect chained([piece(:body), piece(:base, clay: 2)]).conflicts() is [:mixed_clay(_, _)]
  expect chained([piece(rim(18, 5)), piece(rim(20, 5))]).conflicts().is_empty()
  expect chained([piece(rim(18, 5)), piece(rim(19, 5)), piece(just_too_wide)]).conflicts()
    is [:mixed_diameters(_, _)]
  expect chained([piece(rim(18, 99)), piece(:chip)]).title() == "Vessel F1"
  expect chained([piece(rim(18, 100)), piece(:chip)]).title() == "Group F1"
}

test "a group with two forms is impossible, and a piece with none goes with any" {
  (of_bowl, of_jar, unknown) = (piece(:neck, form: bowl), piece(:base, form: jar), piece(:body))
  expect chained([unknown, of_bowl, unknown, of_bowl]).standing() == :certain
  expect chained([unknown, of_bowl, unknown, of_jar]).standing() == :impossible
  expect chained([unknown, of_bowl, of_bowl, of_jar, piece(:body, form: cup)]).conflicts()
      is [:mixed_forms(pieces)]
    and pieces.map(it => it.id) == [2, 4, 5]
}

type FewId = Int where 1 <= it <= 6
type Step = link(FewId, FewId) | unlink(FewId, FewId)

// The slow way to find a group, which follows the joins again and again.
fn reached_from(id: Id, joins: [Join]) -> Set<Id> {
  var reached = Set.of([id])
  for _ in joins {
    for it in joins {
      if reached.has(it.pair.first) { reached.add(it.pair.second) }
      if reached.has(it.pair.second) { reached.add(it.pair.first) }
    }
  }

  reached
}

test "after any joins and removals, a group has what a slow search finds" (steps: List<Step>) {
  var register = register_of(List.filled_by(6, at => piece(rim(20, 10 + at * 5))))
  for step in steps {
    match step {
      :link(a, b) if a != b => register.add_join(join(a, b)) catch _ {}
      :unlink(a, b) if a != b => register.remove_join(pair(a, b))
      else => {}
    }
  }

  for group in groups_in(register) {
    reached = reached_from(group.pieces[0].id, register.joins)
    expect Set.of(group.pieces.map(it => it.id)) == reached and group.rim_total() <= 1000
    expect group.joins == register.joins.filter(it => reached.has(it.pair.second))
  }
}

test "a suspect join is a probable one that stands between the pieces in conflict" {
  pieces = [piece(rim(12, 5)), piece(:body), piece(rim(30, 5)), piece(:base)]
  joins = [join(1, 2), join(2, 3, :probable), join(3, 4, :probable)]
  expect groups_in(register_of(pieces, joins))[0].suspect_joins() == [join(2, 3, :probable)]
}

test "a group's standing and its spare joins are as a slow search finds" (
  links: List<(FewId, FewId, joins.Certainty)>,
) {
  var register = register_of(List.filled(6, piece(:body)))
  for (a, b, certainty) in links {
    if a != b {
      register.add_join(join(a, b, certainty)) catch :already_joined {}
    }
  }

  groups = groups_in(register)
  for group in groups.filter(it => not it.is_loose()) {
    physical = register.joins.filter(it => it.certainty == :physical)
    is_certain = reached_from(group.pieces[0].id, physical).size == group.pieces.size
    expect group.standing() == if is_certain { Standing.certain } else { :probable }

    // What the group foretells of each removal is what then happens.
    for it in group.joins {
      var after = copy register
      after.remove_join(it.pair)
      is_spare = reached_from(it.pair.first, after.joins).has(it.pair.second)
      expect group.without(it.pair).size == if is_spare { 1 } else { 2 }
      expect group.without(it.pair) == groups_in(after).filter(part => group.has(part.pieces[0].id))
    }
  }
}
