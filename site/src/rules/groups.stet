// Groups are worked out from the joins whenever they're needed, and are never stored. A group of
// one piece is a loose fragment. A larger one is a vessel, unless its records conflict.
import ./finds { Fragment, Id }
import ./joins {
  Join, Pair, are_connected, groups_follow_chains, leader_of, other_groups_dont_matter,
  removal_leaves_two_sides,
}
import ./measures { Span, diameter_tolerance, full_circle }
import ./register { Register }
import ./rims { leaders_for, rim_total, rims_fit }

part proofs/groups

pub type Group {
  pub readonly key leader: Size,
  pub readonly pieces: List<Fragment>,
  pub readonly joins: List<Join>,
}
  claim @pieces.size > 0
  // No vessel that the page shows has more than a full circle of rim.
  claim @pieces.sum(it => it.rim_share()) <= full_circle
  // Its joins are between its pieces, and hold all of them together.
  claim are_between(@joins, @pieces)
  claim every it in @pieces { leader_of(@joins, it.id) == @leader }

pub spec fn are_between(joins: [Join], pieces: [Fragment]) -> Bool {
  every join in joins {
    (any it in pieces { it.id == join.pair.first })
      and any it in pieces { it.id == join.pair.second }
  }
}

pub fn groups_in(register: Register) -> List<Group> {
  claim are_grouped(result, register.fragments.values(), register.joins)

  gather(register.fragments.values(), register.joins)
}

// Each fragment is in just one group, exactly as it was recorded, with those that share its leader.
// A group has all of its pieces' joins, as they were recorded, and no others.
pub spec fn are_grouped(groups: [Group], fragments: [Fragment], joins: [Join]) -> Bool {
  (every group in groups {
    group.pieces == fragments.filter(it => leader_of(joins, it.id) == group.leader)
      and group.joins == joins.filter(it => leader_of(joins, it.pair.first) == group.leader)
  })
    and (every it in fragments {
      any group in groups { group.leader == leader_of(joins, it.id) }
    })
    and every later in 0..groups.size {
      every at in 0..later { groups[at].leader != groups[later].leader }
    }
}

fn gather(fragments: [Fragment], joins: [Join]) -> List<Group> {
  proved require are_between(joins, fragments) and rims_fit(fragments, joins)
  claim are_grouped(result, fragments, joins)

  leaders = leaders_for(fragments, joins)
  prove every join in joins {
    join.pair.first < leaders.size and leaders[join.pair.first] == leader_of(joins, join.pair.first)
  }

  joins_by_leader = joins.group_by(join => leaders[join.pair.first])
  pieces_by_leader = fragments.group_by(it => leaders[it.id])
  proof each_leader_makes_a_group(fragments, joins, pieces_by_leader, joins_by_leader)
  pieces_by_leader.map((leader, pieces) => Group {
    leader,
    pieces,
    joins: joins_by_leader.get(leader) else [],
  })
}

// What the group would be without one of its joins: still one group, or else two.
pub fn Group.without(self, pair: Pair) -> List<Group> {
  spec others = @joins.filter(join => join.pair != pair)
  claim are_grouped(result, @pieces, others)
  claim if any join in @joins { join.pair == pair } {
    result.size == if are_connected(others, pair.first, pair.second) { 1 } else { 2 }
  }

  parts = gather(@pieces, @joins.filter(join => join.pair != pair))
  proof removal_leaves_one_part_or_two(self, pair, parts)
  parts
}

pub fn Group.is_loose(self) -> Bool { @pieces.size == 1 }

// A vessel's pieces count together. An impossible group's joins can't all be right, so its pieces
// count singly.
pub fn Group.is_vessel(self) -> Bool { not @is_loose() and @conflicts().is_empty() }

pub fn Group.has(self, id: Id) -> Bool { @pieces.any(it => it.id == id) }

pub fn Group.rim_total(self) -> Int {
  claim result <= full_circle

  @pieces.sum(it => it.rim_share())
}

pub fn Group.diameters(self) -> Span? { Span.of(@pieces.filter_map(it => it.diameter())) }

pub fn Group.layers(self) -> Set<Id> { Set.of(@pieces.map(it => it.findspot.layer)) }

pub fn Group.boxes(self) -> Set<Id> { Set.of(@pieces.map(it => it.home_box)) }

pub fn Group.forms(self) -> Set<Id> { Set.of(@pieces.filter_map(it => it.form)) }

// A vessel has the form that's recorded on any of its pieces.
pub fn Group.form(self) -> Id? {
  claim if could_be_one_pot(@pieces) {
    every it in @pieces { it.form is none or it.form == result }
  }

  claim any it in @pieces { it.form == result }

  @pieces.first_where(it => it.form is not none)?.form
}

// A reason why a group can't be one pot, with pieces that show it.
pub type Conflict =
  | mixed_clay(Fragment, Fragment)
  | mixed_forms(one_of_each: List<Fragment>)
  | mixed_diameters(narrowest: Fragment, widest: Fragment)
  | no_room_for(chip: Fragment)

pub fn Group.conflicts(self) -> List<Conflict> {
  claim result.is_empty() == could_be_one_pot(@pieces)

  conflicts_among(@pieces)
}

fn conflicts_among(pieces: [Fragment]) -> List<Conflict> {
  proved require pieces.sum(it => it.rim_share()) <= full_circle
  claim result.is_empty() == could_be_one_pot(pieces)

  var found = List<Conflict>()
  if pieces.first_where(it => it.clay != pieces[0].clay) is some(other) {
    found.push(:mixed_clay(pieces[0], other))
  }

  if pieces.first_where(it => it.form is not none) is some(first)
      and pieces.any(it => it.form is not none and it.form != first.form) {
    by_form = pieces.filter(it => it.form is not none).group_by(it => it.form)
    found.push(:mixed_forms(by_form.map((_, alike) => alike[0])))
  }

  measured = pieces.filter(it => it.diameter() is not none)
  if measured.min_by(width) is some(narrowest)
      and measured.max_by(width) is some(widest)
      and width(widest) - width(narrowest) > diameter_tolerance {
    found.push(:mixed_diameters(narrowest, widest))
  }

  rim = pieces.sum(it => it.rim_share())
  if rim >= full_circle and pieces.first_where(it => it.part == :chip) is some(chip) {
    found.push(:no_room_for(chip))
  }

  found
}

fn width(piece: Fragment) -> Int { piece.diameter() else 0 }

// What every claim means by a possible pot. It has one clay, one form, and at most a circle of rim,
// whose diameters agree. If that circle is complete, it has no rim chip as well.
pub spec fn could_be_one_pot(pieces: [Fragment]) -> Bool {
  rim = pieces.sum(it => it.rim_share())
  rim <= full_circle and every a in pieces {
    (a.part != :chip or rim < full_circle) and every b in pieces {
      a.clay == b.clay
        and (a.form is none or b.form is none or a.form == b.form)
        and if a.part is :rim(one) and b.part is :rim(other) {
          one.diameter - other.diameter <= diameter_tolerance
        }
    }
  }
}

// The probable joins of which any one, if it were removed, would leave no conflict.
pub fn Group.suspect_joins(self) -> List<Join> {
  @joins.filter(join => {
    join.certainty == :probable and @without(join.pair).all(part => part.conflicts().is_empty())
  })
}

pub fn Group.could_merge_with(self, other: Group) -> Bool {
  claim result == could_be_one_pot(@pieces + other.pieces)

  merged = @pieces + other.pieces
  merged.sum(it => it.rim_share()) <= full_circle and conflicts_among(merged).is_empty()
}

pub table Standing | label: Str {
  impossible       | "Impossible"
  certain          | "Certain"
  probable         | "Probable"
  loose            | "Loose"
}

// A vessel is certain if its physical joins alone hold it together.
pub fn Group.standing(self) -> Standing {
  claim (result == :loose) == (@pieces.size == 1)
  claim (result == :impossible) == not could_be_one_pot(@pieces)
  claim if result is :certain | :probable {
    (result == :certain) == physically_connect(@joins, @pieces)
  }

  if @is_loose() { return :loose }
  if not @conflicts().is_empty() { return :impossible }
  physical = @joins.filter(join => join.certainty == :physical)
  parts = gather(@pieces, physical)
  proof one_part_means_connected(parts, @pieces, physical)
  if parts.size == 1 { :certain } else { :probable }
}

pub spec fn physically_connect(joins: [Join], pieces: [Fragment]) -> Bool {
  connect_all(joins.filter(join => join.certainty == :physical), pieces)
}

pub spec fn connect_all(joins: [Join], pieces: [Fragment]) -> Bool {
  every a in pieces {
    every b in pieces { are_connected(joins, a.id, b.id) }
  }
}

// A group answers from its own joins. All the register's joins would give the same answers, both
// about what's certain and about what's left when a join is removed.
pub proof fn group_agrees_with_register(groups: [Group], register: Register, at: Size, pair: Pair) {
  require are_grouped(groups, register.fragments.values(), register.joins) and at < groups.size

  spec group = groups[at]
  claim physically_connect(group.joins, group.pieces)
    == physically_connect(register.joins, group.pieces)
  claim connect_alike(
    group.joins.filter(join => join.pair != pair),
    register.joins.filter(join => join.pair != pair),
    group.pieces,
  )

  own_joins_connect_alike(group, register.joins, join => join.certainty == :physical)
  own_joins_connect_alike(group, register.joins, join => join.pair != pair)
}

pub spec fn connect_alike(one: [Join], other: [Join], pieces: [Fragment]) -> Bool {
  every a in pieces {
    every b in pieces {
      are_connected(one, a.id, b.id) == are_connected(other, a.id, b.id)
    }
  }
}

// A group goes by the number of its first piece, so its name lasts as pieces are added.
pub fn Group.title(self) -> Text {
  kind = if @is_loose() { "Fragment" } else if @conflicts().is_empty() { "Vessel" } else { "Group" }
  "{kind} {@pieces[0].number}"
}
