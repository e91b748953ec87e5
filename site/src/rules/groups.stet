// Groups are worked out from the joins whenever they're needed, and are never stored. A group of
// one piece is a loose fragment. A larger one is a vessel, unless its records conflict.
import ./finds { Fragment, Id }
import ./joins { Join, Pair, leader_of }
import ./measures { Span, diameter_tolerance, full_circle }
import ./register { Register }
import ./rims { leaders_for }

pub type Group {
  pub readonly key leader: Size,
  pub readonly pieces: List<Fragment>,
  pub readonly joins: List<Join>,
}
  claim @pieces.size > 0

pub fn groups_in(register: Register) -> List<Group> {
  claim are_grouped(result, register.fragments.values(), register.joins)

  // No vessel that the page shows has more than a full circle of rim.
  claim every group in result { group.rim_total() <= full_circle }

  gather(register.fragments.values(), register.joins)
}

// Each fragment is in just one group, exactly as it was recorded, with those that share its leader.
pub spec fn are_grouped(groups: [Group], fragments: [Fragment], joins: [Join]) -> Bool {
  (every group in groups {
    group.pieces == fragments.filter(it => leader_of(joins, it.id) == group.leader)
  })
    and (every it in fragments {
      any group in groups { group.leader == leader_of(joins, it.id) }
    })
    and every later in 0..groups.size {
      every at in 0..later { groups[at].leader != groups[later].leader }
    }
}

fn gather(fragments: [Fragment], joins: [Join]) -> List<Group> {
  claim are_grouped(result, fragments, joins)

  leaders = leaders_for(fragments, joins)
  joins_by_leader = joins.group_by(join => leaders[join.pair.first])
  pieces_by_leader = fragments.group_by(it => leaders[it.id])
  pieces_by_leader.map((leader, pieces) => Group {
    leader,
    pieces,
    joins: joins_by_leader.get(leader) else [],
  })
}

// What the group would be without one of its joins: still one group, or else two.
pub fn Group.without(self, pair: Pair) -> List<Group> {
  gather(@pieces, @joins.filter(join => join.pair != pair))
}

pub fn Group.is_loose(self) -> Bool { @pieces.size == 1 }

pub fn Group.has(self, id: Id) -> Bool { @pieces.any(it => it.id == id) }

pub fn Group.rim_total(self) -> Int { @pieces.sum(it => it.rim_share()) }

pub fn Group.diameters(self) -> Span? { Span.of(@pieces.filter_map(it => it.diameter())) }

pub fn Group.layers(self) -> Set<Id> { Set.of(@pieces.map(it => it.findspot.layer)) }

pub fn Group.boxes(self) -> Set<Id> { Set.of(@pieces.map(it => it.home_box)) }

// A reason why a group can't be one pot, with pieces that show it.
pub type Conflict =
  | mixed_clay(Fragment, Fragment)
  | mixed_diameters(narrowest: Fragment, widest: Fragment)
  | no_room_for(chip: Fragment)

pub fn Group.conflicts(self) -> List<Conflict> {
  claim result.is_empty() == @could_be_one_pot()

  var found = List<Conflict>()
  if @pieces.first_where(it => it.clay != @pieces[0].clay) is some(other) {
    found.push(:mixed_clay(@pieces[0], other))
  }

  measured = @pieces.filter(it => it.diameter() is not none)
  if measured.min_by(width) is some(narrowest)
      and measured.max_by(width) is some(widest)
      and width(widest) - width(narrowest) > diameter_tolerance {
    found.push(:mixed_diameters(narrowest, widest))
  }

  if @rim_total() >= full_circle and @pieces.first_where(it => it.part == :chip) is some(chip) {
    found.push(:no_room_for(chip))
  }

  found
}

fn width(piece: Fragment) -> Int { piece.diameter() else 0 }

pub spec fn Group.could_be_one_pot(self) -> Bool {
  every a in @pieces {
    (a.part != :chip or @rim_total() < full_circle) and every b in @pieces {
      a.clay == b.clay
        and if a.part is :rim(one) and b.part is :rim(other) {
          one.diameter - other.diameter <= diameter_tolerance
        }
    }
  }
}

// The probable joins of which any one, if it were removed, would leave no conflict.
pub fn Group.suspect_joins(self) -> List<Join> {
  @joins.filter(join => {
    join.certainty == :probable and @without(join.pair).all(part => part.conflicts().is_empty())
  })
}

pub fn Group.could_merge_with(self, other: Group) -> Bool {
  merged = Group { leader: @leader, pieces: @pieces + other.pieces, joins: [] }
  merged.rim_total() <= full_circle and merged.conflicts().is_empty()
}

pub table Standing | label: Str {
  impossible       | "Impossible"
  certain          | "Certain"
  probable         | "Probable"
  loose            | "Loose"
}

// A vessel is certain if its physical joins alone hold it together.
pub fn Group.standing(self) -> Standing {
  if @is_loose() { return :loose }
  if not @conflicts().is_empty() { return :impossible }
  physical = @joins.filter(join => join.certainty == :physical)
  if gather(@pieces, physical).size == 1 { :certain } else { :probable }
}

// A group goes by the number of its first piece, so its name lasts as pieces are added.
pub fn Group.title(self) -> Text {
  kind = if @is_loose() { "Fragment" } else if @conflicts().is_empty() { "Vessel" } else { "Group" }
  "{kind} {@pieces[0].number}"
}
