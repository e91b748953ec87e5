// Suggests which fragments are worth trying against one another.
import ./finds { Fragment }
import ./groups { Group, could_be_one_pot }

// The fragments that `piece`, which is in the group `own`, could be joined to with no refusal and
// no conflict. Those whose rims agree come first, and then those that were found nearest to it.
pub fn worth_trying(piece: Fragment, own: Group, groups: [Group]) -> List<Fragment> {
  claim is_permutation(result, groups.flat_map(other => {
    is_open = other.leader != own.leader and could_be_one_pot(own.pieces + other.pieces)
    if is_open { other.pieces } else { [] }
  }))

  var found = List<Fragment>()
  for other in groups {
    if other.leader != own.leader and own.could_merge_with(other) { found.extend(other.pieces) }
  }

  found.sorted_by(it => Int(clue_between(piece, it)))
}

pub table Clue | label: Str {
  rim          | "Its rim agrees"
  square       | "Same layer and square"
  layer        | "Same layer"
  clay         | "Same clay"
}

// The best reason to try two fragments, given that nothing rules them out.
pub fn clue_between(one: Fragment, other: Fragment) -> Clue {
  if one.part is :rim(_) and other.part is :rim(_) { return :rim }
  if one.findspot == other.findspot and one.findspot.square != "" { return :square }
  if one.findspot.layer == other.findspot.layer { :layer } else { :clay }
}
