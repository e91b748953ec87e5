// The list for fetching a vessel's pieces, in the order of the shelves.
import extra/text_order { sort_key }
import ./finds { BoxOrder, Fragment, Id, StorageBox }
import ./naming { known_as, name_order }

pub data Pick { box: StorageBox, piece: Fragment }

// The box's id keeps its pieces together, even beside a box whose label sorts the same.
pub data PickOrder is Ordered { box: BoxOrder, box_id: Id, number: Text }

pub fn Pick.order(self) -> PickOrder {
  PickOrder { box: @box.order(), box_id: @piece.home_box, number: name_order(@piece.number) }
}

pub fn fetch_list(pieces: [Fragment], boxes: Map<Id, StorageBox>) -> List<Pick> {
  require pieces.all(piece => boxes.has(piece.home_box))

  // Each piece is listed once, at its home box, and the walk never turns back.
  claim is_permutation(result.map(pick => pick.piece), pieces)
  claim every pick in result { boxes.get(pick.piece.home_box) == pick.box }
  claim every at in 1..result.size { result[at - 1].order() <= result[at].order() }

  // It goes by rack, then shelf, then box, then the piece's number.
  claim every later in 0..result.size {
    every at in 0..later { result[at].may_precede(result[later]) }
  }

  // Nobody is sent back to a rack, a shelf or a box that they've left.
  claim every last in 0..result.size {
    every middle in 0..last {
      every first in 0..middle { is_no_detour(result[first], result[middle], result[last]) }
    }
  }

  walk = in_order(pieces.map(piece => Pick { box: boxes[piece.home_box], piece }))
  prove every later in 0..walk.size {
    every at in 0..later { walk[at].may_precede(walk[later]) }
  } by {
    order_goes_by_place(walk[at], walk[later])
  }

  prove every last in 0..walk.size {
    every middle in 0..last {
      every first in 0..middle { is_no_detour(walk[first], walk[middle], walk[last]) }
    }
  } by {
    order_makes_no_detour(walk[first], walk[middle], walk[last])
  }

  walk
}

fn in_order(picks: [Pick]) -> List<Pick> {
  claim is_permutation(result, picks)
  claim every later in 0..result.size {
    every at in 0..later { result[at].order() <= result[later].order() }
  }

  picks.sorted_by(pick => pick.order())
}

proof fn order_goes_by_place(pick: Pick, next: Pick) {
  require pick.order() <= next.order()
  require if pick.shares_box(next) { pick.box == next.box }
  claim pick.may_precede(next)
}

proof fn order_makes_no_detour(first: Pick, middle: Pick, last: Pick) {
  require first.order() <= middle.order() and middle.order() <= last.order()
  require if first.shares_box(last) { first.box == last.box }
  claim is_no_detour(first, middle, last)
}

pub spec fn Pick.shares_rack(self, other: Pick) -> Bool {
  known_as(@box.rack) == known_as(other.box.rack)
}

pub spec fn Pick.shares_shelf(self, other: Pick) -> Bool {
  @shares_rack(other) and known_as(@box.shelf) == known_as(other.box.shelf)
}

pub spec fn Pick.shares_box(self, other: Pick) -> Bool { @piece.home_box == other.piece.home_box }

// Which of two names comes first is left to sort_key, and is only tested.
pub spec fn Pick.may_precede(self, next: Pick) -> Bool {
  if not @shares_rack(next) {
    return sort_key(known_as(@box.rack)) <= sort_key(known_as(next.box.rack))
  }

  if not @shares_shelf(next) {
    return sort_key(known_as(@box.shelf)) <= sort_key(known_as(next.box.shelf))
  }

  if not @shares_box(next) { return name_order(@box.label) <= name_order(next.box.label) }
  name_order(@piece.number) <= name_order(next.piece.number)
}

pub spec fn is_no_detour(first: Pick, middle: Pick, last: Pick) -> Bool {
  (if first.shares_rack(last) { first.shares_rack(middle) })
    and (if first.shares_shelf(last) { first.shares_shelf(middle) })
    and if first.shares_box(last) { first.shares_box(middle) }
}
