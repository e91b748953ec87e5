// The list for fetching a vessel's pieces, in the order of the shelves.
import extra/text_order { sort_key }
import ./finds { Fragment, Id, StorageBox }

pub data Pick { box: StorageBox, piece: Fragment }

// The box's id keeps its pieces together, even beside a box whose label sorts the same.
pub fn Pick.order(self) -> (((Text, Text), (Text, Text), Text), Id, Text) {
  (@box.order(), @piece.home_box, sort_key(@piece.number))
}

pub fn fetch_list(pieces: [Fragment], boxes: Map<Id, StorageBox>) -> List<Pick> {
  require pieces.all(piece => boxes.has(piece.home_box))

  // Each piece is listed once, at its home box, and the walk never turns back.
  claim is_permutation(result.map(pick => pick.piece), pieces)
  claim every pick in result { boxes.get(pick.piece.home_box) == pick.box }
  claim every at in 1..result.size { result[at - 1].order() <= result[at].order() }

  pieces.map(piece => Pick { box: boxes[piece.home_box], piece }).sorted_by(pick => pick.order())
}
