import ./fixtures { join, piece, register_of, rim }
import ./groups { groups_in }

// F1 to F3 are a vessel, F4 and F5 are an impossible group, and F6 is loose.
fn lots_in(layer: Id?) -> List<(Id, Bool, Id, Int, Text)> {
  pieces = [
    piece(:body, layer: 2),
    piece(rim(21, 30)),
    piece(rim(19, 25)),
    piece(rim(12, 10)),
    piece(rim(12, 5), clay: 2, layer: 2),
    piece(:chip, clay: 2),
  ]

  groups = groups_in(register_of(pieces, [join(1, 2), join(2, 3, :probable), join(4, 5)]))
  lots_from(groups, layer)
    .map(it => (it.first_piece, it.is_vessel, it.clay, Int(it.rim), it.diameters?.text() else ""))
}

test "a layer's lots are its whole vessels, and its own pieces of anything else" {
  expect lots_in(2) == [(1, true, 1, 550, "19–21 cm"), (5, false, 2, 50, "12 cm")]
  expect lots_in(1).map(it => it.0) == [1, 4, 6]
  expect lots_in(none).map(it => it.0) == [1, 4, 5, 6]
  expect lots_in(3).is_empty()
}
