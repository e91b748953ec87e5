import ./fixtures { bowl, jar, join, piece, register_of, rim }
import ./groups { groups_in }

test "a suggestion has the right clay and size, and leaves room in the whole vessel's rim" {
  own = [piece(rim(20, 30)), piece(rim(20, 40))]
  unfit = [piece(:body, clay: 2), piece(rim(23, 5)), piece(rim(20, 31))]
  fit = [piece(:body, layer: 2), piece(:base), piece(rim(22, 30), layer: 3)]
  groups = groups_in(register_of(own[..] + unfit + fit, [join(1, 2)]))
  expect worth_trying(groups[0].pieces[0], groups[0], groups).map(it => it.id) == [8, 7, 6]
}

test "a piece isn't worth trying if the two groups would have two forms between them" {
  (of_bowl, of_jar, unknown) = (piece(:neck, form: bowl), piece(:base, form: jar), piece(:body))
  pieces = [unknown, of_bowl, unknown, of_jar, of_jar, of_bowl, unknown]
  groups = groups_in(register_of(pieces, [join(1, 2), join(3, 4)]))
  expect worth_trying(groups[0].pieces[0], groups[0], groups).map(it => it.id) == [6, 7]
}
