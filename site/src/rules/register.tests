import ./fixtures { bowl, jar, join, pair, piece, register_of, rim, seen }

test "a rim can be closed exactly, but not overfilled, even by way of a body piece" {
  pieces = [piece(rim(20, 60)), piece(rim(20, 40)), piece(:body), piece(rim(20, 1))]
  var register = register_of(pieces, [join(1, 2), join(3, 4)])
  before = copy register
  expect register.add_join(
    join(2, 3, each(Certainty.physical, :probable))
  ) fails Refusal.rim_overfull("F1", 1010)
  expect register == before
}

test "a join inside a full vessel doesn't count its rim twice" {
  var register =
    register_of([piece(rim(20, 60)), piece(rim(20, 40)), piece(:body)], [join(1, 3), join(2, 3)])
  register.add_join(join(1, 2))
  expect register.joins.size == 3
}

test "a corrected share can't overfill its vessel" {
  var register = register_of([piece(rim(20, 60)), piece(rim(20, 30))], [join(1, 2)])
  second = seen(register.fragments, 2)
  expect register.save_fragment(second, piece(rim(20, 41))) fails Refusal.rim_overfull("F1", 1010)
  expect register.save_fragment(second, piece(rim(20, 40))) == 2
}

test "two fragments are joined once, and both have to be there" {
  var register = register_of([piece(:body), piece(:base)], [join(1, 2)])
  expect register.add_join(join(2, 1, :probable)) fails Refusal.already_joined
  expect register.add_join(join(1, 3)) fails Refusal.missing
  register.set_certainty(pair(1, 2), :probable)
  expect register.joins == [join(1, 2, :probable)]
}

test "a removed fragment takes its joins with it, and can't be corrected afterward" {
  var register =
    register_of([piece(:body), piece(:body), piece(:body)], [join(1, 2), join(2, 3), join(1, 3)])
  second = seen(register.fragments, 2)
  register.remove_fragment(second)
  expect register.joins == [join(1, 3)]
  expect register.save_fragment(second, piece(:body)) fails Refusal.missing
}

test "no two records of a kind share a name, whatever its case" {
  var register = register_of([piece(:body)])
  expect register.save_fragment(none, Fragment {
    ..piece(:body),
    number: "f1",
  }) fails Refusal.name_taken(_)

  (red, gray) = (seen(register.clays, 1), seen(register.clays, 2))
  expect register.save(gray, Clay { name: "RED", tint: :pink }) fails Refusal.name_taken(_)
  expect register.save(none, Layer { dig: "hill", name: "1" }) fails Refusal.name_taken(_)
  expect register.save(none, StorageBox {
    label: "1",
    rack: "Z",
    shelf: "9",
  }) fails Refusal.name_taken(_)

  expect register.save(none, Layer { dig: "Ditch", name: "1" }) == 4
  expect register.save(red, Clay { name: "RED", tint: :pink }) == 1
}

test "a layer, a box or a clay stays while a fragment names it" {
  var register = register_of([piece(:body, clay: 1, layer: 2, box: 3)])
  expect register.remove(seen(register.clays, 1)) fails Refusal.in_use
  expect register.remove(seen(register.layers, 2)) fails Refusal.in_use
  expect register.remove(seen(register.boxes, 3)) fails Refusal.in_use
  register.remove(seen(register.boxes, 1))
  expect register.save_fragment(none, piece(:body, box: 1)) fails Refusal.missing
}

test "a saved register reads back, unless it has been edited to break a rule" {
  register = register_of([piece(rim(20, 60)), piece(rim(20, 40), box: 2)], [join(1, 2)])
  saved = json.encode(register)
  expect json.try_decode<Register>(saved) == register
  (good, bad) = each(
    (`"share":400`, `"share":401`),
    (`"home_box":2`, `"home_box":9`),
    (`"second":2`, `"second":3`),
    (`"F2"`, `"f1"`),
  )
  expect json.try_decode<Register>(saved.replace(good, bad)) is none
}

test "only the join that's named changes its certainty" {
  var register =
    register_of(List.filled(4, piece(:body)), [join(1, 2), join(1, 3), join(2, 3, :probable)])
  register.set_certainty(pair(1, 3), :probable)
  register.set_certainty(pair(1, 2), :physical)
  expect register.set_certainty(pair(1, 4), :probable) fails Refusal.missing
  expect register.joins == [join(1, 2), join(1, 3, :probable), join(2, 3, :probable)]
}

test "many fragments and joins are added after the earlier ones, all of them or none" {
  var register = register_of([piece(rim(20, 60)), piece(:body)], [join(1, 2)])
  before = copy register
  added = [
    Fragment { ..piece(rim(20, 40), layer: 2), id: 9, number: "N9" },
    Fragment { ..piece(rim(20, 1), box: 3), id: 4, number: "N4" },
  ]

  (twice, unknown, overfull) = (join(1, 2, :probable), join(4, 5), join(4, 9))
  expect register.add_all(added, [join(2, 9), each(twice, unknown, overfull)]) fails _
  expect register == before

  register.add_all(added, [join(2, 9, :probable)])
  expect register.fragments.values() == before.fragments.values() + added
  expect register.joins == [join(1, 2), join(2, 9, :probable)]
}

test "a form has its own name, and stays while a fragment has it" {
  var register = register_of([piece(:body, form: jar), piece(:base)])
  expect register.save(none, Form { name: "JAR" }) fails Refusal.name_taken("JAR")
  expect register.save(seen(register.forms, jar), Form { name: "JAR" }) == jar
  expect register.remove(seen(register.forms, jar)) fails Refusal.in_use
  register.remove(seen(register.forms, bowl))
  expect register.forms.values() == [Form { name: "JAR" }]
  expect register.save_fragment(none, piece(:body, form: bowl)) fails Refusal.missing
}

test "a saved register keeps its forms, even one that nothing has" {
  register = register_of([piece(:body, form: jar), piece(:base)])
  expect register.forms.size == 2
  expect json.try_decode<Register>(json.encode(register)) == register
}
