import ./fixtures { jar, piece, register_of, seen }

test "a choice stands while its record keeps its name, and lapses when it doesn't" {
  var register = register_of([piece(:body, form: jar)])
  entry = Entry { ..Entry.of(register.fragments[1], register), number: "N1" }
  layer = Layer { dig: "Hill", name: "1", description: "Ash" }
  box = StorageBox { label: "1", rack: "Z", shelf: "9" }
  _ = register.save(seen(register.layers, 1), layer)
  _ = register.save(seen(register.boxes, 1), box)
  _ = register.save(seen(register.clays, 1), Clay { name: "Red", tint: :pink })
  var trial = copy register
  expect entry.save(edit trial, none) == 2

  kind = ListKind.all[each(0..ListKind.all.size)]
  _ = match kind {
    :clay => register.save(seen(register.clays, 1), Clay { name: "Pink", tint: :pink })
    :form => register.save(seen(register.forms, jar), Form { name: "Jug" })
    :layer => register.save(seen(register.layers, 1), Layer { ..layer, dig: "Ditch" })
    :box => register.save(seen(register.boxes, 1), StorageBox { ..box, label: "77" })
  }

  expect ListKind.all.filter(it => entry.lapsed(it, register) is not none) == [kind]
  expect entry.save(edit register, none) fails Unfinished { .. }
}
