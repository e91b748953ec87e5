import ./fixtures { jar, piece, register_of, seen }

test "a choice stands while its record keeps its name, and lapses when it doesn't" {
  var register = register_of([piece(:body, form: jar)])
  entry = Entry { ..Entry.of(register.fragments[1], register), number: "N1" }
  layer = Layer { dig: "Hill", name: "1", description: "Ash" }
  box = StorageBox { label: "1", rack: "Z", shelf: "9" }
  _ = register.save_layer(seen(register.layers, 1), layer)
  _ = register.save_box(seen(register.boxes, 1), box)
  _ = register.save_clay(seen(register.clays, 1), Clay { name: "Red", tint: :pink })
  var trial = copy register
  expect entry.save(edit trial, none) == 2

  choice = Choice.all[each(0..Choice.all.size)]
  _ = match choice {
    :clay => register.save_clay(seen(register.clays, 1), Clay { name: "Pink", tint: :pink })
    :form => register.save_form(seen(register.forms, jar), Form { name: "Jug" })
    :layer => register.save_layer(seen(register.layers, 1), Layer { ..layer, dig: "Ditch" })
    :box => register.save_box(seen(register.boxes, 1), StorageBox { ..box, label: "77" })
  }

  expect Choice.all.filter(it => entry.lapsed(it, register) is not none) == [choice]
  expect entry.save(edit register, none) fails Unfinished { .. }
}
