import ./fixtures { piece, register_of }

test "pieces are fetched by rack, then shelf, then number" {
  register = register_of([1, 3, 2, 1, 1, 1, 1, 1, 1, 3].map(box => piece(:body, box: box)))
  picks = fetch_list(register.fragments.values().reversed(), register.boxes)
  expect picks[..4].map(pick => "{pick.box.place()}: {pick.piece.number}") == [
    "Rack A, shelf 2: F2",
    "Rack A, shelf 2: F10",
    "Rack A, shelf 10: F3",
    "Rack B, shelf 1: F1",
  ]
}
