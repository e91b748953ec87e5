import ./fixtures { piece, register_of }

test "pieces are fetched by rack, then shelf, then number" {
  register = register_of([1, 3, 2, 1, 1, 1, 1, 1, 1, 3].map(box => piece(:body, box: box)))
  picks = fetch_list(register.fragments.values().reversed(), register.boxes)
  expect picks[..4].map(pick => "{pick.box.place()}: {pick.piece.number}") == [
    "Rack A, shelf 2: F2",
    "Rack A, shelf 2: F10",
    "Rack A, shelf 10: F3",
    "Rack B, shelf 1: F1",
  ]
}

// Fetches a piece from a box at each of these places, and gives the places in the order of the
// walk.
fn walk(places: [(Str, Str)]) -> List<Text> {
  var boxes = Map<Id, StorageBox>()
  for at, (rack, shelf) in places { boxes[at + 1] = StorageBox { label: "{at}", rack, shelf } }
  fetch_list(boxes.map((id, _) => piece(:body, box: id)), boxes)
    .map(pick => "{pick.box.rack}/{pick.box.shelf}")
}

test "a rack or a shelf is finished before one whose name sorts the same" {
  expect walk([("A", "1"), ("Å", "2"), ("a", "3")]) == ["A/1", "a/3", "Å/2"]
  expect walk([("A", "2"), ("A", "02"), ("A", "2")]) == ["A/02", "A/2", "A/2"]
}
