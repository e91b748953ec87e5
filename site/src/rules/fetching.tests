import ./fixtures { piece, register_of }

test "pieces are fetched by rack, then shelf, then number" {
  register = register_of([1, 3, 2, 1, 1, 1, 1, 1, 1, 3].map(box => piece(:body, box: box)))
  picks = fetch_list(register.fragments.values().reversed(), register.boxes)
  expect picks[..4].map(pick => "{pick.box.place()}: {pick.piece.number}") == [
    "Rack A, shelf 2: F2",
    "Rack A, shelf 2: F10",
    "Rack A, shelf 10: F3",
    "Rack B, shelf 1: F1",
  ]
}

// Fetches a piece from a box at each of these places, and gives the places in the order of the
// walk.
fn walk(places: [(Text, Text)]) -> List<Text> {
  var boxes = Map<Id, StorageBox>()
  for at, (rack, shelf) in places { boxes[at + 1] = StorageBox { label: "{at}", rack, shelf } }
  fetch_list(boxes.map((id, _) => piece(:body, box: id)), boxes)
    .map(pick => "{pick.box.rack}/{pick.box.shelf}")
}

test "a rack or a shelf is finished before one whose name sorts the same" {
  expect walk([("A", "1"), ("Å", "2"), ("a", "3")]) == ["A/1", "a/3", "Å/2"]
  expect walk([("A", "2"), ("A", "02"), ("A", "2")]) == ["A/02", "A/2", "A/2"]
}

test "numbered racks and shelves are walked in the order of their numbers" {
  (prefix, suffix) = each(("", ""), ("R", ""), ("Bay 3.", ""), ("", "b"))
  names = List.filled_by(1100, at => "{prefix}{at}{suffix}")
  expect walk(names.reversed().map(it => (it, Text("1")))) == names.map(it => "{it}/1")
  expect walk(names.reversed().map(it => (Text("A"), it))) == names.map(it => "A/{it}")
}

test "lettered racks are walked in the order of the alphabet, in either case" {
  racks = "a B c D e F g H i J k L m N o P q R s T u V w X y Z".words().list()
  expect walk(racks.reversed().map(it => (Text(it), Text("1")))) == racks.map(it => "{it}/1")
}
