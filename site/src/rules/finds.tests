test "boxes are ordered by rack, shelf and label, with their numbers read as numbers" {
  walk = [
    StorageBox { label: "9", rack: "a", shelf: "2" },
    StorageBox { label: "10", rack: "A", shelf: "2" },
    StorageBox { label: "3", rack: "A", shelf: "10" },
    StorageBox { label: "1", rack: "B", shelf: "1" },
  ]
  expect walk.reversed().sorted_by(box => box.order()) == walk
}
