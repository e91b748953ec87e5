test "a measure is read with a point or a comma, and with or without its unit" {
  expect read_share(each("12.5", "12,5", " 12.5 % ", "12.50")) == 125
  expect read_diameter(each("18", "18.0", "18cm")) == 180
}

test "a share is more than nothing, and at most a full circle" {
  expect read_share("0.1") == 1 and read_share("100") == 1000
  expect read_share(each("", "0", "-5", "100.1", "12.55", "half", "12 cm")) is none
}

test "a measure reads back as it was written" (share: Share, diameter: Diameter) {
  expect read_share(percent(share)) == share
  expect read_diameter(centimeters(diameter)) == diameter
}

test "a span gives both of its ends only if they differ" {
  expect Span.of([195, 180, 190])?.text() == "18–19.5 cm"
  expect Span.of([180, 180])?.text() == "18 cm"
  expect Span.of([]) is none
}
