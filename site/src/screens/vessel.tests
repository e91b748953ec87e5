import test_tabs { css }
import ../helpers { open_sample, open_sheet, sample }

with test_tabs

test "opening a vessel lists its pieces in shelf order" {
  tab = open_sample("/")
  tab.click("Vessel A1")
  expect tab.texts(css(".stats dd")) == ["4", "62.5%", "20–21 cm", "3 layers", "3 boxes"]
  expect tab.is_visible("From 2 digs")
  expect tab.texts(css(".stop .place"))
    == ["Rack A, shelf 2", "Rack A, shelf 10", "Rack B, shelf 1"]
  expect tab.texts(css(".stop h3, .stop .what")) == [
    "Box 3",
    "A3 Body",
    "Box 2",
    "A2 Rim, 37.5% of Ø 21 cm",
    "Box 1",
    "A1 Rim, 25% of Ø 20 cm",
    "A4 Base",
  ]
  expect tab.texts(css(".findspot"))
    == ["Ditch, layer 1", "Hill, layer 10", "Hill, layer 2, square C4", "Hill, layer 2"]
}

test "a dig that's written in two ways is one dig, as it is under Layers" {
  sheet = sample.replace("A2,Hill", "A2,HILL")
  tab = open_sheet(sheet, "/layers")
  expect tab.texts(css(".dig h2")) == ["Ditch", "Hill", "All digs"]
  tab.visit("/vessels/1")
  expect tab.texts(css(".stats dt"))[3] == "From 2 digs"
}

test "the drawing has each piece and join, and is numbered as the list is" {
  tab = open_sample("/vessels/1")
  expect [".sherd", ".sherd.rim", "line.join", "line.probable"].map(it => tab.count(css(it)))
    == [4, 2, 4, 1]

  // The probable join is from A3, which is fetched first, to A4, which is fetched last.
  for (end, marker) in [("1", "1"), ("2", "4")] {
    for axis in ["x", "y"] {
      expect tab.attribute(css("line.probable"), "{axis}{end}")
        == tab.attribute(css(".pot text", text: marker), axis)
    }
  }

  tab.hover("Fetched A2")
  expect tab.attribute(css(".sherd.pointed-at"), "data-tip") == "A2: Rim, 37.5% of Ø 21 cm"
  expect tab.texts(css("g.pointed-at")) == ["2"]
}

test "an address with no vessel says so" {
  expect open_sample("/vessels/99").is_visible("There's no such vessel")
}

test "each join says whether removing it would split the vessel, and it does just that" {
  tab = open_sample("/vessels/1")
  tab.click("Joins (4)")
  spare = "Other joins connect these too."
  expect tab.texts(css(".joins b")) == ["A1 and A2", "A1 and A3", "A2 and A3", "A3 and A4"]
  expect tab.texts(css(".joins small"))
    == [spare, spare, spare, "Removing it splits the pieces into 3 and 1."]
  tab.double_click("Remove the join of A1 and A2")
  expect tab.is_visible("Joins (3)") and tab.texts(css(".stats dd"))[..2] == ["4", "62.5%"]
  tab.click("Remove the join of A1 and A3")
  expect tab.texts(css("h1")) == ["Vessel A2"]
    and tab.texts(css(".stats dd"))[..2] == ["3", "37.5%"]
}

test "confirming its last probable join makes a vessel certain" {
  tab = open_sample("/vessels/1")
  tab.click("Joins (4)")
  tab.type("Join of A3 and A4", "Physical")
  expect tab.texts(css("hgroup .badge")) == ["Certain"]
}

test "an impossible group says why, and offers to remove the join that's in doubt" {
  tab = open_sample("/")
  tab.click("Group C1")
  expect tab.texts(css(".conflict"))
    == ["C1 measures 12 cm and C2 measures 30 cm, but one rim varies by 2 cm at most."]
  tab.click("Separate C1 and C2")
  expect tab.count(css(".conflict")) == 0
  tab.visit("/")
  expect tab.texts(css(".stats dd")) == ["11", "5", "2", "0", "5"]
}

test "pointing at a join lights up its two pieces, and the list stays open after a split" {
  tab = open_sample("/vessels/4?panel=joins")
  tab.hover("Remove the join of A3 and A4")
  expect tab.texts(css("g.pointed-at")) == ["1", "4"]
  tab.click("Remove the join of A3 and A4")
  expect tab.texts(css(".joins b")) == ["A1 and A2", "A1 and A3", "A2 and A3"]
}

test "a rim piece is drawn across its share of the circle, in its clay's color" {
  // 45% of a circle reaches 81 degrees to each side of the top, and the lip's radius is 150.
  tab = open_sample("/vessels/5")
  points = tab.attribute(css(".sherd.rim"), "points") else ""
  expect points.starts_with("-148.2,-23.5 ") and points.contains(" 148.2,-23.5 ")

  red = tab.attribute(css(".sherd.rim"), "style")
  tab.visit("/vessels/10")
  expect tab.attribute(css(".sherd"), "style") != red
}
