import test_tabs { css, open_tab, role }
import ../helpers { choose_file, correct, open_rows, open_sample, open_with, sheet_of, totals }
import ../rules/fixtures { join, piece, register_of }
import ../rules/register { Register }

with test_tabs

test "joining and unjoining a suggested piece leaves the fragment's record as it was" {
  tab = open_sample("/fragments")
  tab.click("L1")
  record: List<Text> = ["Rim, 37.5% of Ø 20 cm", "Red", "Hill, layer 10", "Box 3 · Rack A, shelf 2"]
  expect tab.texts(css(".record dd")) == record
  expect tab.texts(css(".suggestions a")) == ["A1", "A2", "B1", "A3", "A4", "B2"]
  expect tab.texts(css(".suggestions small"))[1..4]
    == ["Its rim agrees · in box 2", "Its rim agrees · in box 1", "Same clay · in box 3"]
  tab.click("Join to B1")
  tab.click("Save join")
  expect tab.is_visible("Vessel B1") and tab.texts(css(".record dd")) == record
  expect tab.count(css(".sherd.faded")) == 2
  tab.click("Remove the join of B1 and L1")
  expect tab.is_visible("Loose") and tab.texts(css(".record dd")) == record
}

test "a corrected share may close the rim, but not pass it" {
  tab = open_sample("/vessels/1")
  tab.click("A1")
  correct(tab, "Share of the rim in %", "62.6")
  expect tab.has_text(role(:alert), "would have 100.1% of a rim")
  tab.type("Share of the rim in %", "62.5")
  tab.click("Save fragment")
  expect tab.texts(css(".record dd")) == [
    "Rim, 62.5% of Ø 20 cm",
    "Red",
    "Hill, layer 2, square C4",
    "Box 1 · Rack B, shelf 1",
    "Painted",
  ]
}

test "correcting a diameter turns an impossible group into a vessel" {
  tab = open_sample("/fragments/8")
  expect tab.is_visible("Group C1")
  correct(tab, "Rim diameter in cm", "13")
  expect tab.is_visible("Vessel C1") and tab.count(css(".conflict")) == 0
}

test "a removed fragment takes its joins, and Undo brings them all back" {
  tab = open_sample("/fragments/3")
  tab.click("Remove")
  expect tab.is_visible("Its 3 joins will go with it.")
  tab.click("Remove it")
  tab.click("Vessels")
  expect tab.texts(css(".stats dd"))[..2] == ["10", "4"]
  tab.click("Undo")
  expect tab.is_visible("4 pieces in 3 boxes")
}

test "a correction doesn't bring back a fragment that another tab has removed" {
  first = open_sample("/fragments/3")
  first.click("Edit")
  second = open_tab("/fragments/3")
  second.click("Remove")
  second.click("Remove it")
  expect first.is_visible("There's no such fragment") and first.count(role(:dialog)) == 0
}

test "an empty list of suggestions doesn't blame the clay or the rim when neither is the reason" {
  // L2 is a gray body piece, so it could go with C1 or with C2, but their group is impossible. The
  // two pieces of the other register have nothing left to join but each other.
  tab = if each(true, false) {
    open_sample("/fragments/10")
  } else {
    open_with(register_of([piece(:body), piece(:base)], [join(1, 2)]), "/fragments/1")
  }

  expect tab.texts(css("p.muted")).last()
    == "No loose fragment or other vessel could be from its pot."
}

test "a correction may give a group another form, and the flag names them all" {
  tab = open_rows(
    "Number,Form,Part,Joins",
    ["A,Bowl,Neck,B", "B,,Body,C", "C,Jar,Base,", "D,Cup,Base,"],
    "/fragments/2",
  )
  expect tab.texts(css(".conflict")) == ["A has the form Bowl, but C has the form Jar."]
  correct(tab, "Pot form", "Cup")
  expect tab.texts(css(".conflict"))
    == ["A has the form Bowl, but B has the form Cup and C has the form Jar."]
}

test "the pieces worth trying go by square, then layer, then clay, and six show at first" {
  rows = ["K,1,C4", "F1,2,C4", "F2,2,C4", "F3,2,C4", "F4,2,C4", "F5,2,C4", "L,1,D5", "S,1,C4"]
  tab = open_rows("Number,Layer,Square", rows, "/fragments/1")
  expect tab.texts(css(".suggestions a")) == ["S", "L", "F1", "F2", "F3", "F4"]
  expect tab.texts(css(".suggestions small"))
    == [
      "Same layer and square",
      "Same layer",
      "Same clay",
      "Same clay",
      "Same clay",
      "Same clay",
    ].map(clue => "{clue} · in box 1")
  tab.click("Show more of the 7")
  expect tab.texts(css(".suggestions a")) == ["S", "L", "F1", "F2", "F3", "F4", "F5"]
}

test "a chip that joins a complete rim is flagged, and nothing is worth trying against it" {
  tab = open_with(Register(), "/files")
  sheet = sheet_of("Number,Part,Diameter,Share,Joins", ["R,Rim,20,100,", "C,Rim chip,,,R"])
  choose_file(tab, "csv", sheet)
  expect totals(tab) == "2 0 0 1 1"
  tab.visit("/fragments/2")
  expect tab.texts(css(".conflict"))
    == ["The rim is already complete, so there's no room for the chip C."]
  expect tab.texts(css("p.muted")).last() == "Settle its group's conflict first."
}
