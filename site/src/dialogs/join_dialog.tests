import test_tabs { css }
import ../helpers { download_csv, open_rows, open_sample, propose_join }

with test_tabs

test "a join closes a rim, and its pieces keep their findspots and boxes" {
  tab = open_sample("/vessels/1")
  expect propose_join(tab, "l1", "A2") == ["Vessel A1 would have 5 pieces and 100% of its rim."]
  tab.click("They probably belong together")
  tab.click("Save join")
  expect tab.texts(css(".stats dd"))[..2] == ["5", "100%"]
  expect tab.texts(css(".stop h3, .stop b"))
    == ["Box 3", "A3", "L1", "Box 2", "A2", "Box 1", "A1", "A4"]
  expect tab.texts(css(".findspot"))[..2] == ["Ditch, layer 1", "Hill, layer 10"]
  tab.click("Joins (5)")
  expect tab.value("Join of A2 and L1") == "probable"
}

test "a join that can't be made says why, and can't be saved" {
  attempts = [
    ("A4", "B2", "The vessel with A1 would have 107.5% of a rim, which is over a full circle."),
    ("A2", "A1", "Those two fragments are already joined."),
    ("A1", "a1", "A fragment can't join itself."),
    ("A1", "Z9", "No fragment has the number Z9."),
    ("A1", "", "Choose two fragments to see what they would make."),
  ]
  tab = open_sample("/")
  for (first, second, reason) in attempts {
    expect propose_join(tab, first, second) == [reason] and tab.is_disabled("Save join")
  }
}

test "a join of two clays is warned about, and flagged once it's saved" {
  tab = open_sample("/")
  expect propose_join(tab, "B2", "L2")[1]
    == "It would be flagged as impossible. B1 is Red, but L2 is Gray."
  tab.click("Save join")
  expect tab.texts(css(".impossible h2")) == ["Group B1", "Group C1"]
}

test "a join of two forms is warned about and flagged, and no join changes a recorded form" {
  set_time_limit(2m)
  tab = open_rows(
    "Number,Form,Part,Diameter,Share",
    ["A,Bowl,Rim,20,10", "B,,Body,,", "C,Jar,Base,,"],
    "/fragments/2",
  )
  record = tab.texts(css(".record dd"))
  expect tab.texts(css(".suggestions a")) == ["A", "C"]
  tab.click("Join to A")
  tab.click("Save join")
  expect tab.is_visible("Certain") and tab.texts(css(".record dd")) == record
  expect tab.count(css(".suggestions a")) == 0
  tab.reload()
  expect download_csv(tab).contains("B,Hill,1,,1,A,1,Red,,Body,,,A,,")

  tab.visit("/vessels/2")
  expect tab.texts(css("h1, .form")) == ["Vessel A", "Bowl"]
  conflict = "A has the form Bowl, but C has the form Jar."
  expect propose_join(tab, "B", "C")[1] == "It would be flagged as impossible. {conflict}"
  tab.click("Save join")
  expect tab.is_visible("Impossible") and tab.texts(css(".conflict")) == [conflict]

  tab.click("Joins (2)")
  tab.click("Remove the join of A and B")
  expect tab.texts(css("h1, .form")) == ["Vessel B", "Jar"]
  tab.visit("/fragments/2")
  expect tab.texts(css(".record dd")) == record
}

test "a join can be recorded from the keyboard, by the start of each number" {
  tab = open_sample("/")
  tab.click("Record a join")
  expect tab.is_focused("First fragment")
  for (field, typed) in [("First fragment", "b"), ("Second fragment", "l")] {
    tab.type(field, typed)
    tab.press("enter")
  }

  tab.press("enter")
  expect tab.is_visible("Joined B1 and L1.")
}
