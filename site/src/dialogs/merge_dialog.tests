import csv
import test_tabs { BrowserTab, css, open_tab, role }
import ../helpers {
  changed_elsewhere, choose_file, correct, download_backup, download_csv, enter_fragment, go_to,
  is_preview_covered, open_rows, open_sheet, open_with_lookalikes, pot_counts, propose_merge,
  sheet_of, ticks_shown,
}

with test_tabs

// In each register here, K is the first fragment.
const page_of_k = "/fragments/1"

fn merge(tab: BrowserTab, number: Str) {
  propose_merge(tab, number)
  tab.click("Save merge")
  expect tab.address() == page_of_k and tab.count(css("dialog")) == 0
}

fn numbers(tab: BrowserTab) -> List<Text> {
  go_to(tab, "Fragments")
  tab.texts(css("tbody a"))
}

// Each join on the open page, with its certainty.
fn joins(tab: BrowserTab) -> List<Text> {
  tab.texts(css(".joins b")).map(names => "{names}: {tab.value("Join of {names}")}")
}

test "a rim that was recorded twice counts once, and the duplicate's number is free again" {
  set_time_limit(2m)
  tab = open_rows("Number,Part,Diameter,Share", ["K,Rim,20,60", "D,Rim,20,60"], "/")
  expect pot_counts(tab) == ["2 pots", "2 pots"]
  tab.visit(page_of_k)
  merge(tab, "D")
  expect tab.is_visible("Merged D into K.") and numbers(tab) == ["K"]
  expect pot_counts(tab) == ["1 pot", "1 pot"]
  tab.click(css(".name b", text: "Layer 1"))
  expect tab.texts(css(".by-form td")) == ["No form", "1", "60%", ""]

  enter_fragment(tab, "D")
  tab.click("Save fragment")
  expect numbers(tab).sorted() == ["D", "K"]
}

test "the duplicate's joins pass on as they were, to the vessel, its fetch list and the CSV" {
  set_time_limit(2m)
  tab = open_rows("Number,Joins,Probably with", ["K,A,", "D,B,C", "A,,", "B,,", "C,,"], page_of_k)
  merge(tab, "D")
  go_to(tab, "Vessels")
  expect tab.texts(css(".vessel-card .badge")) == ["Probable"]
  tab.visit("/vessels/1")
  expect tab.texts(css(".pick b")) == ["A", "B", "C", "K"]
  tab.click("Joins (3)")
  expect joins(tab) == ["K and A: physical", "K and B: physical", "K and C: probable"]

  sheet = download_csv(tab)
  expect csv.rows(sheet, ',')[1..].map(cells => cells.join(",")) == [
    "K,Hill,1,,1,A,1,Red,,Body,,,A;B,C,",
    "A,Hill,1,,1,A,1,Red,,Body,,,K,,",
    "B,Hill,1,,1,A,1,Red,,Body,,,K,,",
    "C,Hill,1,,1,A,1,Red,,Body,,,,K,",
  ]

  tab.visit("/fragments/4")
  tab.click("Remove the join of K and B")
  expect tab.is_visible("Fragment B") and tab.is_visible("Loose")
}

test "two joins to one piece leave one, and the join between the two records goes" {
  set_time_limit(2m)
  (kept, duplicate, certainty, standing) = each(
    ("K,,A", "D,A;K,", "physical", "Certain"),
    ("K,A,", "D,K,A", "physical", "Certain"),
    ("K,,A", "D,K,A", "probable", "Probable"),
  )
  tab = open_rows("Number,Joins,Probably with", [kept, duplicate, "A,,"], page_of_k)
  merge(tab, "D")
  tab.click("Vessel K")
  tab.click("Joins (1)")
  expect joins(tab) == ["K and A: {certainty}"] and tab.is_visible(standing)
}

test "both records are shown first, and the one that stays takes nothing but the joins" {
  set_time_limit(2m)
  sheet = """
    Number,Dig,Layer,Square,Box,Rack,Shelf,Clay,Form,Part,Joins,Note
    K,Hill,1,,1,A,1,Red,,Body,,Painted
    D,Hill,2,C4,2,A,2,Gray,Bowl,Base,A,Burnt
    A,Hill,1,,1,A,1,Red,,Body,,
    """
  tab = open_sheet(sheet, "/fragments/2")
  expect tab.is_visible("Impossible")
  tab.visit(page_of_k)
  expect propose_merge(tab, "D") == ["Vessel K would have 2 pieces and 0% of its rim."]
  record: List<Text> = ["Body", "Red", "Hill, layer 1", "Box 1 · Rack A, shelf 1", "Painted"]
  expect tab.texts(css(".stays h3, .stays dd")) == ["K stays"] + record
  expect tab.texts(css(".goes h3, .goes dd")) == [
    "D goes",
    "Base",
    "Gray",
    "Bowl",
    "Hill, layer 2, square C4",
    "Box 2 · Rack A, shelf 2",
    "Burnt",
  ]

  tab.click("Save merge")
  expect tab.texts(css(".record dd")) == record
  tab.click("Vessel K")
  expect tab.texts(css("hgroup :is(.badge, .form, .clay)")) == ["Certain", "Red"]
  expect pot_counts(tab) == ["1 pot", "0 pots", "1 pot"]

  go_to(tab, "Fragments")
  tab.click("Add a fragment")
  offered = tab.texts(css("dialog option"))
  for name in ["Hill, layer 2", "Box 2", "Gray", "Bowl"] { expect offered.has(name) }
}

test "a merge that makes an impossible group is warned about, and can be saved" {
  set_time_limit(2m)
  tab = open_rows("Number,Form,Joins", ["K,Bowl,", "D,,A", "A,Jar,"], page_of_k)
  conflict = "K has the form Bowl, but A has the form Jar."
  expect propose_merge(tab, "D")[1] == "It would be flagged as impossible. {conflict}"
  tab.click("Save merge")
  expect tab.is_visible("Impossible") and tab.texts(css(".conflict")) == [conflict]
  expect pot_counts(tab) == ["2 pots", "2 pots"]
}

test "the duplicate's tick goes with it, and one Undo brings back all that there was" {
  set_time_limit(2m)
  tab = open_rows("Number,Joins", ["K,A", "D,B", "A,", "B,"], page_of_k)
  backup = download_backup(tab)
  tab.visit("/vessels/2")
  for number in ["D", "B"] { tab.click("Fetched {number}") }
  tab.visit(page_of_k)
  merge(tab, "D")
  tab.click("Vessel K")
  expect tab.texts(css(".pick b")) == ["A", "B", "K"] and ticks_shown(tab) == "1 of 3 fetched, B"

  tab.click("Undo")
  expect tab.texts(css(".pick b")) == ["A", "K"] and ticks_shown(tab) == "0 of 2 fetched"
  expect tab.is_disabled("Undo") and download_backup(tab) == backup
  go_to(tab, "Vessels")
  tab.click(css(".vessel-card a[href='/vessels/2']"))
  expect ticks_shown(tab) == "2 of 2 fetched, B, D"

  tab.click("Redo")
  tab.visit("/vessels/1")
  tab.reload()
  expect tab.texts(css(".pick b")) == ["A", "B", "K"] and ticks_shown(tab) == "1 of 3 fetched, B"
}

test "the record that stays keeps its own tick, or lack of one, even under the duplicate's number" {
  set_time_limit(2m)
  (ticked, expected) = each(("K", "1 of 2 fetched, D"), ("D", "0 of 2 fetched"))
  tab = open_rows("Number,Joins", ["K,A", "D,A", "A,"], page_of_k)
  tab.visit("/vessels/1")
  tab.click("Fetched {ticked}")
  tab.visit(page_of_k)
  merge(tab, "D")
  correct(tab, "Fragment number", "D")
  tab.visit("/vessels/1")
  expect ticks_shown(tab) == expected
}

test "a merge that's refused or cancelled changes nothing, and a number may be in any case" {
  set_time_limit(2m)
  tab = open_rows("Number", ["K", "D"], page_of_k)
  backup = download_backup(tab)
  attempts = [
    ("K", "A fragment can't be its own duplicate."),
    ("Z", "No fragment has the number Z."),
    ("", "Choose the duplicate to see what the merge would make."),
    ("D", "Fragment K would be joined to nothing."),
  ]
  for (number, outcome) in attempts {
    tab.visit(page_of_k)
    expect propose_merge(tab, number) == [outcome]
    expect tab.is_disabled("Save merge") == (number != "D")
    expect tab.is_visible(css(".goes")) == (number == "D")
    tab.click("Close")
    expect download_backup(tab) == backup and tab.is_disabled("Undo")
  }

  tab.visit(page_of_k)
  merge(tab, "d")
  expect numbers(tab) == ["K"]
}

test "a merge that would overfill a rim is refused, with the total" {
  set_time_limit(2m)
  tab = open_rows(
    "Number,Part,Diameter,Share,Joins",
    ["K,Rim,20,60,", "D,Rim,20,55,A", "A,Rim,20,45,"],
    page_of_k,
  )
  expect propose_merge(tab, "D")
    == ["The vessel with K would have 105% of a rim, which is over a full circle."]
  expect tab.is_disabled("Save merge") and tab.texts(css(".records h3")) == ["K stays", "D goes"]
}

test "a merge can be made from the keyboard, by the start of the number" {
  set_time_limit(2m)
  tab = open_rows("Number", ["K", "D17"], page_of_k)
  tab.click("Merge a duplicate")
  expect tab.is_focused("Duplicate's number")
  tab.type("Duplicate's number", "d")
  tab.press("enter")
  expect tab.is_visible("D17 goes")
  tab.press("enter")
  expect tab.is_visible("Merged D17 into K.")
}

test "a merge is refused if another tab has corrected either record since it was shown" {
  set_time_limit(2m)
  first = open_rows("Number", ["K", "D"], page_of_k)
  second = open_tab(each(page_of_k, "/fragments/2"))
  expect propose_merge(first, "D") == ["Fragment K would be joined to nothing."]
  correct(second, "Note (optional)", "Another piece after all")
  expect first.texts(css(".outcome p")) == [changed_elsewhere] and first.is_disabled("Save merge")

  first.click("Close")
  merge(first, "D")
  expect numbers(second) == ["K"]
}

test "two tabs can't each merge away the record that the other keeps" {
  set_time_limit(2m)
  (first, second) =
    (open_rows("Number,Joins", ["K,", "D,A", "A,"], page_of_k), open_tab("/fragments/2"))
  for (tab, number) in [(first, "D"), (second, "K")] {
    expect propose_merge(tab, number).size == 1 and not tab.is_disabled("Save merge")
  }

  second.click("Save merge")
  expect first.is_visible("There's no such fragment") and first.count(css("dialog")) == 0
  expect joins(second) == ["D and A: physical"]
}

test "a merge doesn't take a piece that another tab has since recorded under the number" {
  set_time_limit(2m)
  (first, second) = (open_rows("Number", ["K", "D"], page_of_k), open_tab(page_of_k))
  propose_merge(first, "D")
  merge(second, "D")
  expect first.texts(css(".outcome p, .goes"))
    == ["Something that this needs has been removed from the register."]

  // The new piece gets the old one's id as well as its number.
  choose_file(second, "csv", sheet_of("Number,Part", ["D,Base"]))
  expect first.texts(css(".outcome p, .goes")) == [changed_elsewhere]
  expect first.is_disabled("Save merge")
}

test "a join that another tab gives the duplicate shows in the preview, and passes on too" {
  set_time_limit(2m)
  (first, second) = (open_rows("Number", ["K", "D", "A"], page_of_k), open_tab("/fragments/2"))
  propose_merge(first, "D")
  second.click("Join to A")
  second.click("Save join")
  expect first.texts(css(".outcome p")) == ["Vessel K would have 2 pieces and 0% of its rim."]
  first.click("Save merge")
  expect joins(first) == ["K and A: physical"]
}

test "going back to another fragment's page doesn't carry a merge along" {
  set_time_limit(2m)
  tab = open_rows("Number", ["K", "D", "A"], page_of_k)
  tab.click(role(:link, "A"))
  propose_merge(tab, "D")
  expect tab.texts(css(".records h3")) == ["A stays", "D goes"]
  tab.back()
  expect tab.texts(css("h1, .goes, .outcome svg")) == ["Fragment K"]
}

test "the suggestions don't cover the records or the warning of a merge that can be saved" {
  set_time_limit(2m)
  tab = open_with_lookalikes(10)
  tab.resize(1280, 900)
  tab.click("Merge a duplicate")
  tab.type("Duplicate's number", "D1")
  expect tab.count(role(:option)) == 11 and tab.is_enabled("Save merge")
  expect tab.texts(css(".records h3")) == ["K stays", "D1 goes"]
  expect tab.has_text(css(".outcome"), "It would be flagged as impossible.")
  expect not is_preview_covered(tab)
  tab.click("Save merge")
  expect tab.is_visible("Impossible") and joins(tab) == ["K and A: physical"]
}
