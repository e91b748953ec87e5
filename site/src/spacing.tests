// Names that differ only in the spaces inside them, on the page.
import json
import test_tabs { BrowserTab, css, role }
import ./helpers {
  choose_file, correct, go_to, listed_in, open_menu_item, open_with, propose_join, propose_merge,
  sheet_of, totals,
}
import ./rules/register { Register }
import ./storehouse/contents { Contents, storage_key }

with test_tabs

fn clay_count(tab: BrowserTab) -> Int { listed_in(tab, "Clay types").size }

test "a clay with a stray space is the same clay, and one with no space is another" {
  set_time_limit(2m)
  tab = open_with(Register(), "/")
  choose_file(tab, "csv", sheet_of("Number,Clay", ["A,Red slip", "B,Red  slip", "C,Red\u{a0}slip"]))
  expect clay_count(tab) == 1 and totals(tab) == "3 3 0 0 1"

  propose_join(tab, "A", "B")
  tab.press_in("Second fragment", "enter")
  tab.click("Save join")
  expect tab.texts(css(".vessel-card .badge")) == ["Certain"]

  open_menu_item(tab, "Clay types", "Add a clay…")
  tab.type("Name", "Red  slip")
  tab.click("Save clay")
  expect tab.texts(role(:alert)) == ["Red slip is already in the register."]
  tab.click("Close")

  choose_file(tab, "csv", sheet_of("Number,Clay", ["D,Redslip"]))
  expect clay_count(tab) == 2 and totals(tab) == "4 2 1 0 2"
}

test "a number with a stray space is the same number, in a sheet, a join and a search" {
  set_time_limit(2m)
  tab = open_with(Register(), "/")
  choose_file(tab, "csv", sheet_of("Number", ["K 1", "K  1"]))
  expect tab.texts(role(:alert))
    == ["Nothing was added from finds.csv. Line 3: K 1 is already in the register."]
  expect totals(tab) == "0 0 0 0 0"

  choose_file(tab, "csv", sheet_of("Number", ["K 1", "L\u{a0}20"]))
  go_to(tab, "Vessels")
  propose_join(tab, "K  1", "L  2")
  tab.press_in("Second fragment", "enter")
  tab.click("Save join")
  expect totals(tab) == "2 0 1 0 1"
  for search in ["K  1", "L 20"] {
    tab.type("Search vessels", search)
    expect tab.count(css(".vessel-card")) == 1
  }

  go_to(tab, "Fragments")
  tab.type(css("input[type=search]"), "L 20")
  tab.press("enter")
  expect tab.count(css("tbody a[href^='/fragments']")) == 1
}

// As the page wrote it when such names were two names.
const register_with_twins =
  `{"register":{"layers":[[1,{"dig":"Hill","name":"1","description":""}]],`
    + `"boxes":[[1,{"label":"1","rack":"A","shelf":"1"}]],"forms":[],`
    + `"clays":[[1,{"name":"Red slip","tint":"red"}],[2,{"name":"Red  slip","tint":"red"}]],`
    + `"fragments":[{"id":1,"number":"K 1","findspot":{"layer":1,"square":""},"home_box":1,"clay":1,`
    + `"part":"body","note":""},`
    + `{"id":2,"number":"K  1","findspot":{"layer":1,"square":""},"home_box":1,"clay":2,`
    + `"part":"body","note":""}],"joins":[]},"is_example":false}`

fn open_twins(is_backup: Bool) -> BrowserTab {
  tab = open_with(Register(), "/files")
  if is_backup {
    choose_file(tab, "json", register_with_twins)
  } else {
    tab.store(:unsent, storage_key, register_with_twins)
    tab.reload()
  }

  tab
}

test "a register or a backup with twin names opens whole, and each twin can be corrected" {
  set_time_limit(2m)
  tab = open_twins(each(true, false))
  expect tab.count(role(:alert)) == 0 and clay_count(tab) == 2 and totals(tab) == "2 2 0 0 2"
  for id in [1, 2] {
    tab.visit("/fragments/{id}")
    correct(tab, "Note (optional)", "Two  spaces")
    expect tab.texts(css(".record dd")).last() == "Two spaces"
  }

  saved = json.decode<Contents>(tab.stored(:unsent, storage_key) else "").register
  expect saved.fragments.map((_, it) => "{it.number}, {it.clay}, {it.note}")
    == ["K 1, 1, Two  spaces", "K  1, 2, Two  spaces"]

  tab.click("Edit")
  tab.type("Fragment number", "K2")
  tab.type("Clay type", "1")
  tab.click("Save fragment")
  expect totals(tab) == "2 2 0 0 1"
}

test "a twin can be merged into the other, by its own spacing" {
  set_time_limit(2m)
  (kept, duplicate) = each((1, "K  1"), (2, "K 1"))
  tab = open_twins(false)
  tab.visit("/fragments/{kept}")
  propose_merge(tab, duplicate)
  tab.press_in("Duplicate's number", "enter")
  tab.click("Save merge")
  expect tab.is_visible("Fragment K 1") and totals(tab) == "1 1 0 0 1"
}

// A field of one line drops line breaks from what it shows.
test "a twin whose number has a line break can be corrected too" {
  set_time_limit(2m)
  tab = open_with(Register(), "/files")
  tab.resize(1280, 900)
  choose_file(tab, "json", register_with_twins.replace("K  1", `K\n1`))
  tab.visit("/fragments/2")
  correct(tab, "Note (optional)", "Burnt")
  expect tab.texts(css("h1, .record dd:last-child")) == ["Fragment K 1", "Burnt"]
}
