import test_tabs { BrowserTab, css, open_tab, role }
import ../helpers { choose, open_with, the_pair }
import ../rules/register { Register }

with test_tabs

// The same numbers as the pair, on other pieces.
const other_pair = """
  Number,Dig,Layer,Box,Rack,Shelf,Clay,Part,Diameter,Share,Joins
  N1,Ditch,4,Q1,B,1,Red,Rim,20,30,
  N2,Ditch,4,Q2,B,2,Red,Body,,,N1
  """

// These go by links, since loading an address would forget what can be undone.
fn go_to(tab: BrowserTab, screen: Str) { tab.click(css("nav a", text: screen)) }

fn open_list(tab: BrowserTab) {
  go_to(tab, "Vessels")
  tab.click(css(".vessel-card:first-child a"))
}

fn add_sheet(tab: BrowserTab, sheet: Str) {
  go_to(tab, "Files")
  choose(tab, "csv", sheet)
  open_list(tab)
}

fn open_pair() -> BrowserTab {
  tab = open_with(Register(), "/")
  add_sheet(tab, the_pair)
  tab
}

fn start_empty(tab: BrowserTab) {
  go_to(tab, "Files")
  tab.click("Start an empty register")
  tab.click("Replace it")
}

fn download_backup(tab: BrowserTab) -> Text {
  go_to(tab, "Files")
  tab.click("Download a backup")
  tab.downloads().last()?.text() else panic("nothing was downloaded")
}

fn remove(tab: BrowserTab, number: Str) {
  tab.click(role(:link, number))
  tab.click("Remove")
  tab.click("Remove it")
}

fn correct(tab: BrowserTab, number: Str, field: Str, text: Str) {
  tab.click(role(:link, number))
  tab.click("Edit")
  tab.type(field, text)
  tab.click("Save fragment")
}

// The open list's count, and then the numbers that are ticked on it.
fn fetched(tab: BrowserTab) -> Text {
  tab.texts(css(".progress, .pick:has(:checked) b")).join(", ")
}

test "another register's piece doesn't get a tick by its number, and undo brings the tick back" {
  set_time_limit(2m)
  tab = open_pair()
  tab.click("Fetched N1")
  start_empty(tab)
  add_sheet(tab, other_pair)
  expect fetched(tab) == "0 of 2 fetched"
  for _ in 0..2 { tab.click("Undo") }
  expect fetched(tab) == "1 of 2 fetched, N1"
  for _ in 0..2 { tab.click("Redo") }
  expect fetched(tab) == "0 of 2 fetched"
}

test "a piece that's recorded under a removed piece's number starts unticked" {
  set_time_limit(2m)
  tab = open_pair()
  for number in ["N1", "N2"] { tab.click("Fetched {number}") }
  remove(tab, "N1")
  tab.click("Add a fragment")
  tab.type("Fragment number", "N1")
  tab.click(role(:radio, "Body"))
  tab.type("Clay type", "Red")
  tab.type("Home box", "Box P1")
  tab.type("Find layer", "Hill, layer 1")
  tab.click("Save fragment")
  go_to(tab, "Vessels")
  tab.click("Record a join")
  tab.type("First fragment", "N1")
  tab.type("Second fragment", "N2")
  tab.focus("They physically join")
  tab.click("Save join")
  open_list(tab)
  expect fetched(tab) == "1 of 2 fetched, N2"
  tab.reload()
  expect fetched(tab) == "1 of 2 fetched, N2"
}

test "opening a backup leaves no piece ticked, unless it's cancelled" {
  set_time_limit(2m)
  tab = open_pair()
  tab.click("Fetched N1")
  backup = download_backup(tab)
  open_list(tab)
  correct(tab, "N2", "Note (optional)", "Burnt")
  for (answer, expected) in [("Cancel", "1 of 2 fetched, N1"), ("Replace it", "0 of 2 fetched")] {
    go_to(tab, "Files")
    choose(tab, "json", backup)
    tab.click(answer)
    open_list(tab)
    expect fetched(tab) == expected
  }
}
