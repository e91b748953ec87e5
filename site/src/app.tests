import json
import test_tabs { css, open_tab }
import ./helpers { choose_file, go_to, open_rows, open_sample, pot_counts, sheet_of, totals }
import ./rules/register { Register }
import ./rules/spreadsheet { with_rows_from }
import ./storehouse/contents { Contents, storage_key }

with test_tabs

const screens = ["/", "/vessels/1", "/fragments", "/fragments/1", "/layers", "/boxes", "/files"]

test "a first visit shows an example, with a pot that lies in ten boxes" {
  tab = open_tab("/")
  expect tab.count(css(".vessel-card")) == 10
  expect tab.is_visible("15 pieces in 10 boxes")
  expect tab.texts(css(".form"))[1..4] == ["Krater", "Cup", "Amphora"]
}

test "README.md's example gives the vessel, the count and the fetch list that it shows" {
  set_time_limit(2m)
  sheet = """
    Number,Dig,Layer,Box,Rack,Shelf,Clay,Part,Diameter,Share,Joins
    K1,Hill,1,7,B,1,Red,Rim,20,30,K2
    K2,Hill,1,3,A,10,Red,Rim,20,25,K3
    K3,Hill,2,5,A,2,Red,Body,,,
    K4,Hill,1,7,B,1,Gray,Base,,,
    """
  tab = open_tab("/")
  tab.click("Start my own register")
  choose_file(tab, "csv", sheet)
  expect totals(tab) == "4 1 1 0 2"
  expect tab.texts(css(".vessel-card :is(h2, p.rim, .badge)"))
    == ["Vessel K1", "55% of rim · Ø 20 cm", "Certain"]
  expect pot_counts(tab) == ["2 pots", "1 pot", "2 pots"]
  go_to(tab, "Vessels")
  tab.click("Vessel K1")
  expect tab.texts(css(".stop :is(h3, .place, b)")) == [
    "Box 5", "Rack A, shelf 2", "K3",
    "Box 3", "Rack A, shelf 10", "K2",
    "Box 7", "Rack B, shelf 1", "K1",
  ]
}

test "every screen fits a phone" {
  set_time_limit(2m)
  tab = open_tab("/")
  tab.resize(360, 800)
  for address in screens {
    tab.visit(address)
    expect not tab.overflows_horizontally(css("html"))
  }
}

test "every screen follows when another tab takes the forms away" {
  set_time_limit(3m)
  address = screens[each(0..5)]
  tab = open_rows(
    "Number,Form,Part,Diameter,Share,Joins",
    ["A,Bowl,Rim,20,10,B", "B,Jar,Rim,20,10,"],
    address,
  )
  if address == "/layers" { tab.click(css(".name b", text: "Layer 1")) }
  expect tab.has_text(css("main"), "Bowl")
  register = with_rows_from(
    Register(),
    sheet_of("Number,Part,Diameter,Share,Joins", ["A,Rim,20,10,B", "B,Rim,20,10,"]),
  )
  tab.store(:unsent, storage_key, json.encode(Contents { register }))
  expect tab.has_text(css("main"), "Vessel A") and not tab.has_text(css("main"), "Bowl")
}

test "no run of clicks and keys breaks the page" {
  set_time_limit(3m)
  open_sample(screens[each(0..screens.size)]).run_random_steps(40)
}
