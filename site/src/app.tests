import json
import test_tabs { css, open_tab }
import ./helpers { open_rows, open_sample, sheet_of }
import ./rules/register { Register }
import ./rules/spreadsheet { with_rows_from }
import ./storehouse/contents { Contents, storage_key }

with test_tabs

const screens = ["/", "/vessels/1", "/fragments", "/fragments/1", "/layers", "/boxes", "/files"]

test "a first visit shows an example, with a pot that lies in ten boxes" {
  tab = open_tab("/")
  expect tab.count(css(".vessel-card")) == 10
  expect tab.is_visible("15 pieces in 10 boxes")
  expect tab.texts(css(".form"))[1..4] == ["Krater", "Cup", "Amphora"]
}

test "every screen fits a phone" {
  set_time_limit(2m)
  tab = open_tab("/")
  tab.resize(360, 800)
  for address in screens {
    tab.visit(address)
    expect not tab.overflows_horizontally(css("html"))
  }
}

test "every screen follows when another tab takes the forms away" {
  set_time_limit(3m)
  address = screens[each(0..5)]
  tab = open_rows(
    "Number,Form,Part,Diameter,Share,Joins",
    ["A,Bowl,Rim,20,10,B", "B,Jar,Rim,20,10,"],
    address,
  )
  if address == "/layers" { tab.click(css(".name b", text: "Layer 1")) }
  expect tab.has_text(css("main"), "Bowl")
  register = with_rows_from(
    Register(),
    sheet_of("Number,Part,Diameter,Share,Joins", ["A,Rim,20,10,B", "B,Rim,20,10,"]),
  )
  tab.store(:unsent, storage_key, json.encode(Contents { register }))
  expect tab.has_text(css("main"), "Vessel A") and not tab.has_text(css("main"), "Bowl")
}

test "no run of clicks and keys breaks the page" {
  set_time_limit(3m)
  open_sample(screens[each(0..screens.size)]).run_random_steps(40)
}
