import test_tabs { BrowserTab, css, open_tab, role }
import ../helpers {
  choose_file, correct, enter_fragment, fill, open_menu_item, open_rows, open_sample, open_with,
  sheet_of, totals,
}
import ../rules/register { Register }

with test_tabs

test "the first fragment is recorded with its new clay, form, box and layer" {
  tab = open_with(Register(), "/fragments")
  tab.click("Add a fragment")
  fill(tab, [
    ("Fragment number", " N1 "),
    ("Rim diameter in cm", "18,5"),
    ("Share of the rim in %", "7.5"),
  ])
  tab.click("New clay type")
  tab.type("Name", "Sandy")
  tab.click("Save clay")
  tab.click("New pot form")
  tab.type("Name", " Bowl ")
  tab.click("Save form")
  tab.click("New home box")
  fill(tab, [("Box label", "8"), ("Rack", "A"), ("Shelf", "1")])
  tab.click("Save box")
  tab.click("New find layer")
  fill(tab, [("Dig", "Hill"), ("Layer name or number", "4")])
  tab.click("Save layer")
  tab.type("Grid square (optional)", "B2")
  tab.click("Save fragment")
  expect tab.texts(css("td"))[..9]
    == ["N1", "Rim", "18.5", "7.5", "Sandy", "Bowl", "Hill, layer 4", "B2", "8"]
}

test "a dialog that's half filled in says what it still needs" {
  tab = open_sample("/fragments")
  tab.click("Add a fragment")
  steps = [
    ("Note (optional)", "Burnt", "Give the number"),
    ("Fragment number", "a1", "Give the rim's diameter"),
    ("Rim diameter in cm", "20", "Give the share"),
    ("Share of the rim in %", "101", "Give the share"),
    ("Share of the rim in %", "10", "Choose its clay"),
    ("Clay type", "Gray", "Choose the layer"),
    ("Find layer", "Hill, layer 2", "Choose the box"),
    ("Home box", "Box 2", "a1 is already in the register"),
  ]
  for (label, text, advice) in steps {
    tab.type(label, text)
    tab.click("Save fragment")
    expect tab.has_text(role(:alert), advice)
  }

  tab.click("Close")
  expect tab.count(css("tbody tr")) == 11
}

test "adding another keeps the place and counts on, and a second press saves no copy" {
  tab = open_sample("/fragments")
  enter_fragment(tab, "N09", layer: "2", box: "2")
  tab.click("Save and add another")
  expect tab.value("Fragment number") == "N10" and tab.value("Home box") == "2"
  tab.click("Save and add another")
  tab.press("escape")
  expect tab.count(css("tbody tr")) == 12
}

test "renaming a clay renames it on every fragment" {
  tab = open_sample("/fragments")
  open_menu_item(tab, "Clay types", "Gray")
  tab.type("Name", "Ashen")
  tab.click("Save clay")
  expect tab.count(css("td .clay", text: "Ashen")) == 3
}

test "a new fragment starts with no form, also after adding another" {
  tab = open_rows("Number,Form,Part", ["A,Bowl,Base"], "/fragments")
  tab.click("Add a fragment")
  expect tab.value("Pot form") == ""
  tab.click("Close")
  enter_fragment(tab, "N1", more: [("Pot form", "Bowl")])
  tab.click("Save and add another")
  expect tab.value("Pot form") == ""
  tab.click(role(:radio, "Body"))
  tab.click("Save fragment")
  expect tab.texts(css("td:nth-child(6)")) == ["Bowl", "Bowl", ""]
}

test "a correction keeps the form, unless it takes it off" {
  tab = open_rows("Number,Form,Part", ["A,Bowl,Base"], "/fragments/1")
  for (label, text, record) in [
    ("Grid square (optional)", "B2", "Base Red Bowl"),
    ("Pot form", "None: can't tell", "Base Red Hill"),
  ] {
    correct(tab, label, text)
    expect tab.texts(css(".record dd")).join(" ").starts_with(record)
  }
}

test "a form needs a name of its own, and isn't saved over another tab's correction" {
  set_time_limit(2m)
  tabs = [
    open_rows("Number,Form,Part", ["A,Bowl,Base", "B,Jar,Base"], "/fragments"),
    open_tab("/fragments"),
  ]
  for tab in tabs { open_menu_item(tab, "Forms", "Jar") }

  for (name, problem) in [
    (" ", "Give the form a name."),
    ("bowl", "bowl is already in the register."),
  ] {
    tabs[0].type("Name", name)
    tabs[0].click("Save form")
    expect tabs[0].texts(role(:alert)) == [problem]
  }

  for at, name in ["Jug", "Urn"] {
    tabs[at].type("Name", name)
    tabs[at].click("Save form")
  }

  expect tabs[1].has_text(role(:alert), "changed in another tab")
  expect tabs[0].texts(css("td:nth-child(6)")) == ["Bowl", "Jug"]
}

fn record_of(tab: BrowserTab, id: Int) -> List<Text> {
  tab.visit("/fragments/{id}")
  tab.texts(css("h1, .record dd"))
}

test "choices aren't swapped for others when another tab adds a sheet again in another order" {
  set_time_limit(2m)
  columns = "Number,Dig,Layer,Box,Rack,Shelf,Clay,Form"
  (a, b) = ("A,Hill,1,1,A,1,Red,Bowl", "B,Ditch,4,2,B,3,Gray,Jar")
  (first, second) = (open_with(Register(), "/files"), open_tab("/fragments"))
  choose_file(first, "csv", sheet_of(columns, [a, b]))
  enter_fragment(second, "N1", more: [("Pot form", "Bowl")])
  choices = [
    ("Clay type", "Red"), ("Pot form", "Bowl"), ("Find layer", "Hill, layer 1"),
    ("Home box", "Box 1"),
  ]
  first.click("Undo")
  choose_file(first, "csv", sheet_of(columns, [b, a]))

  for (label, name) in choices {
    second.click("Save fragment")
    expect totals(first) == "2 2 0 0 2" and second.has_text(role(:alert), name)
    expect second.value("Fragment number") == "N1" and second.is_checked(role(:radio, "Body"))
    second.type(label, name)
  }

  second.click("Save fragment")
  expect record_of(first, 3)
    == ["Fragment N1", "Body", "Red", "Bowl", "Hill, layer 1", "Box 1 · Rack A, shelf 1"]
}

fn add_box(tab: BrowserTab, label: Str) {
  tab.click("Add a box")
  fill(tab, [("Box label", label), ("Rack", "A"), ("Shelf", "1")])
  tab.click("Save box")
}

test "a correction doesn't go into a box that has taken the chosen one's place" {
  set_time_limit(2m)
  (first, second) = (open_rows("Number", ["A"], "/fragments/1"), open_tab("/boxes"))
  add_box(second, "9")
  first.click("Edit")
  first.type("Home box", "Box 9")
  is_removed = each(true, false)
  if is_removed {
    second.click("Edit box 9")
    second.click("Remove")
  }

  add_box(second, "77")
  first.click("Save fragment")
  if is_removed {
    expect first.texts(role(:alert))
      == ["Box 9 has been changed or removed since it was chosen. Choose the box again."]
  }

  expect record_of(second, 1).last() == "Box {if is_removed { 1 } else { 9 }} · Rack A, shelf 1"
}

test "a form that has gone shows as one to choose again, and isn't taken for no form" {
  set_time_limit(2m)
  (first, second) = (open_rows("Number", ["A"], "/fragments/1"), open_tab("/fragments"))
  first.click("Edit")
  first.click("New pot form")
  first.type("Name", "Bowl")
  first.click("Save form")
  open_menu_item(second, "Forms", "Bowl")
  second.click("Remove")
  expect first.texts(css("option:checked")) == ["Red", "Choose again…", "Hill, layer 1", "Box 1"]
  first.type("Note (optional)", "Burnt")
  for _ in 0..2 {
    first.click("Save fragment")
    expect first.has_text(role(:alert), "Choose the form again.")
  }

  first.type("Pot form", "None: can't tell")
  first.click("Save fragment")
  expect first.texts(css(".record dd"))
    == ["Body", "Red", "Hill, layer 1", "Box 1 · Rack A, shelf 1", "Burnt"]
}

test "clays are offered as they came, layers and boxes by name, and the racks go by place" {
  rows = ["A,Sandy,1,10,A,1", "B,Buff,10,2,B,1", "C,Buff,2,9,A,2"]
  tab = open_rows("Number,Clay,Layer,Box,Rack,Shelf", rows, "/fragments")
  tab.click("Add a fragment")
  expect tab.texts(css("dialog option:not([value=''])")) == [
    "Sandy", "Buff", "Hill, layer 1", "Hill, layer 2", "Hill, layer 10", "Box 2", "Box 9", "Box 10",
  ]

  tab.visit("/boxes")
  expect tab.texts(css(".ticket b")) == ["Box 10", "Box 9", "Box 2"]
}
