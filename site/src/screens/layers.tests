import csv
import test_tabs { BrowserTab, css, open_tab, role }
import ../helpers {
  changed_elsewhere, download, fill, open_rows, open_sample, open_sheet, open_with, pot_counts,
  sheet_of, stored_register,
}
import ../rules/finds { Layer }
import ../rules/fixtures { piece, register_of, rim }
import ../rules/register { Register }
import ../rules/spreadsheet { with_rows_from }

with test_tabs

test "each layer has its count, and the whole storehouse counts a shared pot once" {
  tab = open_sample("/layers")
  expect tab.texts(css(".dig h2, .name b"))
    == ["Ditch", "Layer 1", "Hill", "Layer 2", "Layer 10", "All digs", "Whole storehouse"]
  expect tab.texts(css(".count")) == ["3 pots", "3 pots", "2 pots", "5 pots"]
  expect tab.texts(css(".fragments")) == [3, 5, 3, 11].map(count => "from {count} fragments")
  expect tab.count(css(".pots svg")) == 13
}

test "a layer's working names its evidence" {
  tab = open_sample("/layers")
  tab.click(css(".name b", text: "Layer 2"))
  expect tab.texts(css(".lines td")) == [
    "Red", "All forms", "20–21 cm", "Vessel A1 (62.5%), Vessel B1 (45%)", "107.5% of a rim", "2",
    "Gray", "All forms", "Unknown", "L2", "This clay is present", "1",
  ]
}

test "the working says when large rims decide the count, and what was left out" {
  tab = open_with(register_of(List.filled(3, piece(rim(20, 60))) + [piece(:body)]), "/layers")
  tab.click(css(".name b", text: "Layer 1"))
  expect tab.is_visible("3 have over half a rim each")
  expect tab.is_visible("1 other piece or vessel doesn't raise the count.")
}

test "the working names each line's form, if it has one" {
  rows = ["A,Bowl,Rim,20,10", "B,Jar,Rim,20,10", "C,,Rim,22.1,10", "D,Bowl,Rim,19,5"]
  tab = open_rows("Number,Form,Part,Diameter,Share", rows, "/layers")
  tab.click(css(".name b", text: "Layer 1"))
  expect tab.texts(css(".lines td")) == [
    "Red", "Bowl", "19–20 cm", "A (10%), D (5%)", "15% of a rim", "1",
    "Red", "Jar", "20 cm", "B (10%)", "10% of a rim", "1",
    "Red", "All forms", "22.1 cm", "C (10%)", "10% of a rim", "1",
  ]
}

test "a layer and the storehouse each have a table by form, which says why it may add up to less" {
  rows = ["A,Bowl,Rim,20,60", "B,Jar,Rim,20,10", "C,,Rim,20,60", "D,,Rim,20,60"]
  tab = open_rows("Number,Form,Part,Diameter,Share", rows, "/layers")
  tab.click(css(".name b", text: each("Layer 1", "Whole storehouse")))
  expect tab.texts(css(".count")) == ["3 pots", "3 pots"]
  expect tab.texts(css(".by-form td")) == [
    "Bowl", "1", "60%", "1",
    "Jar", "1", "10%", "1",
    "No form", "2", "120%", "",
  ]
  expect tab.has_text(css(".working"), "The rows' pots may add up to less than the count.")
}

const headings = "Dig,Layer,Form,Fragments,Rim %,Pots,Pots of all forms"

fn download_counts(tab: BrowserTab) -> List<Text> {
  sheet = download(tab, "Download the counts")
  (sheet.strip_prefix("\u{feff}") else panic("Excel needs the mark")).lines().map(it => Text(it))
}

test "the counts download with each layer's own rim, and its vessels' whole rims in its pots" {
  sheet = """
    Number,Dig,Layer,Box,Rack,Shelf,Clay,Form,Part,Diameter,Share,Joins
    A,Hill,1,1,B,1,Red,Bowl,Rim,20,30,
    D,Hill,1,1,B,1,Red,Jar,Rim,20,12.5,
    E,Hill,1,1,B,1,Red,,Body,,,
    B,Hill,2,1,B,1,Red,,Rim,20,25,A
    C,Hill,2,1,B,1,Red,Bowl,Rim,20,50,
    F,Hill,2,1,B,1,Gray,Bowl,Rim,20,10,
    """
  expect download_counts(open_with(with_rows_from(register_of([]), sheet), "/layers")) == [
    headings,
    "Hill,1,Bowl,1,30,1,2",
    "Hill,1,Jar,1,12.5,1,2",
    "Hill,1,,1,0,,2",
    "Hill,2,Bowl,3,85,3,3",
    ",,Bowl,4,115,3,4",
    ",,Jar,1,12.5,1,4",
    ",,,1,0,,4",
  ]
}

test "the counts go in the screen's order, even for digs whose names sort alike" {
  tab = open_rows("Number,Dig,Layer", ["N0,As,10", "N1,Ås,3", "N2,as,2", "N3,Ås,11"], "/layers")
  expect tab.texts(css(".name b"))[..4] == ["Layer 2", "Layer 10", "Layer 3", "Layer 11"]
  expect download_counts(tab)[1..]
    == ["as,2,,1,0,,1", "As,10,,1,0,,1", "Ås,3,,1,0,,1", "Ås,11,,1,0,,1", ",,,4,0,,1"]
}

test "the counts guard names but not numbers, and an empty register has just the headings" {
  if each(true, false) {
    expect download_counts(open_with(Register(), "/layers")) == [headings]
    return
  }

  sheet = sheet_of("Number,Dig,Layer,Form,Part,Diameter,Share", ["A,007,3.10,=1+1,Rim,20,12.5"])
  rows = download_counts(open_sheet(sheet, "/layers"))
  expect csv.rows(rows[1], ',') == [["'007", "'3.10", "'=1+1", "1", "12.5", "1", "1"]]
}

test "a layer is added, renamed and removed, but not while it has fragments" {
  tab = open_sample("/layers")
  tab.click("Add a layer")
  tab.type("Dig", "Hill")
  tab.press_in("Layer name or number", "enter")
  expect tab.texts(role(:alert)) == ["Give both the dig and the layer."]
  tab.type("Layer name or number", " 3 ")
  tab.click("Save layer")
  tab.click(css(".name b", text: "Layer 3"))
  tab.click("Edit this layer")
  tab.type("Layer name or number", "4")
  tab.click("Save layer")
  expect tab.texts(css(".name b"))[1..4] == ["Layer 2", "Layer 4", "Layer 10"]
  tab.click("Edit this layer")
  tab.click("Remove")
  expect tab.count(css(".stratum")) == 4
  tab.click(css(".name b", text: "Layer 2"))
  tab.click("Edit this layer")
  tab.click("Remove")
  expect tab.texts(role(:alert)) == ["It can't be removed while fragments are recorded under it."]
}

test "a layer that another tab has corrected is neither removed nor saved over" {
  set_time_limit(2m)
  (first, second) = (open_rows("Number", ["A"], "/layers"), open_tab("/layers"))
  first.click("Add a layer")
  fill(first, [("Dig", "Hill"), ("Layer name or number", "2")])
  first.click("Save layer")
  for tab in [first, second] {
    tab.click(css(".name b", text: "Layer 2"))
    tab.click("Edit this layer")
  }

  second.type("Description (optional)", " Ash ")
  second.click("Save layer")
  for button in ["Remove", "Save layer"] {
    first.click(button)
    expect first.texts(role(:alert)) == [changed_elsewhere]
  }

  expect stored_register(first).layers.values()
    == [Layer { dig: "Hill", name: "1" }, Layer { dig: "Hill", name: "2", description: "Ash" }]
  expect first.texts(css(".name > *"))[2..4] == ["Layer 2", "Ash"]
}

test "a line of the working names twelve pieces at most, and a form needs a pot without a rim" {
  rows = List.filled_by(14, at => "N{at + 1},Bowl") + ["J,Jar"]
  tab = open_rows("Number,Form", rows.map(it => it[..]), "/layers")
  expect pot_counts(tab) == ["2 pots", "2 pots"]
  tab.click(css(".name b", text: "Layer 1"))
  bowls = "N1, N2, N3, N4, N5, N6, N7, N8, N9, N10, N11, N12, and 2 more"
  expect tab.texts(css(".lines td")) == [
    "Red", "Bowl", "Unknown", bowls, "This form is present", "1",
    "Red", "Jar", "Unknown", "J", "This form is present", "1",
  ]
}
