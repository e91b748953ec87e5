import csv
import json
import test_tabs { BrowserTab, css, open_tab, role }
import ../helpers {
  choose_file, download, download_backup, download_csv, enter_fragment, fill, listed_in, move_box,
  open_menu_item, open_sample, open_with, sheet_of, start_empty, stored_register, the_pair, totals,
}
import ../rules/finds { Layer }
import ../rules/fixtures { jar, join, piece, register_of }
import ../rules/register { Register }
import ../storehouse/contents { Contents, storage_key }

with test_tabs

// Records a rim with this diameter and share, or else a rim chip.
fn record(tab: BrowserTab, number: Str, measures: (Str, Str)?, layer: Str = "1", note: Str = "") {
  part = if measures is none { "Rim chip" } else { "Rim" }
  enter_fragment(tab, number, part: part, layer: layer, more: [("Note (optional)", note)])
  if measures is some((diameter, share)) {
    fill(tab, [("Rim diameter in cm", diameter), ("Share of the rim in %", share)])
  }

  tab.click("Save fragment")
}

// Each row's cells in these columns, as another program finds them, with any apostrophes left on.
fn cells(sheet: Str, columns: [Str]) -> List<List<Text>> {
  var rows = csv.named_reader(sheet, ','), found = List<List<Text>>()
  while rows.next() {
    found.push(columns.map(it => Text(rows.get(it) else panic("a column is missing"))))
  }

  found
}

test "a backup brings the register back after it has been emptied" {
  tab = open_sample("/files")
  backup = download_backup(tab)
  start_empty(tab)
  expect totals(tab) == "0 0 0 0 0"
  choose_file(tab, "json", backup)
  expect totals(tab) == "11 3 2 1 5"
}

test "a spreadsheet carries the register to another browser, but only once" {
  sheet = download_csv(open_sample("/files"))
  second = open_tab("/files", browser: "other")
  second.click("Start my own register")
  for _ in 0..2 { choose_file(second, "csv", sheet) }
  expect second.texts(role(:alert))
    == ["Nothing was added from finds.csv. Line 2: A1 is already in the register."]
  expect totals(second) == "11 3 2 1 5" and not second.is_visible("Start my own register")
}

test "the example's shares are downloaded as numbers, which add up as in the register" {
  sheet = download_csv(open_tab("/"))
  rows = cells(sheet, ["Number", "Diameter", "Share"])
  expect rows[1] == ["K62.2", "18", "12.5"]
  expect rows[2] == ["K62.3", "34", "7.5"]
  shares = rows.filter_map(row => row[2].to_float())
  expect shares.size == 38 and shares.sum() == 686.0
  expect rows.count(row => row[2] == "") == 48
}

test "a typed measure is downloaded as a plain number, and a chip's cells are empty" {
  set_time_limit(2m)
  tab = open_with(register_of([]), "/")
  record(tab, "N1", ("18,5", "33,3"))
  record(tab, "N2", ("0.1", "0.1"))
  record(tab, "N3", ("300", "100"))
  record(tab, "N4", none)
  expect cells(download_csv(tab), ["Diameter", "Share"])
    == [["18.5", "33.3"], ["0.1", "0.1"], ["300", "100"], ["", ""]]
}

test "apostrophes guard names and notes but not measures, and come off when the file is added" {
  set_time_limit(2m)
  var register = register_of([])
  _ = register.save(none, Layer { dig: "Hill", name: "3.10" })
  tab = open_with(register, "/")
  record(tab, "007", ("18.5", "12.5"), layer: "3.10", note: "=1+1")
  sheet = download_csv(tab)
  expect cells(sheet, ["Number", "Layer", "Diameter", "Share", "Note"])
    == [["'007", "'3.10", "18.5", "12.5", "'=1+1"]]

  start_empty(tab)
  choose_file(tab, "csv", sheet)
  tab.visit("/fragments")
  expect tab.texts(css("td"))[..7] == ["007", "Rim", "18.5", "12.5", "Red", "", "Hill, layer 3.10"]
  tab.visit("/fragments/1")
  expect tab.is_visible("=1+1")
}

test "an older download, with apostrophes on its measures, is still read" {
  tab = open_with(Register(), "/files")
  choose_file(
    tab,
    "csv",
    """
      Number,Dig,Layer,Square,Box,Rack,Shelf,Clay,Part,Diameter,Share,Joins,Probably with,Note
      N1,Hill,1,,1,B,1,Red,Rim,"'18.5","'12.5",,,
      """,
  )
  tab.visit("/fragments/1")
  expect tab.is_visible("Rim, 12.5% of Ø 18.5 cm")
  expect cells(download_csv(tab), ["Diameter", "Share"]) == [["18.5", "12.5"]]
}

test "the example's download gives an empty register the same totals" {
  tab = open_tab("/")
  sheet = download_csv(tab)
  tab.click("Start an empty register")
  expect totals(tab) == "0 0 0 0 0"
  choose_file(tab, "csv", sheet)
  expect totals(tab) == "86 21 8 2 20"
}

// A sheet of two pieces, whose last column names the other piece.
fn sheet_ending_in(heading: Str) -> Text { sheet_of("Number,{heading}", ["N1,N2", "N2,"]) }

test "adding a sheet says that a misspelled column was left out" {
  tab = open_with(Register(), "/files")
  choose_file(tab, "csv", sheet_ending_in("Join"))
  expect tab.texts(role(:alert)) == [
    "The fragments in finds.csv were added without “Join”. If that's a mistake, undo, correct the headings, and add the file again.",
  ]
  expect totals(tab) == "2 2 0 0 1"
}

test "under any heading, a cell is either read or said to be left out" {
  set_time_limit(2m)
  (heading, left_out) = each(
    (" JOINS", ""),
    ("Joins\u{a0}", ""),
    ("Probably with", ""),
    ("Probably_with", "“Probably_with”"),
    ("Weight", "“Weight”"),
    ("", "column 9"),
  )

  tab = open_with(Register(), "/files")
  choose_file(tab, "csv", sheet_ending_in(heading))
  if left_out == "" {
    expect tab.count(role(:alert)) == 0 and totals(tab) == "2 0 1 0 1"
  } else {
    expect tab.has_text(role(:alert), "without {left_out}.")
  }
}

// The titles of all the layers, even those that have no fragment.
fn layer_titles(tab: BrowserTab) -> List<Text> {
  tab.reload()
  json.decode<Contents>(download_backup(tab)).register.layers.map((_, it) => it.title())
}

test "a row is refused if only its layer's whole title matches another's" {
  set_time_limit(2m)
  (first, second) = (`N1,"Hill, layer 1",2`, `N2,Hill,"1, layer 2"`)
  clash =
    "Its layer clashes with Hill, layer 1, layer 2, which is layer “2” of the dig “Hill, layer 1”."
  tab = open_with(Register(), "/files")
  choose_file(tab, "csv", sheet_of("Number,Dig,Layer", [first, second]))
  expect tab.texts(role(:alert)) == ["Nothing was added from finds.csv. Line 3: {clash}"]
  expect totals(tab) == "0 0 0 0 0" and layer_titles(tab).is_empty()
  choose_file(tab, "csv", sheet_of("Number,Dig,Layer", [first]))
  expect tab.count(role(:alert)) == 0
  choose_file(tab, "csv", sheet_of("Number,Dig,Layer", [second]))
  expect tab.texts(role(:alert)) == ["Nothing was added from finds.csv. Line 2: {clash}"]
  expect cells(download_csv(tab), ["Number", "Dig", "Layer"]) == [["N1", "Hill, layer 1", "2"]]
}

test "a row goes into a layer whose dig is written in other capitals" {
  tab = open_with(Register(), "/files")
  choose_file(tab, "csv", the_pair)
  choose_file(tab, "csv", sheet_of("Number,Dig,Box", ["N3,HILL,P1"]))
  expect totals(tab) == "3 1 1 0 1" and layer_titles(tab) == ["Hill, layer 1"]
}

test "a backup that overfills a rim is refused" {
  tab = open_sample("/files")
  choose_file(tab, "json", download_backup(tab).replace(`"share":250`, `"share":700`))
  expect tab.has_text(role(:alert), "it's damaged") and totals(tab) == "11 3 2 1 5"
}

test "a backup that gives two layers, boxes or clays the same name is refused" {
  (good, bad, name) = each(
    (`"name":"10"`, `"name":"2"`, "Hill, layer 2"),
    (`"label":"3"`, `"label":"1"`, "Box 1"),
    (`"name":"Gray"`, `"name":"RED"`, "RED"),
  )

  tab = open_sample("/files")
  choose_file(tab, "json", download_backup(tab).replace(good, bad))
  expect tab.texts(role(:alert)) == ["{name} is in finds.json twice. Nothing was changed."]
  expect totals(tab) == "11 3 2 1 5"
}

// The list of forms, and then each fragment's.
fn forms_shown(tab: BrowserTab) -> (List<Text>, List<Text>) {
  (listed_in(tab, "Forms"), tab.texts(css("td:nth-child(6)")))
}

test "a sheet's forms join the list, which a backup keeps whole, and a CSV as far as it's used" {
  set_time_limit(2m)
  tab = open_with(Register(), "/files")
  choose_file(tab, "csv", sheet_of("Number,Form,Part,Diameter,Share", [
    "A,Bowl,Rim,20,10", "B, BOWL ,Rim,20,10", "C,,Rim,20,10",
  ]))
  expect forms_shown(tab) == (["Bowl"], ["Bowl", "Bowl", ""]) and totals(tab) == "3 3 0 0 1"
  open_menu_item(tab, "Forms", "Bowl")
  tab.click("Remove")
  expect tab.texts(role(:alert)) == ["It can't be removed while fragments are recorded under it."]
  tab.type("Name", "Deep bowl")
  tab.click("Save form")
  open_menu_item(tab, "Forms", "Add a form…")
  tab.type("Name", "Cup")
  tab.click("Save form")
  recorded: List<Text> = ["Deep bowl", "Deep bowl", ""]
  expect forms_shown(tab) == (["Cup", "Deep bowl"], recorded)

  sheet = download_csv(tab)
  expect sheet.contains(",Clay,Form,Part,")
  backup = download_backup(tab)
  start_empty(tab)
  if each(true, false) {
    choose_file(tab, "json", backup)
    expect forms_shown(tab) == (["Cup", "Deep bowl"], recorded)
  } else {
    choose_file(tab, "csv", sheet)
    expect forms_shown(tab) == (["Deep bowl"], recorded)
  }
}

test "a backup is refused if a fragment's form isn't in its list, or a form is there twice" {
  (good, bad, problem) = each(
    (`"form":2`, `"form":3`, "finds.json isn't a backup of a register, or it's damaged."),
    (`"name":"Bowl"`, `"name":"JAR"`, "Jar is in finds.json twice."),
  )

  tab = open_with(register_of([piece(:base, form: jar)]), "/files")
  saved = tab.stored(:unsent, storage_key)
  choose_file(tab, "json", download_backup(tab).replace(good, bad))
  expect tab.texts(role(:alert)) == ["{problem} Nothing was changed."]
  expect tab.stored(:unsent, storage_key) == saved and totals(tab) == "1 1 0 0 1"
}

// A, B that joins A, and C of 30 cm, as the page wrote them before there were forms.
const register_before_forms = `{"layers":[[1,{"dig":"Hill","name":"1","description":""}]],`
  + `"boxes":[[1,{"label":"1","rack":"A","shelf":"1"}]],"clays":[[1,{"name":"Red","tint":"red"}]],`
  + `"fragments":[{"id":1,"number":"A","findspot":{"layer":1,"square":""},"home_box":1,"clay":1,`
  + `"part":{"rim":{"diameter":200,"share":100}},"note":""},`
  + `{"id":2,"number":"B","findspot":{"layer":1,"square":""},"home_box":1,"clay":1,`
  + `"part":{"rim":{"diameter":200,"share":100}},"note":""},`
  + `{"id":3,"number":"C","findspot":{"layer":1,"square":""},"home_box":1,"clay":1,`
  + `"part":{"rim":{"diameter":300,"share":100}},"note":""}],`
  + `"joins":[{"pair":{"first":1,"second":2},"certainty":"physical"}]}`

const sheet_before_forms = """
  \u{feff}Number,Dig,Layer,Square,Box,Rack,Shelf,Clay,Part,Diameter,Share,Joins,Probably with,Note\r
  A,Hill,1,,1,A,1,Red,Rim,20,10,B,,\r
  B,Hill,1,,1,A,1,Red,Rim,20,10,A,,\r
  C,Hill,1,,1,A,1,Red,Rim,30,10,,,\r
  """

test "a saved register, a backup and a sheet from before there were forms all lose nothing" {
  set_time_limit(2m)
  contents = `{"register":` + register_before_forms + `,"is_example":false`
  tab = open_with(Register(), "/files")
  match each("saved", "backup", "sheet") {
    "saved" => {
      origins = `,"origins":{"arrivals":[[1,354022820416]],"first_numbers":[]}}`
      tab.store(:unsent, storage_key, contents + origins)
      tab.store(:local, "fetched", `{"numbers":[],"stamped":[[354022820416,1]]}`)
      tab.visit("/vessels/1")
      expect tab.is_checked("Fetched A") and not tab.is_checked("Fetched B")
    }
    "backup" => choose_file(tab, "json", contents + `}`)
    else => choose_file(tab, "csv", sheet_before_forms)
  }

  expect tab.count(css(".alert")) == 0 and totals(tab) == "3 1 1 0 2"
  tab.click("Layers")
  tab.click(css(".name b", text: "Layer 1"))
  expect tab.texts(css(".by-form td")) == ["No form", "3", "30%", ""]
  expect download_backup(tab).replace(`"forms":[],`, "") == contents + `}`
}

test "replacing the register can be declined, or undone" {
  tab = open_sample("/files")
  tab.click("Load the example")
  if each(true, false) {
    tab.press("escape")
  } else {
    tab.click("Replace it")
    expect tab.is_visible("Start my own register")
    tab.click("Undo")
  }

  expect totals(tab) == "11 3 2 1 5"
}

test "when the browser's storage is full, a backup still has the unsaved changes" {
  set_time_limit(2m)
  tab = open_sample("/boxes")
  tab.set_storage_full(true)
  for box in ["1", "2"] { move_box(tab, box, "Annex {box}") }
  backup = download(tab, "Download it now")
  expect ["Annex 1", "Annex 2"].all(rack => backup.contains(rack))
}

test "a join that one row calls probable and the other physical is one physical join" {
  tab = open_with(Register(), "/files")
  rows = each(["A,,B", "B,A,"], ["B,A,", "A,,B"])
  choose_file(tab, "csv", sheet_of("Number,Joins,Probably with", rows))
  tab.visit("/vessels/1?panel=joins")
  expect tab.texts(css("hgroup .badge")) == ["Certain"]
  expect stored_register(tab).joins == [join(1, 2, :physical)]
}
