// What the page tests share: registers that are small enough to work out by hand, the steps that a
// person takes, and the figures that they read back.
import json
import test_tabs { BrowserTab, css, open_tab, role, wait }
import ./rules/register { Register }
import ./rules/spreadsheet
import ./storehouse/contents { Contents, storage_key }
import ./storehouse/retrying { time_to_hear }

// A1, A2 and A3 join in a ring, and A4 probably goes with them. B1 and B2 are a second red pot.
// C1 and C2 can't be one pot, as their diameters differ. L1 to L3 are loose.
pub const sample = """
  Number,Dig,Layer,Square,Box,Rack,Shelf,Clay,Part,Diameter,Share,Joins,Probably with,Note
  A1,Hill,2,C4,1,B,1,Red,Rim,20,25,A2;A3,,Painted
  A2,Hill,10,,2,A,10,Red,Rim,21,37.5,A3,,
  A3,Ditch,1,,3,A,2,Red,Body,,,,A4,
  A4,Hill,2,,1,B,1,Red,Base,,,,,
  B1,Hill,2,,1,B,1,Red,Rim,20,45,B2,,
  B2,Hill,2,,1,B,1,Red,Body,,,,,
  C1,Hill,10,,2,A,10,Gray,Rim,12,10,,C2,
  C2,Ditch,1,,3,A,2,Gray,Rim,30,5,,,
  L1,Hill,10,,3,A,2,Red,Rim,20,37.5,,,
  L2,Hill,2,,2,A,10,Gray,Body,,,,,
  L3,Ditch,1,,3,A,2,Red,Rim,28,10,,,
  """

// Two pieces that join.
pub const the_pair = """
  Number,Dig,Layer,Box,Rack,Shelf,Clay,Part,Diameter,Share,Joins
  N1,Hill,1,P1,A,1,Red,Rim,20,30,
  N2,Hill,1,P2,A,2,Red,Body,,,N1
  """

pub const changed_elsewhere =
  "It has been changed in another tab since this was opened. Open it again to see how."

const usual_cells: List<(Text, Text)> = [
  ("Dig", "Hill"), ("Layer", "1"), ("Box", "1"), ("Rack", "A"), ("Shelf", "1"), ("Clay", "Red"),
  ("Part", "Body"),
]

// A sheet with these columns and rows. Unless they say otherwise, each row is a Red body piece from
// Hill, layer 1, in box 1 on rack A, shelf 1.
pub fn sheet_of(columns: Str, rows: [Str]) -> Text {
  given = columns.split(',').list()
  added = usual_cells.filter(((heading, _)) => not given.has(heading))
  headings = added.map(((heading, _)) => "{heading},").join("")
  cells = added.map(((_, cell)) => "{cell},").join("")
  "{headings}{columns}{rows.map(row => "\n{cells}{row}").join("")}"
}

pub fn open_with(register: Register, address: Str) -> BrowserTab {
  tab = open_tab("/")
  tab.store(:unsent, storage_key, json.encode(Contents { register }))
  tab.visit(address)
  tab
}

pub fn open_sheet(sheet: Str, address: Str) -> BrowserTab {
  open_with(spreadsheet.with_rows_from(Register(), sheet), address)
}

pub fn open_sample(address: Str) -> BrowserTab { open_sheet(sample, address) }

pub fn open_rows(columns: Str, rows: [Str], address: Str) -> BrowserTab {
  open_sheet(sheet_of(columns, rows), address)
}

// K is a Bowl, and D1 joins A, which is a Jar. The others' numbers begin with D1 too.
pub fn open_with_lookalikes(count: Int) -> BrowserTab {
  rows: List<Text> = ["K,Bowl,", "D1,,A", "A,Jar,"] + List.filled_by(count, at => "D1{at},,")
  open_rows("Number,Form,Joins", rows.map(it => it[..]), "/fragments/1")
}

// This goes by a link, since loading an address would forget what can be undone.
pub fn go_to(tab: BrowserTab, screen: Str) { tab.click(css("nav a", text: screen)) }

// Types into each field, or chooses from it, by its label.
pub fn fill(tab: BrowserTab, fields: [(Str, Str)]) {
  for (label, text) in fields { tab.type(label, text) }
}

// Fills in Add a fragment, for a Red piece from Hill. `more` has any other fields.
pub fn enter_fragment(
  tab: BrowserTab,
  number: Str,
  part: Str = "Body",
  layer: Str = "1",
  box: Str = "1",
  more: [(Str, Str)] = [],
) {
  go_to(tab, "Fragments")
  tab.click("Add a fragment")
  tab.type("Fragment number", number)
  tab.click(role(:radio, part))
  tab.type("Clay type", "Red")
  tab.type("Find layer", "Hill, layer {layer}")
  tab.type("Home box", "Box {box}")
  fill(tab, more)
}

// Changes one field of the fragment whose page is open.
pub fn correct(tab: BrowserTab, field: Str, text: Str) {
  tab.click("Edit")
  tab.type(field, text)
  tab.click("Save fragment")
}

// Fills in Record a join, which may be open already, and gives what it says that they would make.
pub fn propose_join(tab: BrowserTab, first: Str, second: Str) -> ignorable List<Text> {
  propose(tab, "Record a join", [("First fragment", first), ("Second fragment", second)])
}

// The same for Merge a duplicate, on the page of the fragment that stays.
pub fn propose_merge(tab: BrowserTab, duplicate: Str) -> ignorable List<Text> {
  propose(tab, "Merge a duplicate", [("Duplicate's number", duplicate)])
}

fn propose(tab: BrowserTab, button: Str, fields: [(Str, Str)]) -> List<Text> {
  if tab.count(css("dialog")) == 0 { tab.click(button) }
  fill(tab, fields)
  tab.focus("Close")
  tab.texts(css(".outcome p"))
}

// Chooses from the menu of clay types, or of forms.
pub fn open_menu_item(tab: BrowserTab, menu: Str, item: Str) {
  go_to(tab, "Fragments")
  tab.click(menu)
  tab.click(role(:menuitem, item))
}

// The clay types or the forms, without the item that adds one.
pub fn listed_in(tab: BrowserTab, menu: Str) -> List<Text> {
  go_to(tab, "Fragments")
  tab.click(menu)
  items = tab.texts(role(:menuitem))
  tab.press("escape")
  items[..items.size - 1].list()
}

// The Boxes screen has to be open.
pub fn move_box(tab: BrowserTab, label: Str, rack: Str) {
  tab.click("Edit box {label}")
  tab.type("Rack", rack)
  tab.click("Save box")
}

pub fn start_empty(tab: BrowserTab) {
  go_to(tab, "Files")
  tab.click("Start an empty register")
  tab.click("Replace it")
}

// Opens a "json" backup or adds a "csv" sheet, on the Files screen. A sheet is saved after a pause.
pub fn choose_file(tab: BrowserTab, ending: Str, text: Str) {
  begin_choosing_file(tab, ending, text)
  wait(time_to_hear)
}

pub fn begin_choosing_file(tab: BrowserTab, ending: Str, text: Str) {
  if tab.address() != "/files" { go_to(tab, "Files") }
  tab.add_file("finds.{ending}", "text/plain", text.bytes)
  tab.type(css("input[accept^='.{ending}']"), "finds.{ending}")
}

// Gives the file that the button downloads.
pub fn download(tab: BrowserTab, button: Str) -> Text {
  earlier = tab.downloads().size
  tab.click(button)
  tab.downloads().get(earlier)?.text() else panic("nothing was downloaded")
}

pub fn download_backup(tab: BrowserTab) -> Text {
  go_to(tab, "Files")
  download(tab, "Download a backup")
}

pub fn download_csv(tab: BrowserTab) -> Text {
  go_to(tab, "Files")
  download(tab, "Download as CSV")
}

pub fn stored_register(tab: BrowserTab) -> Register {
  json.decode<Contents>(tab.stored(:unsent, storage_key) else panic("nothing is saved")).register
}

// The figures on the first screen, which begin with the number of fragments.
pub fn totals(tab: BrowserTab) -> Text {
  go_to(tab, "Vessels")
  tab.texts(css(".stats dd")).join(" ")
}

// The pots of each layer, and then of the whole storehouse.
pub fn pot_counts(tab: BrowserTab) -> List<Text> {
  go_to(tab, "Layers")
  tab.texts(css(".count"))
}

// The open list's count, and then the numbers that are ticked on it.
pub fn ticks_shown(tab: BrowserTab) -> Text {
  tab.texts(css(".progress, .pick:has(:checked) b")).join(", ")
}

// Whether a list of suggestions lies over a record in the open dialog, or over what it would make.
pub fn is_preview_covered(tab: BrowserTab) -> Bool {
  if not tab.is_visible(css("[role=listbox]")) { return false }
  parts = tab.bounding_boxes(css(".stays, .goes, .outcome"))
  tab.bounding_boxes(css("[role=listbox]")).any(list => parts.any(it => it.overlaps(list)))
}
