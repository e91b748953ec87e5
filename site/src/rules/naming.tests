import json
import ./fetching { fetch_list }
import ./finds { Clay, Form, Fragment, Id, Layer, StorageBox }
import ./fixtures { join, piece, register_of, seen }
import ./register { Refusal, Register }
import ./spreadsheet { with_rows_from }

const spaces: List<Text> = [" ", "\u{a0}", "\u{202f}", "\t", "\n", "\r", "\r\n"]

type Space = Int where 0 <= it < spaces.size

data Gap { first: Space, more: List<Space> }

fn Gap.text(self) -> Text { spaces[@first] + @more.map(it => spaces[it]).join("") }

data Name { is_second: Bool, gap: Gap }

// 2 comes before 10, so the order shows if a gap is taken for more than a space.
fn Name.cell(self, start: Str, is_tidy: Bool) -> Text {
  "\"{start}{if is_tidy { " " } else { @gap.text() }}{if @is_second { 10 } else { 2 }}\""
}

data Row { number: Name, dig: Name, layer: Name, box: Name, clay: Name, form: Name, place: Gap }

fn spaced_sheet(rows: [Row], is_tidy: Bool) -> Text {
  var sheet = Text("Number,Dig,Layer,Box,Rack,Shelf,Clay,Form,Part")
  for at, row in rows {
    place = Name { is_second: row.box.is_second, gap: row.place }
    names = [row.dig, row.layer, row.box, place, place, row.clay, row.form]
    cells = names.map(it => it.cell("Old", is_tidy)).join(",")
    sheet.add("\n{row.number.cell("K{at}", is_tidy)},{cells},Body")
  }

  sheet
}

// All that the names decide, without their spelling.
fn outline(register: Register) -> (List<(Id, Id, Id, Id?)>, List<List<Id>>, List<Id>) {
  layers = register.layers.map((id, it) => (id, it)).sorted_by(((_, it)) => it.order())
  (
    register.fragments.map((_, it) => (it.findspot.layer, it.home_box, it.clay, it.form)),
    layers.group_by(((_, it)) => it.dig_key()).map((_, of_dig) => of_dig.map(((id, _)) => id)),
    fetch_list(register.fragments.values(), register.boxes).map(it => it.piece.id),
  )
}

test "a sheet's names make the same register and the same walk, however they're spaced" (
  first: Row,
  more: List<Row>,
) {
  rows = [first].list() + more
  expect outline(with_rows_from(Register(), spaced_sheet(rows, false)))
    == outline(with_rows_from(Register(), spaced_sheet(rows, true)))
}

test "a name that's typed with other spaces is found, and can't be added again" (a: Gap, b: Gap) {
  (known, typed) = ("Old{a.text()}red", "OLD{b.text()}RED")
  var register = register_of([])
  id = register.save_fragment(none, Fragment { ..piece(:body), number: known })
  _ = register.save(none, Layer { dig: known, name: known })
  _ = register.save(none, StorageBox { label: known, rack: "A", shelf: "1" })
  _ = register.save(none, Clay { name: known, tint: :red })
  _ = register.save(none, Form { name: known })

  expect register.find_fragment(typed) == id and register.find_fragment("Oldred") is none
  (fragment, layer) =
    (Fragment { ..piece(:body), number: typed }, Layer { dig: typed, name: typed })
  box = StorageBox { label: typed, rack: "B", shelf: "2" }
  expect register.save_fragment(none, fragment) fails Refusal.name_taken(_)
  expect register.save(none, layer) fails Refusal.name_taken(_)
  expect register.save(none, box) fails Refusal.name_taken(_)
  expect register.save(none, Clay { name: typed, tint: :red }) fails Refusal.name_taken(_)
  expect register.save(none, Form { name: typed }) fails Refusal.name_taken(_)
}

test "a rack, a shelf, a box or a number sorts as if each of its gaps were one space" (gap: Gap) {
  var boxes = Map<Id, StorageBox>(), pieces = List<Fragment>()
  for at, (rack, shelf, label, number) in [
    ("R 2", "S 2", "B 2", "K_2"), ("R 2", "S 2", "B 2", "K 3"), ("R 2", "S 2", "B 2", "K_4"),
    ("R_2", "S_2", "B_3", "L"), ("R 2", "S 2", "B 4", "M"), ("R_2", "S_3", "C", "N"),
    ("R 2", "S 4", "D", "O"), ("R_3", "S 1", "E", "P"), ("R 4", "S 1", "F", "Q"),
  ] {
    names = [label, rack, shelf, number].map(it => it.replace("_", gap.text()))
    box: Id = max(at, 2)
    boxes[box] = StorageBox { label: names[0], rack: names[1], shelf: names[2] }
    pieces.push(Fragment { ..piece(:body, box: box), id: at + 1, number: names[3] })
  }

  expect fetch_list(pieces.reversed(), boxes).map(it => it.piece) == pieces
}

// Two of everything, as the page saved them when the spaces inside a name made a difference.
fn register_of_twins() -> Register {
  sheet = """
    Number,Dig,Layer,Box,Rack,Shelf,Clay,Form,Part
    K 1,Old hill,1,B 1,A,1,Red slip,Deep bowl,Body
    K~1,Old~hill,1,B~1,Z,9,Red~slip,Deep~bowl,Body
    """
  saved = json.encode(with_rows_from(Register(), sheet))
  json.decode<Register>(saved.replace("~", "  "))
}

test "twins of every kind open, and each can be corrected, but no more can be made" {
  var register = register_of_twins()
  expect register.repeated_name() is none
  id: Id = each(1, 2)
  (layer, box) = (seen(register.layers, id), seen(register.boxes, id))
  (clay, form) = (seen(register.clays, id), seen(register.forms, id))
  fragment = seen(register.fragments, id)
  expect register.save(layer, Layer { ..layer.record, description: "Ash" }) == id
  expect register.save(box, StorageBox { ..box.record, shelf: "5" }) == id
  expect register.save(clay, Clay { ..clay.record, tint: :pink }) == id
  expect register.save(form, Form { name: form.record.name.upper_ascii() }) == id
  expect register.save_fragment(fragment, Fragment { ..fragment.record, note: "Burnt" }) == id
  expect register.find_fragment(fragment.record.number) == id
  expect register.find_fragment("K\t1") == 1

  renamed = Form { name: "Jar" }
  expect register.save(seen(register.forms, id), renamed) == id
  expect register.save(seen(register.forms, id), form.record) fails Refusal.name_taken(_)
}

test "a row goes to the twin that's spaced as it is, or else to the first" {
  sheet = """
    Number,Dig,Layer,Box,Rack,Shelf,Clay,Form,Part,Joins
    N1,Old  hill,1,B  1,Z,9,Red  slip,Deep  bowl,Body,K  1
    N2,Old   hill,1,B   1,A,1,Red   slip,Deep   bowl,Body,K   1
    """
  register = with_rows_from(register_of_twins(), sheet)
  expect outline(register).0[2..] == [(2, 2, 2, 2), (1, 1, 1, 1)]
  expect register.joins == [join(2, 3), join(1, 4)]
}
