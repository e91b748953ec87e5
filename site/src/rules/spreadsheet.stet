// The register as a spreadsheet, with a row for each fragment.
import csv
import unicode { name_key }
import ./finds { Clay, Findspot, Form, Fragment, Id, Layer, StorageBox, Tint }
import ./joins { Certainty, Join, Pair }
import ./naming { NameIndex, known_as }
import ./parts { PartKind, TypedPart }
import ./register { Intake, Refusal, Register, next_id }

const headings: List<Text> = [
  "Number", "Dig", "Layer", "Square", "Box", "Rack", "Shelf", "Clay", "Form", "Part", "Diameter",
  "Share", "Joins", "Probably with", "Note",
]

// Words get an apostrophe where a spreadsheet would change them, as it would layer 3.10. Measures
// go without, or they couldn't be added up.
table format_under(heading: Str) -> csv.ColumnFormat {
  "Diameter" or "Share" => :general
  else                  => :words
}

pub fn to_csv(register: Register) -> Text {
  var partners = Map<(Id, Certainty), List<Text>>()
  for join in register.joins {
    for id in [join.pair.first, join.pair.second] {
      partner = register.fragments[join.pair.other_than(id)]
      partners.get_or_insert((id, join.certainty), []).push(partner.number)
    }
  }

  var sheet = csv.Writer.for_people(',', headings.map(it => format_under(it)))
  sheet.write_row(headings)
  for id, it in register.fragments {
    (layer, box) = (register.layers[it.findspot.layer], register.boxes[it.home_box])
    part = TypedPart.of(it.part)
    physical = list_cell(partners.get((id, :physical)) else [])
    probable = list_cell(partners.get((id, :probable)) else [])
    sheet.write_row([
      it.number,
      layer.dig,
      layer.name,
      it.findspot.square,
      box.label,
      box.rack,
      box.shelf,
      register.clays[it.clay].name,
      register.form_name(it.form),
      part.kind.label,
      part.diameter,
      part.share,
      physical,
      probable,
      it.note,
    ])
  }

  // Excel needs this mark to read the file as UTF-8.
  "\u{feff}{sheet.take_text()}"
}

// Several numbers share a cell with semicolons between them. One that has its own is quoted.
fn list_cell(numbers: [Text]) -> Text {
  var cell = csv.Writer.for_programs(';')
  for number in numbers { cell.write_cell(number) }
  cell.take_text().trim()
}

fn numbers_in(cell: Str) -> List<Text> {
  rows = csv.rows(cell, ';') catch _ { return [cell] }
  rows.flat_map(row => row.map(number => Text(unicode.trim(number)))).filter(it => it != "")
}

pub data BadSheet { reason: Text }

// A join that a row asks for. Its other fragment may be in a later row.
data Mention { line: Int, from: Id, number: Text, certainty: Certainty }

// Gives the register with the sheet's fragments added, and any layers, boxes, clays and forms that
// are new.
pub fn with_rows_from(original: Register, sheet: Str) -> Register fails BadSheet {
  with_rows(original, sheet) catch problem {
    match problem {
      BadSheet(bad) => fail bad
      Refusal(refusal) => fail BadSheet { reason: refusal.explanation() }
      csv.ParseError(error) => fail BadSheet { reason: "It can't be read as CSV: {error}." }
    }
  }
}

fn with_rows(original: Register, sheet: Str) -> Register {
  repaired = repair(sheet)
  var rows = repaired.reader()
  rows.rename_columns(it => column_name(it))

  var intake = Intake(original)
  var ids = NameIndex.of(original.fragments)
  var fragments = List<Fragment>(), mentions = List<Mention>()
  first_id = next_id(original.fragments)
  while rows.next() {
    if rows.row.all(text => text.is_blank()) { continue }
    id = Id.of(first_id + fragments.size) else fail Refusal.full
    fragment = read_fragment(edit intake, rows, id)
    if ids.find(fragment.number) is not none {
      fail at_line(rows.line, Refusal.name_taken(fragment.number).explanation())
    }

    ids.add(fragment.number, id)
    fragments.push(fragment)
    mentions.append(read_mentions(rows, id, "joins", :physical))
    mentions.append(read_mentions(rows, id, "probably with", :probable))
  }

  if fragments.is_empty() {
    fail BadSheet { reason: "It has no rows under its headings." }
  }

  var register = intake.register
  register.add_all(fragments, joins_from(mentions, ids))
  register
}

// Names the columns that have something in them, but aren't read.
pub fn unread_columns(sheet: Str) -> List<Text> {
  repaired = repair(sheet)
  var reader = repaired.reader()
  rows = reader.read_all()
  var unread = List<Text>()
  for at, heading in reader.names {
    is_read = headings.any(it => column_name(it) == column_name(heading))
    if is_read or rows.all(row => row[at].is_blank()) { continue }
    unread.push(if heading.is_blank() { "column {at + 1}" } else { "“{heading}”" })
  }

  unread
}

fn column_name(heading: Str) -> Text { name_key(heading) }

const separators: List<csv.Separator> = [',', ';', '\t', '|']

// A sheet as strict CSV.
data Repaired { text: Text, separator: csv.Separator }

fn Repaired.new(sheet: Str, separator: csv.Separator) -> Repaired {
  Repaired { text: csv.repair(sheet, separator), separator }
}

fn Repaired.reader(self) -> csv.Reader { csv.named_reader(@text, @separator) }

fn Repaired.has_number_heading(self) -> Bool {
  rows = @reader() catch _ { return false }
  rows.names.any(it => column_name(it) == "number")
}

// The headings decide the separator, since a guess can take the lines of a note for rows. A sheet
// that has no Number heading will be refused, and there the guess only helps to say why.
fn repair(sheet: Str) -> Repaired {
  for separator in separators {
    repaired = Repaired(sheet, separator)
    if repaired.has_number_heading() { return repaired }
  }

  Repaired(sheet, csv.guess_separator(sheet))
}

fn at_line(line: Int, reason: Str) -> BadSheet { BadSheet { reason: "Line {line}: {reason}" } }

fn optional(row: csv.Reader, column: Str) -> Text {
  unicode.trim(csv.unescape_formula(row.get(column) else ""))
}

fn required(row: csv.Reader, column: Str) -> Text {
  text = optional(row, column)
  if text.is_empty() { fail at_line(row.line, "The {column} is missing.") }
  text
}

spec fn says(row: csv.Reader, column: Str, name: Str) -> Bool {
  known_as(optional(row, column)) == known_as(name)
}

fn read_fragment(edit intake: Intake, row: csv.Reader, id: Id) -> Fragment {
  // The fragment has the dig and the layer that its row gives, and its box is where the row says.
  claim if succeeds {
    intake.register.layers.get(result.findspot.layer) is some(layer)
      and says(row, "dig", layer.dig)
      and says(row, "layer", layer.name)
  }

  claim if succeeds {
    intake.register.boxes.get(result.home_box) is some(box)
      and says(row, "rack", box.rack)
      and says(row, "shelf", box.shelf)
  }

  // It has the form that its row names, or none if the row names none.
  claim if succeeds {
    if result.form is some(known) {
      intake.register.forms.get(known) is some(form) and says(row, "form", form.name)
    } else {
      optional(row, "form") == ""
    }
  }

  // No later row changes that.
  claim every known, it in old intake.register.layers { intake.register.layers.get(known) == it }
  claim every known, it in old intake.register.boxes { intake.register.boxes.get(known) == it }
  claim every known, it in old intake.register.forms { intake.register.forms.get(known) == it }

  Fragment {
    id,
    number: required(row, "number"),
    findspot: Findspot { layer: read_layer(edit intake, row), square: optional(row, "square") },
    home_box: read_box(edit intake, row),
    clay: read_clay(edit intake, row),
    form: read_form(edit intake, row),
    part: read_part(row),
    note: optional(row, "note"),
  }
}

fn read_part(row: csv.Reader) -> finds.Part {
  name = required(row, "part")
  kind = PartKind.all.first_where(it => name_key(it.label) == name_key(name)) else fail at_line(
    row.line,
    "The part has to be one of {PartKind.all.map(it => it.label).join(", ")}.",
  )

  typed = TypedPart { kind, diameter: optional(row, "diameter"), share: optional(row, "share") }
  if kind != :rim and typed != (TypedPart { kind }) {
    fail at_line(row.line, "Only a rim has a diameter and a share.")
  }

  typed.read() catch bad { fail at_line(row.line, bad.advice) }
}

// Two digs may each have a layer 3, so a layer is known by its title, which has both names. Other
// names can make the same title, so the layer that's found may not be of the same dig.
fn read_layer(edit intake: Intake, row: csv.Reader) -> Id {
  layer = Layer { dig: required(row, "dig"), name: required(row, "layer") }
  id = intake.find_or_add(layer)
  known = intake.register.layers[id]
  if known.dig_key() != layer.dig_key() or known_as(known.name) != known_as(layer.name) {
    fail at_line(
      row.line,
      "Its layer clashes with {known.title()}, which is layer “{known.name}” of the dig “{known.dig}”.",
    )
  }

  id
}

fn read_box(edit intake: Intake, row: csv.Reader) -> Id {
  box = StorageBox {
    label: required(row, "box"),
    rack: required(row, "rack"),
    shelf: required(row, "shelf"),
  }

  id = intake.find_or_add(box)
  known = intake.register.boxes[id]
  if known_as(known.rack) != known_as(box.rack) or known_as(known.shelf) != known_as(box.shelf) {
    fail at_line(row.line, "Box {box.label} already has another place: {known.place()}.")
  }

  id
}

fn read_clay(edit intake: Intake, row: csv.Reader) -> Id {
  name = required(row, "clay")
  named_tint = Tint.all.first_where(tint => unicode.words(name.lower_ascii()).has(tint.name))
  intake.find_or_add(Clay {
    name,
    tint: named_tint else Tint.all[intake.register.clays.size % Tint.all.size],
  })
}

fn read_form(edit intake: Intake, row: csv.Reader) -> Id? {
  name = optional(row, "form")
  if name.is_empty() { return none }
  intake.find_or_add(Form { name })
}

fn read_mentions(row: csv.Reader, from: Id, column: Str, certainty: Certainty) -> List<Mention> {
  numbers_in(optional(row, column))
    .map(number => Mention { line: row.line, from, number, certainty })
}

// Either fragment's row may mention a join, or both. It's physical if either of them says so.
fn joins_from(mentions: [Mention], ids: NameIndex) -> List<Join> {
  var found = Map<Pair, Certainty>()
  for it in mentions {
    other = ids.find(it.number) else fail at_line(it.line, "There's no fragment {it.number}.")
    pair = Pair.between(it.from, other) else fail at_line(it.line, "A fragment can't join itself.")
    if it.certainty == :physical or not found.has(pair) { found[pair] = it.certainty }
  }

  found.map((pair, certainty) => Join { pair, certainty })
}
