import ./finds { Part, Rim }
import ./fixtures { jar, join, piece, register_of, rim, seen }
import ./measures { full_circle, max_diameter }

const top = "Number,Dig,Layer,Box,Rack,Shelf,Clay,Part,Diameter,Share,Joins\n"

fn problem_with(rows: Str) -> Text {
  _ = with_rows_from(register_of([piece(rim(20, 60))]), top + rows) catch BadSheet(bad) {
    return bad.reason
  }

  "none"
}

test "a sheet adds fragments, with joins to earlier ones and whatever else is new" {
  rows = "N1,hill,2,7,C,1,Fine black,rim,20,12.5,f1; N2\n,,,,,,,,,,\nN2,Ditch,2,7,c,1,RED,Body,,,N1"
  register = with_rows_from(register_of([piece(rim(20, 60))]), top + rows)
  expect register.fragments.map(
    (_, it) => (it.findspot.layer, it.home_box, it.clay, it.rim_share())
  ) == [(1, 1, 1, 600), (2, 4, 3, 125), (4, 4, 1, 0)]
  expect register.clays[3] == Clay { name: "Fine black", tint: :black }
  expect register.joins == [join(1, 2), join(2, 3)]
}

test "a sheet's form is found whatever its capitals, or else is new, and an empty cell is none" {
  var sheet = Text("Number,Dig,Layer,Box,Rack,Shelf,Clay,Part,FORM")
  for at, form in [" jar ", "Lamp", " ", "LAMP"] {
    sheet.add("\nN{at},Hill,1,1,B,1,Red,Body,{form}")
  }

  register = with_rows_from(register_of([piece(:base, form: jar)]), sheet)
  expect register.forms.map((_, it) => it.name) == ["Bowl", "Jar", "Lamp"]
  expect register.fragments.map((_, it) => it.form) == [jar, jar, 3, none, 3]
  expect unread_columns(sheet).is_empty()
}

test "a new clay has the color that's a word of its name, or else one by its place in the list" {
  clays = ["Sandy", "Fine GRAY", "Coarse", "Reddish"]
  rows = List.filled_by(clays.size, at => "N{at},Hill,1,1,A,1,{clays[at]},Body,,,")
  expect with_rows_from(Register(), top + rows.join("\n")).clays.map((_, it) => it.tint.label)
    == ["Red", "Gray", "Pink", "Buff"]
}

test "a sheet that's wrong says where and why" {
  expect problem_with("") == "It has no rows under its headings."
  expect problem_with("f1,Hill,1,1,B,1,Red,Body,,,") == "Line 2: f1 is already in the register."
  expect problem_with("N1,Hill,,1,B,1,Red,Body,,,") == "Line 2: The layer is missing."
  expect problem_with("N1,Hill,1,1,C,1,Red,Body,,,")
    == "Line 2: Box 1 already has another place: Rack B, shelf 1."
  expect problem_with("N1,Hill,1,1,B,1,Red,Lid,,,").starts_with("Line 2: The part has to be")
  expect problem_with("N1,Hill,1,1,B,1,Red,Rim,20,,").starts_with("Line 2: Give the share")
  expect problem_with("N1,Hill,1,1,B,1,Red,Base,9,,")
    == "Line 2: Only a rim has a diameter and a share."
  expect problem_with("N1,Hill,1,1,B,1,Red,Body,,,N9") == "Line 2: There's no fragment N9."
  expect problem_with("N1,Hill,1,1,B,1,Red,Body,,,N1") == "Line 2: A fragment can't join itself."
  expect problem_with("N1,Hill,1,1,B,1,Red,Rim,20,41,F1").contains("101%")
  expect problem_with("N1,Hill").starts_with("It can't be read as CSV")
}

test "a box's place has to match in both its rack and its shelf" {
  rows = `N1,Hill,1,9,"A, shelf 1",2,Red,Body,,,` + "\n" + `N2,Hill,1,9,A,"1, shelf 2",Red,Body,,,`
  expect problem_with(rows) == "Line 3: Box 9 already has another place: Rack A, shelf 1, shelf 2."
}

test "a sheet reads back as it was written, even with odd numbers and notes" {
  var register = register_of(
    [piece(rim(20, 60)), piece(:chip), piece(:base)],
    [join(1, 2), join(1, 3), join(2, 3, :probable)],
  )
  number = each("=1+1", "3-4", "007", `a;"b`, "'tis")
  odd = Fragment { ..piece(:chip), number, note: "Burnt,\n\"sooty\"" }
  _ = register.save_fragment(seen(register.fragments, 2), odd)
  read_back = with_rows_from(Register(), to_csv(register))
  expect read_back.fragments == register.fragments and read_back.joins == register.joins
}

// A cell as a strict program reads a number, without the page's allowance for marks and units.
fn plain_number(cell: Str) -> F64? {
  if cell.bytes.all(it => it.is_digit() or it == '.') { cell.to_float() } else { none }
}

test "every possible measure is written as that number, and a piece without one has empty cells" {
  var parts: List<Part> = [:chip, :neck, :body, :handle, :base]
  for diameter in 1..=max_diameter { parts.push(:rim(Rim { diameter, share: 1 })) }
  for share in 1..=full_circle { parts.push(:rim(Rim { diameter: 1, share })) }

  // A cell that needs guarding can change how the rest of its row is written.
  prefix = each("F", "00", "=", `a,"`)
  var register = register_of([])
  register.add_all(
    List.filled_by(parts.size, at => Fragment {
      ..piece(parts[at]),
      id: at + 1,
      number: "{prefix}{at}",
    }),
    [],
  )

  sheet = to_csv(register)
  var rows = csv.named_reader(sheet, ',')
  for part in parts {
    expect rows.next()
    diameter = rows.get("Diameter") else panic("there's no Diameter column")
    share = rows.get("Share") else panic("there's no Share column")
    if part is :rim(measured) {
      expect plain_number(diameter) == F64(measured.diameter) / 10.0
      expect plain_number(share) == F64(measured.share) / 10.0
    } else {
      expect diameter == "" and share == ""
    }
  }
}

test "a name or a note that looks like a number gets an apostrophe, in whichever column" {
  sheet = """
    Number,Dig,Layer,Square,Box,Rack,Shelf,Clay,Form,Part,Diameter,Share,Joins,Probably with,Note
    01,1.10,2.10,3.10,4.10,5.10,6.10,7.10,9.10,Rim,18.5,12.5,02,03,8.10
    02,Hill,1,,1,B,1,Red,,Body,,,,,
    03,Hill,1,,1,B,1,Red,,Body,,,,,
    """
  expect csv.rows(to_csv(with_rows_from(Register(), sheet)), ',')[1].join(" ")
    == "'01 '1.10 '2.10 '3.10 '4.10 '5.10 '6.10 '7.10 '9.10 Rim 18.5 12.5 '02 '03 '8.10"
}

test "a sheet reads back when the lines of a note have semicolons" {
  note = "Worn.\nInside: slip; soot\nOutside: band; wave\nBreak: old; clean"
  register = register_of([Fragment { ..piece(:body), note }])
  expect with_rows_from(Register(), to_csv(register)).fragments == register.fragments
}

// Bits of text that mean something to a CSV reader or to a spreadsheet.
const scraps: List<Text> = [
  "a", "É", "12", "007", "3.10", "true", "=", "+", "-", "@", "'", "\"", "\\", ",", ";", "|", " ",
  "\t", "\n", "\r", "\r\n", "\u{feff}",
]

type Scrap = Int where 0 <= it < scraps.size

// Its one name serves for its dig, layer, box, rack, shelf and clay.
data DrawnFragment {
  number: List<Scrap>,
  name: List<Scrap>,
  form: List<Scrap>,
  square: Text,
  part: Part,
  note: List<Scrap>,
}

// The dialogs trim what's typed.
fn as_typed(picked: [Scrap]) -> Text { unicode.trim(picked.map(it => scraps[it]).join("")) }

// Records a fragment, unless the dialogs would refuse it.
fn record(edit register: Register, drawn: DrawnFragment) {
  (number, name) = (as_typed(drawn.number), as_typed(drawn.name))
  if number == "" or name == "" or register.find_fragment(number) is not none { return }

  (layer, box) = (Layer { dig: name, name }, StorageBox { label: name, rack: name, shelf: name })
  form = Form { name: as_typed(drawn.form) }
  var intake = Intake(register)
  fragment = Fragment {
    id: 1,
    number,
    findspot: Findspot { layer: intake.find_or_add(layer), square: unicode.trim(drawn.square) },
    home_box: intake.find_or_add(box),
    clay: intake.find_or_add(Clay { name, tint: :red }),
    form: if form.name == "" { none } else { intake.find_or_add(form) },
    part: drawn.part,
    note: as_typed(drawn.note),
  }

  register = intake.register
  _ = register.save_fragment(none, fragment)
}

test "any register's sheet gives an empty register the same fragments and joins" (
  fragments: List<DrawnFragment>,
  joins: List<(u8, u8, Certainty)>,
) {
  var register = Register()
  for it in fragments { record(edit register, it) }
  count = register.fragments.size
  if count == 0 { return }

  for (a, b, certainty) in joins {
    pair = Pair.between(Int(a) % count + 1, Int(b) % count + 1) else continue
    register.add_join(Join { pair, certainty }) catch refusal {
      expect refusal is :already_joined | :rim_overfull(_, _)
    }
  }

  read_back = with_rows_from(Register(), to_csv(register))
  expect read_back.fragments == register.fragments
  expect read_back.layers == register.layers and read_back.boxes == register.boxes
  expect read_back.clays.map((_, it) => it.name) == register.clays.map((_, it) => it.name)
  expect read_back.forms == register.forms
  expect read_back.joins.size == register.joins.size
  expect register.joins.all(it => read_back.joins.has(it))
}

test "a sheet is split as its headings are, whatever its notes hold" {
  separator = each(",", ";", "\t", "|")
  line_end = each("\n", "\r\n", "\r")
  note = "Worn.{"\nslip{each(",", ";", "\t", "|")} soot".repeat(each(0, 5))}"
  unknown = each("Weight", "\"Weight,\nin g\"")
  rows: List<List<Text>> = [
    [unknown, " NUMBER", "Dig", "Layer", "Box", "Rack", "Shelf", "Clay", "Part", "Note"],
    ["40", "N1", "Hill", "1", "1", "B", "1", "Red", "Body", "\"{note}\""],
  ]
  sheet = rows.map(row => row.join(separator)).join(line_end)
  expect with_rows_from(Register(), sheet).fragments.map((_, it) => (it.number, it.note))
    == [("N1", note)]
}

test "a download has no unread column, and an empty one isn't worth naming" {
  expect unread_columns(to_csv(register_of([piece(rim(20, 60))]))).is_empty()
  expect unread_columns("Number;Weight;;Drawn;\nN1;40;;;\nN2;;; ;x") == ["“Weight”", "column 5"]
}

// Names that run together in many ways, when they're put in a layer's title.
const tangled: List<Text> = ["a", " A ", "a, layer a", "A, LAYER a", "a, layer a, layer a", "b"]

type Tangled = Int where 0 <= it < tangled.size

test "each fragment gets its row's dig and layer, or the first row that clashes is refused" (
  drawn: List<(Tangled, Tangled)>,
) {
  if drawn.is_empty() { return }
  var sheet = Text(top), wanted = List<(Text, Text)>(), clash: Int? = none
  for at, (dig, layer) in drawn {
    sheet.add("N{at},\"{tangled[dig]}\",\"{tangled[layer]}\",1,B,1,Red,Body,,,\n")
    spot = (tangled[dig].trim().lower_ascii(), tangled[layer].trim().lower_ascii())
    is_clash = wanted.any(it => it != spot and "{it.0}, layer {it.1}" == "{spot.0}, layer {spot.1}")
    if is_clash and clash is none { clash = at + 2 }
    wanted.push(spot)
  }

  register = with_rows_from(Register(), sheet) catch bad {
    expect clash is some(line) and bad.reason.starts_with("Line {line}: Its layer clashes")
    return
  }

  layers = register.fragments.map((_, it) => register.layers[it.findspot.layer])
  expect layers.map(it => (it.dig.lower_ascii(), it.name.lower_ascii())) == wanted
  expect register.layers.size == Set.of(wanted).size
}
