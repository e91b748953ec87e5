import ./finds { Part, Rim }
import ./fixtures { join, piece, register_of, rim }
import ./measures { full_circle, max_diameter }

const top = "Number,Dig,Layer,Box,Rack,Shelf,Clay,Part,Diameter,Share,Joins\n"

fn problem_with(rows: Str) -> Text {
  _ = with_rows_from(register_of([piece(rim(20, 60))]), top + rows) catch BadSheet(bad) {
    return bad.reason
  }

  "none"
}

test "a sheet adds fragments, with joins to earlier ones and whatever else is new" {
  rows = "N1,hill,2,7,C,1,Fine black,rim,20,12.5,f1; N2\n,,,,,,,,,,\nN2,Ditch,2,7,c,1,RED,Body,,,N1"
  register = with_rows_from(register_of([piece(rim(20, 60))]), top + rows)
  expect register.fragments.map(
    (_, it) => (it.findspot.layer, it.home_box, it.clay, it.rim_share())
  ) == [(1, 1, 1, 600), (2, 4, 3, 125), (4, 4, 1, 0)]
  expect register.clays[3] == Clay { name: "Fine black", tint: :black }
  expect register.joins == [join(1, 2), join(2, 3)]
}

test "a sheet that's wrong says where and why" {
  expect problem_with("") == "It has no rows under its headings."
  expect problem_with("f1,Hill,1,1,B,1,Red,Body,,,") == "Line 2: f1 is already in the register."
  expect problem_with("N1,Hill,,1,B,1,Red,Body,,,") == "Line 2: The layer is missing."
  expect problem_with("N1,Hill,1,1,C,1,Red,Body,,,")
    == "Line 2: Box 1 already has another place: Rack B, shelf 1."
  expect problem_with("N1,Hill,1,1,B,1,Red,Lid,,,").starts_with("Line 2: The part has to be")
  expect problem_with("N1,Hill,1,1,B,1,Red,Rim,20,,").starts_with("Line 2: Give the share")
  expect problem_with("N1,Hill,1,1,B,1,Red,Base,9,,")
    == "Line 2: Only a rim has a diameter and a share."
  expect problem_with("N1,Hill,1,1,B,1,Red,Body,,,N9") == "Line 2: There's no fragment N9."
  expect problem_with("N1,Hill,1,1,B,1,Red,Body,,,N1") == "Line 2: A fragment can't join itself."
  expect problem_with("N1,Hill,1,1,B,1,Red,Rim,20,41,F1").contains("101%")
  expect problem_with("N1,Hill").starts_with("It can't be read as CSV")
}

test "a sheet reads back as it was written, even with odd numbers and notes" {
  var register = register_of(
    [piece(rim(20, 60)), piece(:chip), piece(:base)],
    [join(1, 2), join(1, 3), join(2, 3, :probable)],
  )
  number = each("=1+1", "3-4", "007", `a;"b`, "'tis")
  _ = register.save_fragment(2, Fragment { ..piece(:chip), number, note: "Burnt,\n\"sooty\"" })
  read_back = with_rows_from(Register(), to_csv(register))
  expect read_back.fragments == register.fragments and read_back.joins == register.joins
}

// A cell as a strict program reads a number, without the page's allowance for marks and units.
fn plain_number(cell: Str) -> F64? {
  if cell.bytes.all(it => it.is_digit() or it == '.') { cell.to_float() } else { none }
}

test "every possible measure is written as that number, and a piece without one has empty cells" {
  var parts: List<Part> = [:chip, :neck, :body, :handle, :base]
  for diameter in 1..=max_diameter { parts.push(:rim(Rim { diameter, share: 1 })) }
  for share in 1..=full_circle { parts.push(:rim(Rim { diameter: 1, share })) }

  // A cell that needs guarding can change how the rest of its row is written.
  prefix = each("F", "00", "=", `a,"`)
  var register = register_of([])
  register.add_all(
    List.filled_by(parts.size, at => Fragment {
      ..piece(parts[at]),
      id: at + 1,
      number: "{prefix}{at}",
    }),
    [],
  )

  sheet = to_csv(register)
  var rows = csv.named_reader(sheet, ',')
  for part in parts {
    expect rows.next()
    diameter = rows.get("Diameter") else panic("there's no Diameter column")
    share = rows.get("Share") else panic("there's no Share column")
    if part is :rim(measured) {
      expect plain_number(diameter) == F64(measured.diameter) / 10.0
      expect plain_number(share) == F64(measured.share) / 10.0
    } else {
      expect diameter == "" and share == ""
    }
  }
}

test "a name or a note that looks like a number gets an apostrophe, in whichever column" {
  sheet = """
    Number,Dig,Layer,Square,Box,Rack,Shelf,Clay,Part,Diameter,Share,Joins,Probably with,Note
    01,1.10,2.10,3.10,4.10,5.10,6.10,7.10,Rim,18.5,12.5,02,03,8.10
    02,Hill,1,,1,B,1,Red,Body,,,,,
    03,Hill,1,,1,B,1,Red,Body,,,,,
    """
  expect csv.rows(to_csv(with_rows_from(Register(), sheet)), ',')[1].join(" ")
    == "'01 '1.10 '2.10 '3.10 '4.10 '5.10 '6.10 '7.10 Rim 18.5 12.5 '02 '03 '8.10"
}

test "a sheet reads back when the lines of a note have semicolons" {
  note = "Worn.\nInside: slip; soot\nOutside: band; wave\nBreak: old; clean"
  register = register_of([Fragment { ..piece(:body), note }])
  expect with_rows_from(Register(), to_csv(register)).fragments == register.fragments
}
