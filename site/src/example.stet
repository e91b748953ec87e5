// A made-up storehouse, so that a first visit has something to look at.
import ./rules/finds { Layer }
import ./rules/register { Register }
import ./rules/spreadsheet

const sheet: Str = embed "example.csv"

const layers: List<Layer> = [
  Layer { dig: "Kastri 1962", name: "II", description: "Collapsed roof" },
  Layer { dig: "Kastri 1962", name: "III", description: "Dining room floor" },
  Layer { dig: "Kastri 1987", name: "104", description: "Street surface" },
  Layer { dig: "Kastri 1987", name: "117", description: "Rubbish pit" },
  Layer { dig: "Kastri 2024", name: "2003", description: "Hillwash" },
  Layer { dig: "Kastri 2024", name: "2011", description: "Burnt courtyard" },
  Layer { dig: "Kastri 2024", name: "2026", description: "Bottom of the well" },
]

pub fn example_register() -> Register {
  build() catch _ { panic("the example breaks the register's rules") }
}

fn build() -> Register {
  var register = Register()
  for layer in layers { _ = register.save(none, layer) }
  spreadsheet.with_rows_from(register, sheet)
}
