// The working behind a minimum vessel count.
import fields
import extra/data_table { Column, column }
import ../rules/lots { Lot }
import ../rules/measures { Span, full_circle, percent }
import ../rules/minimum { Line }
import ../storehouse

data Row is fields.Fields {
  id: Text,
  clay: Text,
  form: Text,
  diameter: Text,
  evidence: Text,
  reason: Text,
  pots: Int,
}

const columns: List<Column> = [
  column("clay", "Clay", sortable: false),
  column("form", "Form", sortable: false),
  column("diameter", "Rim diameter", sortable: false),
  column("evidence", "Evidence", sortable: false, width: 400, cell_class: "wrap"),
  column("reason", "Why", sortable: false, cell_class: "wrap"),
  column("pots", "Pots", sortable: false, width: 64),
]

const most_lots_named = 12

fn row_for(line: Line) -> Row {
  var names = line.lots[..min(line.lots.size, most_lots_named)].map(lot => name_of(lot))
  if line.lots.size > names.size { names.push("and {line.lots.size - names.size} more") }
  Row {
    id: "{line.band.clay} {line.band.form else 0} {line.band.from}",
    clay: storehouse.register.clays[line.band.clay].name,
    form: if line.band.form is some(id) { storehouse.register.forms[id].name } else { "All forms" },
    diameter: Span.of(line.lots.flat_map(lot => lot.extremes()))?.text() else "Unknown",
    evidence: names.join(", "),
    reason: reason_for(line),
    pots: line.pots,
  }
}

fn name_of(lot: Lot) -> Text {
  number = storehouse.register.fragments[lot.first_piece].number
  name = if lot.is_vessel { "Vessel {number}" } else { number }
  if lot.rim == 0 { name } else { "{name} ({percent(lot.rim)})" }
}

fn reason_for(line: Line) -> Text {
  rim = line.lots.sum(lot => lot.rim)
  if rim == 0 {
    return "This {if line.band.form is none { "clay" } else { "form" }} is present"
  }

  if line.pots > rim.ceil_div(full_circle) { return "{line.pots} have over half a rim each" }
  "{percent(rim)} of a rim"
}

pub view Working(lines: [Line], lots: [Lot]) {
  live rows = lines.map(line => row_for(line))
  live table = data_table.table(@rows, row => row.id, columns, is_paged: false)
  live others = lots.size - lines.sum(line => line.lots.size)

  <data_table.Table
    table={@table}
    label="Working"
    class="lines"
    empty="No fragments are recorded here yet."
  />
  if @others > 0 {
    <p class="muted others">
      "{@others.with_noun("other piece or vessel doesn't", "other pieces or vessels don't")} raise the count."
    </p>
  }
}
