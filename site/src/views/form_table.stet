// A layer's figures by form, or the whole storehouse's.
import fields
import extra/data_table { Column, column }
import ../rules/finds { Id }
import ../rules/measures { percent }
import ../rules/report { rows_by_form }
import ../storehouse

data Row is fields.Fields { id: Id?, form: Text, fragments: Int, rim: Text, pots: Int? }

const columns: List<Column> = [
  column("form", "Form", sortable: false, cell_class: "wrap"),
  column("fragments", "Fragments", sortable: false),
  column("rim", "Rim", sortable: false, numeric: true),
  column("pots", "Pots, at least", sortable: false),
]

pub view FormTable(layer: Id?) {
  live rows = rows_by_form(storehouse.groups, layer, storehouse.register.forms).map(it => Row {
    id: it.form,
    form: storehouse.register.form_name(it.form),
    fragments: it.fragments,
    rim: percent(it.rim),
    pots: it.pots,
  })

  live table = data_table.table(@rows, row => "{row.id else 0}", columns, is_paged: false)

  if @rows.is_empty() { return }
  <h3>"By form"</h3>
  <data_table.Table table={@table} label="By form" class="by-form">
    view cell(row, field) {
      if field == "form" and row.id is none {
        <i>"No form"</i>
      } else {
        "{@table.cell_text(row, field)}"
      }
    }
  </data_table.Table>
  <p class="muted">
    "The rows' pots may add up to less than the count. Each row counts one form alone, but the count also takes in the pieces with no form, which may need more pots."
  </p>
}
