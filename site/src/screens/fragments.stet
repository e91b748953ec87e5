// Every fragment, in a table whose search, filters and order are kept in the address.
import fields
import icons { Icon }
import extra/data_table { DataTable, FilterOption, Query, column }
import widgets/menus { Menu, MenuItem }
import ../app { Frame }
import ../dialogs/clay_dialog { ClayDialog }
import ../dialogs/pot_form_dialog { PotFormDialog }
import ../dialogs/fragment_dialog { FragmentDialog }
import ../lists { Item }
import ../rules/finds { Id }
import ../rules/groups { Group, Standing }
import ../rules/naming { single_spaced }
import ../rules/register { Listed }
import ../storehouse
import ../views/labels { ClayLabel, StandingBadge }
import ../rules/parts { kind_of }

type Tenths = Decimal(1)

data Row is fields.Fields {
  id: Id,
  number: Text,
  part: Text,
  diameter: Tenths?,
  share: Tenths?,
  clay: Text,
  clay_id: Id,
  form: Text,
  layer: Text,
  square: Text,
  box: Text,
  vessel: Text,
  standing: Standing,
  note: Text,
}

// The table can't filter by an empty text, and no form can have a space for its name.
const no_form = " "

live form_options = lists.forms.map(it => FilterOption {
  value: it.record.name,
  label: it.record.name,
}) + [FilterOption { value: no_form, label: "No form" }]

live columns = [
  column("number", "Number", also_shows: ["note"]),
  column("part", "Part", filter: true),
  column("diameter", "Ø cm"),
  column("share", "Rim %"),
  column("clay", "Clay", filter: true),
  column("form", "Form", options: @form_options),
  column("layer", "Layer", filter: true),
  column("square", "Square"),
  column("box", "Box", filter: true),
  column("vessel", "Vessel"),
  column("standing", "Standing", options: Standing.all.map(it => FilterOption {
    value: it.name,
    label: it.label,
  })),
]

// The address of the table with just one box's fragments.
pub fn address_of_box(label: Str) -> Href {
  "/fragments?filter={Query {}.with_filter_value("box", label).filter}"
}

fn rows_for(group: Group) -> List<Row> {
  register = storehouse.register
  vessel = if group.is_loose() { "" } else { group.title() }
  standing = group.standing()
  group.pieces.map(it => Row {
    id: it.id,
    number: single_spaced(it.number),
    part: kind_of(it.part).label,
    diameter: it.diameter().map(tenths => Tenths.units(tenths)),
    share: if it.part is :rim(rim) { Tenths.units(rim.share) } else { none },
    clay: register.clays[it.clay].name,
    clay_id: it.clay,
    form: if it.form is some(id) { register.forms[id].name } else { no_form },
    layer: register.layers[it.findspot.layer].title(),
    square: it.findspot.square,
    box: register.boxes[it.home_box].label,
    vessel,
    standing,
    note: it.note,
  })
}

// With no id, it's a new one.
type Editing = nothing | clay(Id?) | form(Id?)

view Fragments(
  edit search: Text = "",
  edit filter: Text = "",
  edit sort: Text = "",
  edit page: Int = 1,
  edit page_size: Int = 25,
) at "/fragments" in Frame {
  var is_adding = false
  var editing = Editing.nothing
  live rows = storehouse.groups.flat_map(group => rows_for(group))
  live query = Query {
    search: @search,
    filter: @filter,
    sort: @sort,
    page: @page,
    page_size: @page_size,
  }

  live table = data_table.table(
    @rows,
    row => "{row.id}",
    @columns,
    @query,
    default_sort: "number",
    on.query: (@search, @filter, @sort, @page, @page_size) = value.parts(),
  )

  <title>"Fragments · Pottery Fragment Register"</title>
  <header>
    <hgroup>
      <h1>"Fragments"</h1>
      <p>"Every piece, with where it was found and where it's kept."</p>
    </hgroup>
    <ListMenu title="Clay types" items={lists.clays} on.choose={@editing = :clay(value)}>
      view row(clay) { <ClayLabel clay={clay}/> }
    </ListMenu>
    <ListMenu title="Forms" items={lists.forms} on.choose={@editing = :form(value)}>
      view row(form) { {form.name} }
    </ListMenu>
    match @editing {
      :clay(id) => <ClayDialog id={id} on.close={@editing = :nothing}/>
      :form(id) => <PotFormDialog id={id} on.close={@editing = :nothing}/>
      :nothing => {}
    }
    <button class="primary screen-only" on.click={@is_adding = true}>
      <Icon name={icons.plus}/>"Add a fragment"
    </button>
  </header>
  if @is_adding { <FragmentDialog on.close={@is_adding = false}/> }
  <DataTable table={@table} label="Fragments" empty="There are no fragments yet.">
    view cell(row, field) {
      match field {
        "number" => <a href="/fragments/{row.id}">{row.number}</a>
        "clay" => if storehouse.register.clays.get(row.clay_id) is some(clay) {
          <ClayLabel clay={clay}/>
        }
        "vessel" => if row.vessel != "" { <a href="/vessels/{row.id}">{row.vessel}</a> }
        "standing" => <StandingBadge standing={row.standing}/>
        else => "{@table.cell_text(row, field)}"
      }
    }
  </DataTable>
}

// `on.choose` is given a record's id, or none to add one.
view ListMenu<T: Listed>(title: Str, items: [Item<T>], row: view(T), on.choose: Id?) {
  <Menu>
    view label() { {title} <Icon name={icons.chevron_down}/> }
    for item in items {
      <MenuItem on.click={on.choose(item.id)}>row(item.record)</MenuItem>
    }
    <MenuItem on.click={on.choose(none)}>"Add a {T.kind.name}…"</MenuItem>
  </Menu>
}
