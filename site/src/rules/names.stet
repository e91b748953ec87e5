part of register

// Finds a fragment by the number that's written on it. Like every name here, it may be in any case,
// and have any spaces between its words.
pub fn Register.find_fragment(self, number: Str) -> Id? {
  find_named(@fragments, number, it => it.number)
}

// Two digs may each have a layer 3, so a layer is known by its title, which has both names. Other
// names can make the same title, so the layer that's found may not be of the same dig.
pub fn Register.find_layer(self, layer: Layer) -> Id? {
  find_named(@layers, layer.title(), it => it.title())
}

pub fn Register.find_box(self, label: Str) -> Id? { find_named(@boxes, label, it => it.label) }

pub fn Register.find_clay(self, name: Str) -> Id? { find_named(@clays, name, it => it.name) }

pub fn Register.find_form(self, name: Str) -> Id? { find_named(@forms, name, it => it.name) }

// No form has no name.
pub fn Register.form_name(self, form: Id?) -> Text {
  if form is some(id) { @forms[id].name } else { "" }
}

// Of twins, this gives the one that's spaced as `name` is, or else the first.
fn find_named<T>(records: Map<Id, T>, name: Str, name_of: fn(T) -> Text) -> Id? {
  (spelling, wanted) = (name_key(name), known_as(name))
  var first: Id? = none
  for id, record in records {
    key = name_key(name_of(record))
    if key == spelling { return id }
    if first is none and single_spaced(key) == wanted { first = id }
  }

  first
}

// A record may always keep the name that it has, so that twins can still be corrected.
fn is_name_taken<T>(records: Map<Id, T>, id: Id, record: T, name_of: fn(T) -> Text) -> Bool {
  name = name_of(record)
  if records.get(id) is some(was) and name_key(name_of(was)) == name_key(name) { return false }
  wanted = known_as(name)
  records.any((other, it) => other != id and known_as(name_of(it)) == wanted)
}

// A name that two layers, boxes, clays or forms share, as they may in a file that's been edited.
// Twins don't count, since the page used to make those.
pub fn Register.repeated_name(self) -> Text? {
  kinds = [
    @layers.map((_, it) => it.title()),
    @boxes.map((_, it) => "Box {unicode.trim(it.label)}"),
    @clays.map((_, it) => it.name),
    @forms.map((_, it) => it.name),
  ]

  for names in kinds {
    var seen = Set<Text>()
    for name in names {
      if not seen.add(name_key(name)) { return name }
    }
  }

  none
}
