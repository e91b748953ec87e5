part of register

// Finds a fragment by the number that's written on it. Like every name here, it may be in any case,
// and have any spaces between its words. Of twins, this gives the one that's spaced as `number` is,
// or else the first.
pub fn Register.find_fragment(self, number: Str) -> Id? {
  (spelling, wanted) = (name_key(number), known_as(number))
  var first: Id? = none
  for id, it in @fragments {
    key = name_key(it.number)
    if key == spelling { return id }
    if first is none and single_spaced(key) == wanted { first = id }
  }

  first
}

// No form has no name.
pub fn Register.form_name(self, form: Id?) -> Text {
  if form is some(id) { @forms[id].name } else { "" }
}

// A record may always keep the name that it has, so that twins can still be corrected.
fn is_name_taken<T: Named>(records: Map<Id, T>, id: Id, record: T) -> Bool {
  name = record.listed_as()
  if records.get(id) is some(was) and name_key(was.listed_as()) == name_key(name) { return false }
  wanted = known_as(name)
  records.any((other, it) => other != id and known_as(it.listed_as()) == wanted)
}

// A name that two layers, boxes, clays or forms share, as they may in a file that's been edited.
// Twins don't count, since the page used to make those.
pub fn Register.repeated_name(self) -> Text? {
  kinds = [
    @layers.map((_, it) => it.title()),
    @boxes.map((_, it) => "Box {unicode.trim(it.label)}"),
    @clays.map((_, it) => it.name),
    @forms.map((_, it) => it.name),
  ]

  for names in kinds {
    var seen = Set<Text>()
    for name in names {
      if not seen.add(name_key(name)) { return name }
    }
  }

  none
}
