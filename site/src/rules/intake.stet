part of register

// A register that's taking in a sheet. Each row names a layer, a box, a clay and a form, so those
// lists are indexed, and no row has to go through them.
pub type Intake {
  pub readonly register: Register,
  layers: Listing,
  boxes: Listing,
  clays: Listing,
  forms: Listing,
}
  claim @layers.is_of(@register.layers, it => it.title())
  claim @boxes.is_of(@register.boxes, it => it.label)
  claim @clays.is_of(@register.clays, it => it.name)
  claim @forms.is_of(@register.forms, it => it.name)

pub fn Intake.new(take register: Register) -> Intake {
  Intake {
    layers: Listing.of(register.layers, it => it.title()),
    boxes: Listing.of(register.boxes, it => it.label),
    clays: Listing.of(register.clays, it => it.name),
    forms: Listing.of(register.forms, it => it.name),
    register,
  }
}

// Two digs may each have a layer 3, so a layer is known by its title, which has both names. Other
// names can make the same title, so the layer that's found may not be of the same dig.
pub fn Intake.find_or_add_layer(edit self, layer: Layer) -> Id {
  @layers.find_or_add(edit @register.layers, layer, it => it.title())
}

pub fn Intake.find_or_add_box(edit self, box: StorageBox) -> Id {
  @boxes.find_or_add(edit @register.boxes, box, it => it.label)
}

pub fn Intake.find_or_add_clay(edit self, clay: Clay) -> Id {
  @clays.find_or_add(edit @register.clays, clay, it => it.name)
}

pub fn Intake.find_or_add_form(edit self, form: Form) -> Id {
  @forms.find_or_add(edit @register.forms, form, it => it.name)
}

type Listing { names: NameIndex, last_id: Int }

spec fn Listing.is_of<T>(self, records: Map<Id, T>, name_of: fn(T) -> Text) -> Bool {
  @names.is_of(records, name_of) and every id, _ in records { id <= @last_id }
}

fn Listing.of<T>(records: Map<Id, T>, name_of: fn(T) -> Text) -> Listing {
  Listing { names: NameIndex.of(records, name_of), last_id: records.keys().max() else 0 }
}

fn Listing.find_or_add<T: Equal + Copy + Owned>(
  edit self,
  edit records: Map<Id, T>,
  record: T,
  name_of: fn(T) -> Text,
) -> Id {
  proved require @is_of(records, name_of)
  claim @is_of(records, name_of)
  claim if succeeds {
    records.get(result) is some(it) and known_as(name_of(it)) == known_as(name_of(record))
  }

  claim every id, it in old records { records.get(id) == it }
  claim makes_no_twins(records, old records, name_of)

  name = name_of(record)
  if @names.find(name) is some(known) { return known }
  id = Id.of(@last_id + 1) else fail Refusal.full
  records[id] = record
  @names.add(name, id)
  @last_id = id
  id
}
