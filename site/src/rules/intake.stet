part of register

// A register that's taking in a sheet. Each row names a layer, a box, a clay and a form, so those
// lists are indexed, and no row has to go through them.
pub type Intake {
  pub readonly register: Register,
  layers: Listing,
  boxes: Listing,
  clays: Listing,
  forms: Listing,
}
  claim @layers.is_of(@register.layers)
  claim @boxes.is_of(@register.boxes)
  claim @clays.is_of(@register.clays)
  claim @forms.is_of(@register.forms)

pub fn Intake.new(take register: Register) -> Intake {
  Intake {
    layers: Listing.of(register.layers),
    boxes: Listing.of(register.boxes),
    clays: Listing.of(register.clays),
    forms: Listing.of(register.forms),
    register,
  }
}

// Two digs may each have a layer 3, so a layer is known by its title, which has both names. Other
// names can make the same title, so the layer that's found may not be of the same dig.
pub fn Intake.find_or_add_layer(edit self, layer: Layer) -> Id {
  claim only_adds(@register.layers, old @register.layers)
  claim if succeeds { has_name_of(@register.layers, result, layer) }

  claim identical(
    (@register.boxes, @register.clays, @register.forms),
    old (@register.boxes, @register.clays, @register.forms),
  )

  @layers.find_or_add(edit @register.layers, layer)
}

pub fn Intake.find_or_add_box(edit self, box: StorageBox) -> Id {
  claim only_adds(@register.boxes, old @register.boxes)
  claim if succeeds { has_name_of(@register.boxes, result, box) }
  claim identical(
    (@register.layers, @register.clays, @register.forms),
    old (@register.layers, @register.clays, @register.forms),
  )

  @boxes.find_or_add(edit @register.boxes, box)
}

pub fn Intake.find_or_add_clay(edit self, clay: Clay) -> Id {
  claim only_adds(@register.clays, old @register.clays)
  claim if succeeds { has_name_of(@register.clays, result, clay) }
  claim identical(
    (@register.layers, @register.boxes, @register.forms),
    old (@register.layers, @register.boxes, @register.forms),
  )

  @clays.find_or_add(edit @register.clays, clay)
}

pub fn Intake.find_or_add_form(edit self, form: Form) -> Id {
  claim only_adds(@register.forms, old @register.forms)
  claim if succeeds { has_name_of(@register.forms, result, form) }
  claim identical(
    (@register.layers, @register.boxes, @register.clays),
    old (@register.layers, @register.boxes, @register.clays),
  )

  @forms.find_or_add(edit @register.forms, form)
}

// No record has changed or gone, and none that's new has another's name.
spec fn only_adds<T: Named + Equal + Copy>(now: Map<Id, T>, was: Map<Id, T>) -> Bool {
  (every id, it in was { now.get(id) == it }) and makes_no_twins(now, was, it => it.listed_as())
}

spec fn has_name_of<T: Named>(records: Map<Id, T>, id: Id, record: T) -> Bool {
  records.get(id) is some(it) and known_as(it.listed_as()) == known_as(record.listed_as())
}

type Listing { names: NameIndex, last_id: Int }

spec fn Listing.is_of<T: Named>(self, records: Map<Id, T>) -> Bool {
  @names.is_of(records) and every id, _ in records { id <= @last_id }
}

fn Listing.of<T: Named>(records: Map<Id, T>) -> Listing {
  Listing { names: NameIndex.of(records), last_id: records.keys().max() else 0 }
}

fn Listing.find_or_add<T: Named + Equal + Copy + Owned>(
  edit self,
  edit records: Map<Id, T>,
  record: T,
) -> Id {
  proved require @is_of(records)
  claim @is_of(records)
  claim only_adds(records, old records)
  claim if succeeds { has_name_of(records, result, record) }

  name = record.listed_as()
  if @names.find(name) is some(known) { return known }
  id = Id.of(@last_id + 1) else fail Refusal.full
  records[id] = record
  @names.add(name, id)
  @last_id = id
  id
}
