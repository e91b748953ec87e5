part of register

// A register that's taking in a sheet. Each row names a layer, a box, a clay and a form, so those
// lists are indexed, and no row has to go through them.
pub type Intake {
  pub readonly register: Register,
  layers: Listing,
  boxes: Listing,
  clays: Listing,
  forms: Listing,
}
  claim @layers.is_of(@register.layers)
  claim @boxes.is_of(@register.boxes)
  claim @clays.is_of(@register.clays)
  claim @forms.is_of(@register.forms)

pub fn Intake.new(take register: Register) -> Intake {
  Intake {
    layers: Listing.of(register.layers),
    boxes: Listing.of(register.boxes),
    clays: Listing.of(register.clays),
    forms: Listing.of(register.forms),
    register,
  }
}

// Gives the record that has this one's name, and adds this one if there's none.
pub fn Intake.find_or_add<T: Listed>(edit self, record: T) -> Id {
  claim only_adds(T.list_in(@register), T.list_in(old @register))
  claim if succeeds { has_name_of(T.list_in(@register), result, record) }
  claim only_list_differs(T.kind, @register, old @register)

  name = record.listed_as()
  edit listing = @listing_of(T.kind)
  if listing.names.find(name) is some(known) { return known }
  id = Id.of(listing.last_id + 1) else fail Refusal.full
  listing.names.add(name, id)
  listing.last_id = id
  record.write_to(edit @register, id)
  id
}

fn Intake.listing_of(self, kind: ListKind) -> edit Listing {
  match kind {
    :layer => @layers
    :box => @boxes
    :clay => @clays
    :form => @forms
  }
}

// No record has changed or gone, and none that's new has another's name.
spec fn only_adds<T: Named + Equal + Copy>(now: Map<Id, T>, was: Map<Id, T>) -> Bool {
  (every id, it in was { now.get(id) == it }) and makes_no_twins(now, was, it => it.listed_as())
}

spec fn has_name_of<T: Named>(records: Map<Id, T>, id: Id, record: T) -> Bool {
  records.get(id) is some(it) and known_as(it.listed_as()) == known_as(record.listed_as())
}

type Listing { names: NameIndex, last_id: Int }

spec fn Listing.is_of<T: Named>(self, records: Map<Id, T>) -> Bool {
  @names.is_of(records) and every id, _ in records { id <= @last_id }
}

fn Listing.of<T: Named>(records: Map<Id, T>) -> Listing {
  Listing { names: NameIndex.of(records), last_id: records.keys().max() else 0 }
}
