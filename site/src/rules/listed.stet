part of register

// A record in one of the four lists that a fragment names. The lists follow the same rules, and
// differ only in what's given here.
pub trait Listed: Named + Writable + Equal + Copy + Owned {
  const kind: ListKind
  list_in(register: Register) -> read Map<Id, Self> uses nothing

  // Its name where nothing else says what kind of thing it is.
  shown_as(self) -> Text { @listed_as() }
}

// This skips the lists' rules, so it's private.
trait Writable { write_to(self, edit register: Register, id: Id) }

pub Layer is Listed, Writable {
  kind = :layer
  fn list_in(register: Register) -> read Map<Id, Layer> { register.layers }
  fn write_to(self, edit register: Register, id: Id) { register.layers[id] = self }
}

pub StorageBox is Listed, Writable {
  kind = :box
  fn list_in(register: Register) -> read Map<Id, StorageBox> { register.boxes }
  fn write_to(self, edit register: Register, id: Id) { register.boxes[id] = self }
  fn shown_as(self) -> Text { "Box {@label}" }
}

pub Clay is Listed, Writable {
  kind = :clay
  fn list_in(register: Register) -> read Map<Id, Clay> { register.clays }
  fn write_to(self, edit register: Register, id: Id) { register.clays[id] = self }
}

pub Form is Listed, Writable {
  kind = :form
  fn list_in(register: Register) -> read Map<Id, Form> { register.forms }
  fn write_to(self, edit register: Register, id: Id) { register.forms[id] = self }
}

// Adds a record to its list, or corrects the one that's `known`.
pub fn Register.save<T: Listed>(edit self, known: Seen<T>?, record: T) -> Id {
  spec was = T.list_in(old self)
  claim if has_place(known, was) and is_name_free(was, known, record, it => it.listed_as()) {
    succeeds
  }

  claim makes_no_twins(T.list_in(self), was, it => it.listed_as())
  claim spares_unseen(T.list_in(self), was, known)
  claim if fails { identical(self, old self) }
  claim if succeeds { is_saved_in(T.list_in(self), was, known, result, record) }
  claim only_list_differs(T.kind, self, old self)

  id = id_for(known, T.list_in(self))
  if is_name_taken(T.list_in(self), id, record) { fail Refusal.name_taken(record.shown_as()) }

  record.write_to(edit self, id)
  id
}

pub fn Register.remove<T: Listed>(edit self, seen: Seen<T>) {
  spec was = T.list_in(old self)
  claim spares_unseen(T.list_in(self), was, seen)
  claim succeeds
    == (is_current(seen, was) and every _, it in @fragments { not is_under(it, T.kind, seen.id) })
  claim if fails { identical(self, old self) } else { is_gone_from(T.list_in(self), was, seen.id) }
  claim only_list_differs(T.kind, self, old self)

  check_current(seen, T.list_in(self))
  if @fragments.any((_, it) => it.id_in(T.kind) == seen.id) { fail Refusal.in_use }
  match T.kind {
    :layer => @layers.retain((id, _) => id != seen.id)
    :box => @boxes.retain((id, _) => id != seen.id)
    :clay => @clays.retain((id, _) => id != seen.id)
    :form => @forms.retain((id, _) => id != seen.id)
  }
}

// This is empty if no form is given.
pub fn Register.form_name(self, form: Id?) -> Text {
  if form is some(id) { @forms[id].name } else { "" }
}

// A name that two records of one list share, as they may in a file that's been edited.
pub fn Register.repeated_name(self) -> Text? {
  lists = [
    @layers.map((_, it) => it.title()),
    @boxes.map((_, it) => "Box {unicode.trim(it.label)}"),
    @clays.map((_, it) => it.name),
    @forms.map((_, it) => it.name),
  ]

  lists.filter_map(names => first_repeat(names)).first()
}

spec fn is_under(piece: Fragment, kind: ListKind, id: Id) -> Bool {
  (kind == :layer and piece.findspot.layer == id)
    or (kind == :box and piece.home_box == id)
    or (kind == :clay and piece.clay == id)
    or (kind == :form and piece.form == id)
}

spec fn only_list_differs(kind: ListKind, a: Register, b: Register) -> Bool {
  (kind == :layer or identical(a.layers, b.layers))
    and (kind == :box or identical(a.boxes, b.boxes))
    and (kind == :clay or identical(a.clays, b.clays))
    and (kind == :form or identical(a.forms, b.forms))
    and identical((a.fragments, a.joins), (b.fragments, b.joins))
}
