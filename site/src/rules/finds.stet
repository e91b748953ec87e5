// The things that a specialist records: fragments, and the layers, boxes, clays and forms that they
// name.
import json { Json }
import extra/text_order { sort_key }
import ./measures { Diameter, Share }
import ./naming { Named, known_as, name_order }

// Grouping takes memory in proportion to the largest id, so a file can't name just any number. A
// browser's storage fills up long before the ids run out.
pub const max_id = 9_999_999

pub type Id = Int where 1 <= it <= max_id

pub data Layer is Json { dig: Text, name: Text, description: Text = "" }

pub fn Layer.title(self) -> Text { "{@dig}, layer {@name}" }

// Like any name here, a dig's may be written in any case, and with any spaces.
pub fn Layer.dig_key(self) -> Text { known_as(@dig) }

pub data LayerOrder is Ordered { dig: Text, name: Text }

pub fn Layer.order(self) -> LayerOrder {
  LayerOrder { dig: name_order(@dig), name: name_order(@name) }
}

pub data StorageBox is Json { label: Text, rack: Text, shelf: Text }

pub fn StorageBox.place(self) -> Text { "Rack {@rack}, shelf {@shelf}" }

// The order in which someone walks past the boxes, where shelf 2 comes before shelf 10.
pub data BoxOrder is Ordered { rack: PlaceOrder, shelf: PlaceOrder, label: Text }

// Racks A and Å sort the same, but are two racks, so their names break the tie.
pub data PlaceOrder is Ordered { sort_key: Text, name: Text }

pub fn StorageBox.order(self) -> BoxOrder {
  BoxOrder { rack: place_order(@rack), shelf: place_order(@shelf), label: name_order(@label) }
}

fn place_order(name: Str) -> PlaceOrder {
  place = known_as(name)
  PlaceOrder { sort_key: sort_key(place), name: place }
}

pub table Tint | label: Str | color: Literal {
  red          | "Red"      | "#b8492e"
  orange       | "Orange"   | "#dc8a4c"
  pink         | "Pink"     | "#dba08c"
  buff         | "Buff"     | "#d8b77e"
  cream        | "Cream"    | "#e6d9b8"
  olive        | "Olive"    | "#8f9160"
  gray         | "Gray"     | "#8d9499"
  brown        | "Brown"    | "#86593c"
  black        | "Black"    | "#4d4746"
}

pub Tint is Json

pub data Clay is Json { name: Text, tint: Tint }

// A kind of pot, such as a bowl or a jar.
pub data Form is Json { name: Text }

pub fn Form.order(self) -> Text { name_order(@name) }

pub data Rim is Json { diameter: Diameter, share: Share }

// A chip is a piece of rim that's too small to measure.
pub type Part = rim(Rim) | chip | neck | body | handle | base
pub Part is Json

pub data Findspot is Json { layer: Id, square: Text = "" }

pub data Fragment is Json {
  key id: Id,
  number: Text,
  findspot: Findspot,
  home_box: Id,
  clay: Id,
  // With none, it could be from a pot of any form.
  form: Id? = none,
  part: Part,
  note: Text = "",
}

// With no layer, this asks about the whole storehouse.
pub fn Fragment.is_from(self, layer: Id?) -> Bool { layer is none or @findspot.layer == layer }

pub fn Fragment.rim_share(self) -> Int {
  if @part is :rim(rim) { rim.share } else { 0 }
}

pub fn Fragment.diameter(self) -> Diameter? {
  if @part is :rim(rim) { rim.diameter } else { none }
}

// The lists that a fragment names a record from, in the order in which its dialog asks for them.
pub type ListKind = clay | form | layer | box

pub fn Fragment.id_in(self, kind: ListKind) -> Id? {
  match kind {
    :clay => @clay
    :form => @form
    :layer => @findspot.layer
    :box => @home_box
  }
}

pub Layer is Named {
  fn listed_as(self) -> Text { @title() }
}

pub StorageBox is Named {
  fn listed_as(self) -> Text { @label }
}

pub Clay is Named {
  fn listed_as(self) -> Text { @name }
}

pub Form is Named {
  fn listed_as(self) -> Text { @name }
}

pub Fragment is Named {
  fn listed_as(self) -> Text { @number }
}

// The claims about names go by `listed_as`, as the code does, so this says what that has to be.
pub proof fn records_go_by_their_names(layer: Layer, box: StorageBox, clay: Clay, form: Form) {
  claim layer.listed_as() == layer.title() and box.listed_as() == box.label
  claim clay.listed_as() == clay.name and form.listed_as() == form.name
}
