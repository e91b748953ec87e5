// The layers, boxes, clays and forms, in the orders in which the screens show them.
import ./rules/finds { Id }
import ./rules/naming { known_as }
import ./storehouse

pub data Item<T> { key id: Id, record: T }

// The items of one dig, rack or shelf. Its name is written as the first of them has it.
pub data Section<T> { key known_as: Text, name: Text, items: List<Item<T>> }

pub live layers = items_of(storehouse.register.layers).sorted_by(it => it.record.order())
pub live digs = sections_of(@layers, layer => layer.dig)
pub live boxes = items_of(storehouse.register.boxes).sorted_by(it => it.record.order())
pub live clays = items_of(storehouse.register.clays)
pub live forms = items_of(storehouse.register.forms).sorted_by(it => it.record.order())

fn items_of<T: Copy + Owned>(records: Map<Id, T>) -> List<Item<T>> {
  records.map((id, record) => Item { id, record })
}

pub fn sections_of<T: Copy + Owned>(items: [Item<T>], name_of: fn(T) -> Text) -> List<Section<T>> {
  items
    .group_by(it => known_as(name_of(it.record)))
    .map((key, alike) => Section { known_as: key, name: name_of(alike[0].record), items: alike })
}
