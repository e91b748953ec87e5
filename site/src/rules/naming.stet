// Which names count as the same, and which comes first.
//
// Names that differ only in their inner spaces are twins. No new ones are made, but an older
// register may have some, and `name_key` tells those apart.
import unicode { name_key }
import extra/text_order { sort_key }
import ./finds { Id }

// Each run of spaces, no-break spaces, tabs or line breaks becomes one space.
pub fn single_spaced(text: Str) -> Text { unicode.words(text).join(" ") }

// Two names are the same if this is, whatever their capitals and their spaces.
pub fn known_as(name: Str) -> Text { single_spaced(name_key(name)) }

pub fn name_order(name: Str) -> Text { sort_key(single_spaced(name)) }

// Finds one of many names quickly.
pub type NameIndex { by_spelling: Map<Text, Id> = Map(), by_name: Map<Text, Id> = Map() }

// Every record's name is here, and each name here leads to a record that has it.
pub spec fn NameIndex.is_of<T>(self, records: Map<Id, T>, name_of: fn(T) -> Text) -> Bool {
  (every _, it in records { @by_name.has(known_as(name_of(it))) })
    and (every key, id in @by_name { records.get(id) is some(it) and known_as(name_of(it)) == key })
    and every key, id in @by_spelling {
      records.get(id) is some(it) and name_key(name_of(it)) == key
    }
}

pub fn NameIndex.of<T>(records: Map<Id, T>, name_of: fn(T) -> Text) -> NameIndex {
  claim result.is_of(records, name_of)

  var index = NameIndex {}
  for id, record in records { index.add(name_of(record), id) }
  index
}

pub fn NameIndex.add(edit self, name: Str, id: Id) {
  _ = @by_spelling.get_or_insert(name_key(name), id)
  _ = @by_name.get_or_insert(known_as(name), id)
}

// Of twins, this gives the one that's spaced as `name` is, or else the first.
pub fn NameIndex.find(self, name: Str) -> Id? {
  @by_spelling.get(name_key(name)) else @by_name.get(known_as(name))
}
