// Which names count as the same, and which comes first.
//
// Names that differ only in their inner spaces are twins. No new ones are made, but an older
// register may have some, and `name_key` tells those apart.
import unicode { name_key }
import extra/text_order { sort_key }
import ./finds { Id }

// Each run of spaces, no-break spaces, tabs or line breaks becomes one space.
pub fn single_spaced(text: Str) -> Text { unicode.words(text).join(" ") }

// Two names are the same if this is, whatever their capitals and their spaces.
pub fn known_as(name: Str) -> Text { single_spaced(name_key(name)) }

pub fn name_order(name: Str) -> Text { sort_key(single_spaced(name)) }

// A record, which its list knows by a name.
pub trait Named { listed_as(self) -> Text }

// Finds one of many names quickly. A name has several bearers only if they're twins.
pub type NameIndex { bearers: Map<Text, List<Bearer>> = Map() }

data Bearer { id: Id, name: Text }

// Every record's name is here, and each name here leads to records that have it.
pub spec fn NameIndex.is_of<T: Named>(self, records: Map<Id, T>) -> Bool {
  (every _, it in records { @bearers.has(known_as(it.listed_as())) })
    and every name, twins in @bearers {
      every twin in twins {
        records.get(twin.id) is some(it) and known_as(it.listed_as()) == name
      }
    }
}

pub fn NameIndex.of<T: Named>(records: Map<Id, T>) -> NameIndex {
  claim result.is_of(records)

  bearers = records.map((id, it) => Bearer { id, name: it.listed_as() })
  NameIndex { bearers: bearers.group_by(it => known_as(it.name)) }
}

pub fn NameIndex.add(edit self, name: Str, id: Id) {
  @bearers.get_or_insert(known_as(name), []).push(Bearer { id, name })
}

// Of twins, this gives the one that's spaced as `name` is, or else the first.
pub fn NameIndex.find(self, name: Str) -> Id? {
  twins = try @bearers.get(known_as(name))
  twins.first_where(it => name_key(it.name) == name_key(name))?.id else twins[0].id
}
