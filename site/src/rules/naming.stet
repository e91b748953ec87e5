// The rule for names: which count as the same, which record a name means, and which comes first.
//
// Names are the same whatever their capitals and their spaces, so a list has each just once. But
// the spaces inside a name used to count, and an older register may have *twins*, whose names
// differ only in those. Twins are kept as two records, and no new ones are made. So there are two
// ways to compare: `known_as` for a name that's coming in, and `spelling_of` to tell twins apart.
import unicode { name_key }
import extra/text_order { sort_key }
import ./finds { Id }

// Each run of spaces, no-break spaces, tabs or line breaks becomes one space.
pub fn single_spaced(text: Str) -> Text { unicode.words(text).join(" ") }

// Two names with the same spelling differ at most in their capitals, and aren't even twins.
pub fn spelling_of(name: Str) -> Text { name_key(name) }

// Two names are the same if this is, and so are twins.
pub fn known_as(name: Str) -> Text { single_spaced(spelling_of(name)) }

pub fn name_order(name: Str) -> Text { sort_key(single_spaced(name)) }

// A record, which its list knows by a name.
pub trait Named { listed_as(self) -> Text }

// A record may always keep the spelling that it has, so that twins can still be corrected.
pub fn is_name_taken<T: Named>(records: Map<Id, T>, id: Id, record: T) -> Bool {
  spelling = spelling_of(record.listed_as())
  if records.get(id) is some(was) and spelling_of(was.listed_as()) == spelling { return false }
  wanted = single_spaced(spelling)
  records.any((other, it) => other != id and known_as(it.listed_as()) == wanted)
}

// The position of the record that a name with this spelling means. Of twins, that's the one that's
// spelled just so, or else the first, which is the older.
pub fn meant_by<T: Named>(spelling: Str, records: [T]) -> Int? {
  wanted = single_spaced(spelling)
  var first: Int? = none
  for at, it in records {
    own = spelling_of(it.listed_as())
    if own == spelling { return at }
    if first is none and single_spaced(own) == wanted { first = at }
  }

  first
}

// The first name that's spelled like an earlier one. Twins don't count.
pub fn first_repeat(names: [Text]) -> Text? {
  var seen = Set<Text>()
  for name in names {
    if not seen.add(spelling_of(name)) { return name }
  }

  none
}

// Finds one of many names quickly. A name has several bearers only if they're twins.
pub type NameIndex { bearers: Map<Text, List<Bearer>> = Map() }

data Bearer { id: Id, name: Text }

Bearer is Named {
  fn listed_as(self) -> Text { @name }
}

// Every record's name is here, and each name here leads to records that have it.
pub spec fn NameIndex.is_of<T: Named>(self, records: Map<Id, T>) -> Bool {
  (every _, it in records { @bearers.has(known_as(it.listed_as())) })
    and every name, twins in @bearers {
      every twin in twins {
        records.get(twin.id) is some(it) and known_as(it.listed_as()) == name
      }
    }
}

pub fn NameIndex.of<T: Named>(records: Map<Id, T>) -> NameIndex {
  claim result.is_of(records)

  bearers = records.map((id, it) => Bearer { id, name: it.listed_as() })
  NameIndex { bearers: bearers.group_by(it => known_as(it.name)) }
}

pub fn NameIndex.add(edit self, name: Str, id: Id) {
  @bearers.get_or_insert(known_as(name), []).push(Bearer { id, name })
}

pub fn NameIndex.find(self, name: Str) -> Id? {
  spelling = spelling_of(name)
  twins = try @bearers.get(single_spaced(spelling))
  twins[meant_by(spelling, twins) else panic("they all bear this name")].id
}
