// The ticks on the fetch lists. They're kept apart from the register, since a piece that's out on
// the table still has the same home box.
import json { Json }
import storage
import ./rules/register { Register }

// Ticks go by number, since an id is used again, and means another piece in another register.
data Fetched is Json { numbers: Set<Text> = Set() }

live fetched = storage.slot("fetched", Fetched {})

pub fn is_ticked(number: Str) -> Bool { @fetched.value.numbers.has(number) }

pub fn mark(numbers: [Text], is_fetched: Bool) {
  @fetched.change(ticked => {
    for number in numbers {
      if is_fetched {
        _ = ticked.numbers.add(number)
      } else {
        _ = ticked.numbers.swap_remove(number)
      }
    }
  })
}

// If the registers differ by a correction to one fragment's number, its tick goes with it.
pub fn follow_renumbering(before: Register, after: Register) {
  changed = after.fragments.values().filter(it => before.fragments.get(it.id) != it)
  [now] = changed else return
  was = before.fragments.get(now.id) else return
  if was.number == now.number { return }
  mark([now.number], is_ticked(was.number))
  mark([was.number], false)
}
