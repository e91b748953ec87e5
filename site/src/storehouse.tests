import test_tabs { BrowserTab, css, open_tab, role, wait }
import ./helpers {
  begin_choosing_file, changed_elsewhere, correct, enter_fragment, go_to, move_box, open_sample,
  propose_join, stored_register, the_pair,
}
import ./rules/fixtures { join }
import ./rules/register { Saved }
import ./storehouse/contents { storage_key }
import ./storehouse/retrying { time_to_hear }

with test_tabs

fn open_with_a_join_removed() -> BrowserTab {
  tab = open_sample("/vessels/1")
  tab.click("Joins (4)")
  tab.click("Remove the join of A1 and A2")
  tab
}

test "changes are undone and redone in order, and the outcome is saved" {
  tab = open_with_a_join_removed()
  tab.click("Remove the join of A3 and A4")
  tab.click("Undo")
  expect tab.is_visible("Joins (3)") and tab.is_visible("Undone: Removed the join of A3 and A4.")
  tab.press("ctrl+z")
  expect tab.is_visible("Joins (4)") and tab.is_disabled("Undo")
  tab.click("Redo")
  expect tab.is_visible("Redone: Removed the join of A1 and A2.")
  tab.reload()
  expect tab.is_visible("Joins (3)")
}

test "two tabs keep each other's changes, and neither can undo the other's" {
  first = open_with_a_join_removed()
  second = open_tab("/vessels/1")
  second.click("Joins (3)")
  second.click("Remove the join of A3 and A4")
  expect first.is_visible("Joins (2)") and first.is_disabled("Undo")
}

test "adding, confirming and removing joins saves those joins, and changes nothing else" {
  tab = open_sample("/vessels/1?panel=joins")
  before = stored_register(tab).stand_in()
  propose_join(tab, "L1", "A4")
  tab.click("Save join")
  tab.type("Join of A3 and A4", "Physical")
  tab.type("Join of A1 and A3", "Probable")
  tab.click("Remove the join of A1 and A2")
  expect stored_register(tab).stand_in() == Saved {
    ..before,
    joins: [
      join(1, 3, :probable), join(2, 3), join(3, 4), join(5, 6), join(7, 8, :probable), join(4, 9),
    ],
  }
}

test "two tabs can't overfill a rim by joins that would each fit alone" {
  (first, second) = (open_sample("/"), open_tab("/"))
  propose_join(first, "L1", "A1")
  propose_join(second, "L1", "B1")
  expect not second.is_disabled("Save join")
  first.click("Save join")
  expect second.has_text(css(".outcome"), "145% of a rim") and second.is_disabled("Save join")
  second.press_in("They physically join", "enter")
  expect stored_register(second).joins.filter(it => it.pair.has(9)) == [join(1, 9)]
}

test "a dialog doesn't take back what another tab has corrected since it was opened" {
  set_time_limit(2m)
  (first, second) = (open_sample("/boxes"), open_tab("/boxes"))
  first.click("Edit box 1")
  second.click("Edit box 1")
  first.type("Rack", "C")
  second.type("Shelf", "7")
  first.click("Save box")
  second.click("Save box")
  expect stored_register(first).boxes[1].place() == "Rack C, shelf 1"
  expect second.has_text(role(:alert), changed_elsewhere) and second.value("Shelf") == "7"
}

test "saving a note doesn't move a fragment back to the box that another tab took it from" {
  set_time_limit(2m)
  (first, second) = (open_sample("/fragments/1"), open_tab("/fragments/1"))
  first.click("Edit")
  correct(second, "Home box", "Box 2")
  first.type("Note (optional)", "Burnt")
  first.click("Save fragment")
  expect stored_register(first).fragments[1].home_box == 2
  expect first.has_text(role(:alert), changed_elsewhere)
}

test "agreeing to remove a fragment doesn't remove one that another tab has recorded since" {
  set_time_limit(2m)
  (first, second) = (open_sample("/fragments/11"), open_tab("/fragments/11"))
  first.click("Remove")
  second.click("Remove")
  second.click("Remove it")
  enter_fragment(second, "N1", layer: "2")
  second.click("Save fragment")
  first.click("Remove it")
  expect stored_register(first).find_fragment("N1") is not none
  expect first.has_text(css("body"), changed_elsewhere)
}

test "undo in a tab that couldn't save doesn't erase what another tab has saved since" {
  set_time_limit(2m)
  (first, second) = (open_sample("/boxes"), open_tab("/boxes"))
  first.set_storage_full(true)
  move_box(first, "1", "Annex")
  first.set_storage_full(false)
  move_box(second, "2", "Cellar")
  first.click("Undo")
  expect stored_register(second).boxes[2].rack == "Cellar"
}

test "a sheet starts again when another tab has saved, and says so if that keeps happening" {
  set_time_limit(2m)
  (first, second) = (open_sample("/files"), open_tab("/vessels/5?panel=joins"))
  interruptions = each(1, 2, 3)
  begin_choosing_file(first, "csv", the_pair)
  for _ in 0..interruptions {
    do_deed(second, :change)
    wait(time_to_hear)
  }

  wait(1s)
  expect stored_register(first).joins.has(join(5, 6, :probable)) == (interruptions != 2)
  if interruptions == 3 {
    expect stored_register(first).fragments.size == 11
      and first.texts(role(:alert)) == [
        "Nothing was added from finds.csv, since another tab kept saving meanwhile. Add it again.",
      ]
  } else {
    expect stored_register(first).fragments.size == 13 and first.count(role(:alert)) == 0
    first.click("Undo")
    expect stored_register(first).fragments.size == 11
    expect stored_register(first).joins.has(join(5, 6, :probable)) == (interruptions != 2)
  }

  expect second.count(role(:alert)) == 0
}

test "a sheet keeps a save that its tab never heard of, and goes in after its screen is left" {
  set_time_limit(2m)
  tab = open_sample("/files")
  begin_choosing_file(tab, "csv", the_pair)
  go_to(tab, "Boxes")
  painted = tab.stored(:unsent, storage_key).map(it => it.replace("Painted", "Burnt"))
  tab.store(:unsent, storage_key, painted, is_heard: false)
  wait(1s)
  kept = stored_register(tab)
  expect kept.fragments.size == 13 and kept.fragments[1].note == "Burnt"
}

test "a sheet that's given up says so, even after its screen is left" {
  set_time_limit(2m)
  (first, second) = (open_sample("/files"), open_tab("/vessels/5?panel=joins"))
  begin_choosing_file(first, "csv", the_pair)
  go_to(first, "Boxes")
  for _ in 0..3 {
    do_deed(second, :change)
    wait(time_to_hear)
  }

  expect stored_register(first).fragments.size == 11 and first.has_text(css("body"), "wasn't saved")
}

test "a tab says so if another saves over its change, its undo or its redo without seeing it" {
  set_time_limit(2m)
  (first, second) = (open_sample("/vessels/5?panel=joins"), open_tab("/boxes"))
  deeds = [Deed.change, :undo, :redo][..each(1, 2, 3)].list()
  var unseen: Text? = none
  for deed in deeds {
    unseen = first.stored(:unsent, storage_key)
    do_deed(first, deed)
  }

  // This is what the second tab would go on from, if it hadn't yet heard the last of those.
  first.store(:unsent, storage_key, unseen, is_heard: false)
  move_box(second, "2", "Cellar")
  expect first.has_text(role(:alert), "wasn't saved after all") and second.count(role(:alert)) == 0

  do_deed(first, :change)
  first.click("I've checked")
  move_box(second, "2", "Attic")
  expect first.count(role(:alert)) == 0
}

type Deed = change | undo | redo

test "whatever a tab does after a failed save, another tab's move of a box is kept" {
  set_time_limit(3m)
  (first, second) = (open_sample("/vessels/5?panel=joins"), open_tab("/boxes"))
  first.type("Join of B1 and B2", "Probable")
  first.set_storage_full(true)
  do_deed(first, each(Deed.change, :undo))
  first.set_storage_full(false)
  move_box(second, "2", "Cellar")
  for deed in [each(Deed.change, :undo, :redo), :undo] {
    do_deed(first, deed)
    expect stored_register(second).boxes[2].rack == "Cellar"
  }
}

fn do_deed(tab: BrowserTab, deed: Deed) {
  is_physical = tab.value("Join of B1 and B2") == "physical"
  match deed {
    :change => tab.type("Join of B1 and B2", if is_physical { "Probable" } else { "Physical" })
    :undo => tab.press("ctrl+z")
    :redo => tab.press("ctrl+shift+z")
  }
}

test "undo takes back the last 50 changes, and no more" {
  set_time_limit(2m)
  tab = open_sample("/vessels/5?panel=joins")
  for at in 0..51 {
    tab.type("Join of B1 and B2", if at % 2 == 0 { "Probable" } else { "Physical" })
  }

  for _ in 0..50 {
    expect not tab.is_disabled("Undo")
    tab.click("Undo")
  }

  expect tab.is_disabled("Undo") and tab.value("Join of B1 and B2") == "probable"
}
