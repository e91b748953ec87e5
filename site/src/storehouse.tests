import test_tabs { BrowserTab, open_tab }
import ./helpers { open_sample }

with test_tabs

fn open_with_a_join_removed() -> BrowserTab {
  tab = open_sample("/vessels/1")
  tab.click("Joins (4)")
  tab.click("Remove the join of A1 and A2")
  tab
}

test "changes are undone and redone in order, and the outcome is saved" {
  tab = open_with_a_join_removed()
  tab.click("Remove the join of A3 and A4")
  tab.click("Undo")
  expect tab.is_visible("Joins (3)") and tab.is_visible("Undone: Removed the join of A3 and A4.")
  tab.press("ctrl+z")
  expect tab.is_visible("Joins (4)") and tab.is_disabled("Undo")
  tab.click("Redo")
  expect tab.is_visible("Redone: Removed the join of A1 and A2.")
  tab.reload()
  expect tab.is_visible("Joins (3)")
}

test "two tabs keep each other's changes, and neither can undo the other's" {
  first = open_with_a_join_removed()
  second = open_tab("/vessels/1")
  second.click("Joins (3)")
  second.click("Remove the join of A3 and A4")
  expect first.is_visible("Joins (2)") and first.is_disabled("Undo")
}
