import test_tabs { css, role }
import ../helpers { listed_in, open_menu_item, open_rows }

with test_tabs

test "a clay needs a name, keeps its color, and can be removed only while no fragment has it" {
  set_time_limit(2m)
  tab = open_rows("Number", ["A"], "/fragments")
  open_menu_item(tab, "Clay types", "Add a clay…")
  tab.type("Name", " ")
  tab.click("Save clay")
  expect tab.texts(role(:alert)) == ["Give the clay a name."]
  tab.type("Name", " Sandy ")
  tab.click(role(:radio, "Buff"))
  tab.click("Save clay")
  expect tab.is_visible("Saved Sandy.")

  open_menu_item(tab, "Clay types", "Sandy")
  expect tab.texts(css("dialog label:has(:checked)")) == ["Buff"]
  tab.click("Remove")
  expect tab.is_visible("Removed a clay.") and listed_in(tab, "Clay types") == ["Red"]
  tab.click("Undo")
  expect tab.is_visible("Undone: Removed a clay.")
  expect listed_in(tab, "Clay types") == ["Red", "Sandy"]

  open_menu_item(tab, "Clay types", "Red")
  tab.click("Remove")
  expect tab.texts(role(:alert)) == ["It can't be removed while fragments are recorded under it."]
}
