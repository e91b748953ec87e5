import test_tabs { css, role }
import ../helpers { open_sample }

with test_tabs

test "each box stands on its shelf, with the number of fragments in it" {
  tab = open_sample("/boxes")
  expect tab.texts(css(".rack h2, .shelf h3, .ticket b"))
    == ["Rack A", "Shelf 2", "Box 3", "Shelf 10", "Box 2", "Rack B", "Shelf 1", "Box 1"]
  expect tab.texts(css(".ticket small")) == ["4 fragments", "3 fragments", "4 fragments"]
}

test "moving a box reorders the fetch list" {
  tab = open_sample("/boxes")
  tab.click("Edit box 1")
  tab.type("Rack", "A")
  tab.type("Shelf", "9")
  tab.click("Save box")
  tab.visit("/vessels/1")
  expect tab.texts(css(".stop h3")) == ["Box 3", "Box 1", "Box 2"]
}

test "a new box needs a place and a label of its own, and can be removed while it's empty" {
  tab = open_sample("/boxes")
  tab.click("Add a box")
  tab.type("Box label", "2")
  tab.click("Save box")
  expect tab.texts(role(:alert)) == ["Give the box's label, its rack and its shelf."]
  tab.type("Rack", "C")
  tab.type("Shelf", "1")
  tab.click("Save box")
  expect tab.texts(role(:alert)) == ["Box 2 is already in the register."]
  tab.type("Box label", "4")
  tab.click("Save box")
  tab.click("Edit box 4")
  tab.click("Remove")
  expect tab.count(css(".carton")) == 3
}
