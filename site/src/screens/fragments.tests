import test_tabs { css }
import ../helpers { open_rows, open_sample }

with test_tabs

test "a fragment's row has what was recorded, and its vessel" {
  tab = open_sample("/fragments?search=painted")
  expect tab.texts(css("td"))
    == ["A1", "Rim", "20.0", "25.0", "Red", "", "Hill, layer 2", "C4", "1", "Vessel A1", "Probable"]
}

test "a box opens to the fragments that are kept in it" {
  tab = open_sample("/boxes")
  tab.click("Box 2")
  expect tab.texts(css("td:first-child")) == ["A2", "C1", "L2"]
  expect tab.texts(css("td:last-child")) == ["Probable", "Impossible", "Loose"]
}

test "the table shows and filters by the recorded form, and not by the vessel's" {
  set_time_limit(2m)
  tab = open_rows(
    "Number,Form,Part,Diameter,Share,Joins",
    ["A,Bowl,Rim,20,10,B", "B,,Body,,,", "C,Jar,Base,,,"],
    "/fragments",
  )
  expect tab.texts(css("td:nth-child(6)")) == ["Bowl", "", "Jar"]
  (form, number) = each(("Bowl", "A"), ("No form", "B"))
  tab.click("Filter by Form")
  tab.click(form)
  expect tab.texts(css("td:first-child")) == [number]
  tab.reload()
  expect tab.texts(css("td:first-child")) == [number]
}
