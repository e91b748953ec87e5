import test_tabs { css }
import ../helpers { open_rows, open_sample, open_with }
import ../rules/fixtures { join, piece, register_of }

with test_tabs

test "the totals and the cards agree with the fragments" {
  tab = open_sample("/")
  expect tab.texts(css(".stats dd")) == ["11", "3", "2", "1", "5"]
  expect tab.texts(css(".vessel-card h2")) == ["Group C1", "Vessel A1", "Vessel B1"]
  expect tab.texts(css(".vessel-card .badge")) == ["Impossible", "Probable", "Certain"]
  expect tab.texts(css(".vessel-card .clay")) == ["Gray", "Red", "Red"]
  expect tab.texts(css(".vessel-card p.rim"))
    == ["15% of rim · Ø 12–30 cm", "62.5% of rim · Ø 20–21 cm", "45% of rim · Ø 20 cm"]
  expect tab.texts(css(".vessel-card .spread"))
    == ["2 pieces in 2 boxes", "4 pieces in 3 boxes", "2 pieces in 1 box"]
}

test "a vessel is found by any of its pieces" {
  tab = open_sample("/")
  tab.type("Search vessels", each("a3", "painted"))
  expect tab.texts(css(".vessel-card h2")) == ["Vessel A1"]
  tab.type("Search vessels", "L1")
  expect tab.is_visible("No vessel matches that.")
}

test "a page past the end shows the last vessels" {
  register = register_of(
    List.filled(62, piece(:body)),
    List.filled_by(31, at => join(2 * at + 1, 2 * at + 2)),
  )
  expect open_with(register, "/?page=9").texts(css(".vessel-card h2")) == ["Vessel F61"]
}

test "an empty register says what to do" {
  tab = open_with(register_of([]), "/")
  expect tab.texts(css(".stats dd")) == ["0", "0", "0", "0", "0"]
  expect tab.has_text(css(".empty"), "There are no vessels yet.")
}

test "a vessel shows the form of any of its pieces, and is found by it" {
  rows = ["A,,Body,B", "B,Deep bowl,Base,", "C,,Body,D", "D,,Base,"]
  tab = open_rows("Number,Form,Part,Joins", rows, "/")
  expect tab.count(css(".vessel-card")) == 2 and tab.texts(css(".form")) == ["Deep bowl"]
  tab.type("Search vessels", "BOWL")
  tab.click(css(".vessel-card a"))
  expect tab.texts(css("h1, .form")) == ["Vessel A", "Deep bowl"]
}
