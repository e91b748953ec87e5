import test_tabs { css, role }
import ../helpers { open_with, open_with_lookalikes }
import ../rules/fixtures { piece, register_of }

with test_tabs

fn register_numbered(numbers: [Text]) -> Register {
  var register = register_of([])
  for number in numbers {
    if register.find_fragment(number) is none {
      _ = register.save_fragment(none, Fragment { ..piece(:body), number })
    }
  }

  register
}

test "Enter keeps a whole number, though another differs from it only by an accent" {
  tab = open_with(register_numbered(["A1", "Å1", "B1"]), "/")
  tab.click("Record a join")
  for (field, typed) in [("First fragment", "Å1"), ("Second fragment", "B1")] {
    tab.type(field, typed)
    tab.press("enter")
  }

  tab.press("enter")
  expect tab.is_visible("Joined Å1 and B1.")
}

// Bits of a number that a search, or the register, may take for one another.
const scraps: List<Text> = ["a", "A", "Å", "A\u{30a}", "α", "ά", "ss", "ß", "1", "10", ".", "-"]

type Scrap = Int where 0 <= it < scraps.size

test "a number that's typed in full is the first suggestion, whatever the others are" (
  drawn: List<(Scrap, Scrap?)>,
) {
  numbers = drawn.map(((start, end)) => scraps[start] + (end.map(it => scraps[it]) else ""))
  register = register_numbered(numbers)
  for number in numbers {
    expect suggest(register, number).first()?.id == register.find_fragment(number)
  }
}

test "one field has suggestions at a time, and a click or the arrows pick one and close them" {
  set_time_limit(2m)
  tab = open_with_lookalikes(10)
  tab.resize(1280, 900)
  tab.click("Record a join")
  tab.type("First fragment", "D")
  tab.press("tab")
  expect tab.is_focused("Second fragment")
  tab.type("Second fragment", "D1")
  expect tab.count(css("[role=listbox]")) == 1
  tab.click(css("[role=option] b", text: "D19"))
  expect tab.value("Second fragment") == "D19" and tab.count(role(:option)) == 0

  tab.click("First fragment")
  for key in ["down", "down", "enter"] { tab.press(key) }
  expect tab.value("First fragment") == "D11" and tab.count(role(:option)) == 0
  tab.press("escape")
  expect tab.count(css("dialog")) == 0
}
