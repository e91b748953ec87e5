import random
import test_tabs { BrowserTab, css, open_tab, role }
import ./helpers {
  choose_file, correct, download_backup, enter_fragment, go_to, open_sample, open_sheet, open_with,
  propose_join, propose_merge, sheet_of, start_empty, the_pair, ticks_shown,
}
import ./rules/register { Register }
import ./storehouse/contents { storage_key }

with test_tabs

// The same numbers as the pair, on other pieces.
const other_pair = """
  Number,Dig,Layer,Box,Rack,Shelf,Clay,Part,Diameter,Share,Joins
  N1,Ditch,4,Q1,B,1,Red,Rim,20,30,
  N2,Ditch,4,Q2,B,2,Red,Body,,,N1
  """

fn open_list(tab: BrowserTab) {
  go_to(tab, "Vessels")
  tab.click(css(".vessel-card:first-child a"))
}

fn add_and_open_list(tab: BrowserTab, sheet: Str) {
  choose_file(tab, "csv", sheet)
  open_list(tab)
}

fn open_pair() -> BrowserTab {
  tab = open_with(Register(), "/")
  add_and_open_list(tab, the_pair)
  tab
}

fn choose_backup(tab: BrowserTab, backup: Str, answer: Str) {
  choose_file(tab, "json", backup)
  tab.click(answer)
}

fn remove(tab: BrowserTab, number: Str) {
  tab.click(role(:link, number))
  tab.click("Remove")
  tab.click("Remove it")
}

// Starts and ends at the vessel's fetch list.
fn renumber(tab: BrowserTab, from: Str, to: Str) {
  tab.click(role(:link, from))
  correct(tab, "Fragment number", to)
  tab.back()
}

test "ticks last through a reload, and are cleared for one vessel at a time" {
  tab = open_sample("/vessels/5")
  tab.click("Fetched B2")
  tab.visit("/vessels/3")
  for number in ["A1", "A2", "A3", "A2"] { tab.click("Fetched {number}") }
  tab.reload()
  expect tab.is_visible("2 of 4 fetched") and tab.is_checked("Fetched A3")
  tab.click("Clear ticks")
  expect tab.is_visible("0 of 4 fetched")
  tab.visit("/vessels/5")
  expect tab.is_visible("1 of 2 fetched")
}

test "a tick stays with its piece when two numbers are corrected" {
  set_time_limit(2m)
  tab = open_sample("/vessels/5")
  tab.click("Fetched B1")
  renumber(tab, "B1", "B3")
  renumber(tab, "B2", "B1")
  expect (tab.is_checked("Fetched B3"), tab.is_checked("Fetched B1")) == (true, false)
}

test "the same pieces are ticked after any renumbering, and after its undoing and redoing" {
  set_time_limit(2m)
  (ticked, part) = each(("B1", "Rim"), ("B2", "Body"))
  tab = open_sample("/vessels/5")
  tab.click("Fetched {ticked}")
  for (from, to) in [("B1", "X"), ("B2", "B1"), ("X", "B2"), ("B1", "b1")] {
    renumber(tab, from, to)
    expect is_only_tick(tab, part)
  }

  for button in ["Undo", "Redo"] {
    for _ in 0..4 {
      tab.click(button)
      expect is_only_tick(tab, part)
    }
  }
}

fn is_only_tick(tab: BrowserTab, part: Str) -> Bool {
  tab.texts(css(".pick:has(:checked) .what")) is [only] and only.contains(part)
}

test "another register's piece doesn't get a tick by its number, and undo brings the tick back" {
  set_time_limit(2m)
  tab = open_pair()
  tab.click("Fetched N1")
  start_empty(tab)
  add_and_open_list(tab, other_pair)
  expect ticks_shown(tab) == "0 of 2 fetched"
  for _ in 0..2 { tab.click("Undo") }
  expect ticks_shown(tab) == "1 of 2 fetched, N1"
  for _ in 0..2 { tab.click("Redo") }
  expect ticks_shown(tab) == "0 of 2 fetched"
}

test "a piece that's recorded under a removed piece's number starts unticked" {
  set_time_limit(2m)
  tab = open_pair()
  for number in ["N1", "N2"] { tab.click("Fetched {number}") }
  remove(tab, "N1")
  enter_fragment(tab, "N1", box: "P1")
  tab.click("Save fragment")
  go_to(tab, "Vessels")
  propose_join(tab, "N1", "N2")
  tab.click("Save join")
  open_list(tab)
  expect ticks_shown(tab) == "1 of 2 fetched, N2"
  tab.reload()
  expect ticks_shown(tab) == "1 of 2 fetched, N2"
}

test "opening a backup leaves no piece ticked, unless it's cancelled" {
  set_time_limit(2m)
  tab = open_pair()
  tab.click("Fetched N1")
  backup = download_backup(tab)
  open_list(tab)
  tab.click(role(:link, "N2"))
  correct(tab, "Note (optional)", "Burnt")
  for (answer, expected) in [("Cancel", "1 of 2 fetched, N1"), ("Replace it", "0 of 2 fetched")] {
    choose_backup(tab, backup, answer)
    open_list(tab)
    expect ticks_shown(tab) == expected
  }
}

test "a backup has no ticks, and one that's refused or changes nothing leaves them" {
  set_time_limit(2m)
  tab = open_pair()
  tab.click("Fetched N1")
  backup = download_backup(tab)
  expect backup == saved_before_stamps.replace(`"fragments":`, `"forms":[],"fragments":`)
  choose_file(tab, "json", "scrambled")
  expect tab.has_text(role(:alert), "it's damaged")
  choose_backup(tab, backup, "Replace it")
  open_list(tab)
  expect ticks_shown(tab) == "1 of 2 fetched, N1"
}

// The pair, as the page saved it while ticks went by number.
const saved_before_stamps =
  `{"register":{"layers":[[1,{"dig":"Hill","name":"1","description":""}]],`
    + `"boxes":[[1,{"label":"P1","rack":"A","shelf":"1"}],[2,{"label":"P2","rack":"A","shelf":"2"}]],`
    + `"clays":[[1,{"name":"Red","tint":"red"}]],"fragments":[`
    + `{"id":1,"number":"N1","findspot":{"layer":1,"square":""},"home_box":1,"clay":1,`
    + `"part":{"rim":{"diameter":200,"share":300}},"note":""},`
    + `{"id":2,"number":"N2","findspot":{"layer":1,"square":""},"home_box":2,"clay":1,`
    + `"part":"body","note":""}],`
    + `"joins":[{"pair":{"first":1,"second":2},"certainty":"physical"}]},"is_example":false}`

test "ticks that were saved by number are kept, and stay with their pieces" {
  set_time_limit(2m)
  tab = open_tab("/")
  tab.store(:local, "fetched", `{"numbers":["N1","N9"]}`)
  tab.store(:unsent, storage_key, saved_before_stamps)
  tab.visit("/vessels/1")
  expect ticks_shown(tab) == "1 of 2 fetched, N1"
  renumber(tab, "N2", "N9")
  renumber(tab, "N1", "N2")
  tab.visit("/vessels/1")
  expect ticks_shown(tab) == "1 of 2 fetched, N2"
}

test "loading the example clears its ticks, unless it's there unchanged" {
  set_time_limit(2m)
  tab = open_tab("/")
  tab.store(:local, "fetched", `{"numbers":["K62.2"]}`)
  tab.visit("/files")
  is_unchanged = each(true, false)
  if not is_unchanged { tab.click("Start an empty register") }
  tab.click("Load the example")
  tab.visit("/vessels/2")
  expect ticks_shown(tab) == if is_unchanged { "1 of 5 fetched, K62.2" } else { "0 of 5 fetched" }
}

test "the example that stands in for an unreadable register doesn't get its ticks" {
  set_time_limit(2m)
  tab = open_sheet(the_pair.replace("N1", "K62.2"), "/vessels/1")
  tab.click("Fetched K62.2")
  tab.store(:unsent, storage_key, "scrambled")
  tab.visit("/vessels/2")
  expect ticks_shown(tab) == "0 of 5 fetched"
  tab.click("Fetched K62.15")
  tab.click("Discard this copy")
  tab.click("Discard it")
  tab.reload()
  expect ticks_shown(tab) == "1 of 5 fetched, K62.15"
}

test "a tick on a piece that couldn't be saved goes to no other piece" {
  set_time_limit(2m)
  tab = open_pair()
  tab.set_storage_full(true)
  start_empty(tab)
  add_and_open_list(tab, other_pair)
  tab.set_storage_full(false)
  tab.click("Fetched N1")
  tab.reload()
  expect tab.is_visible("Box P1") and ticks_shown(tab) == "0 of 2 fetched"
  start_empty(tab)
  add_and_open_list(tab, the_pair)
  expect ticks_shown(tab) == "0 of 2 fetched"
}

test "two tabs share their ticks, and a tick in one lasts through the other's undo" {
  set_time_limit(2m)
  (first, second) = (open_pair(), open_tab("/vessels/1"))
  first.click("Fetched N1")
  start_empty(first)
  add_and_open_list(first, other_pair)
  expect ticks_shown(second) == "0 of 2 fetched"
  second.click("Fetched N2")
  for _ in 0..2 { first.click("Undo") }
  expect ticks_shown(second) == "1 of 2 fetched, N1"
  for _ in 0..2 { first.click("Redo") }
  expect ticks_shown(first) == "1 of 2 fetched, N2"
}

// A piece as the model knows it. No two ever have the same serial.
data Piece { serial: Int, number: Text }

type Step = tick | add | remove | merge | renumber | open_backup | undo | redo | reload

// Ticking and adding come more often, so that there's something to mix up.
const steps: List<Step> = Step.all + [:tick, :tick, :add, :undo]

const numbers: List<Text> = ["N1", "N2", "N3", "N4"]

test "whatever is done, just the pieces that were ticked show as fetched" {
  set_time_limit(3m)
  var dice = random.new(each(1, 2, 3, 4, 5, 6))
  tab = open_sheet(the_pair, "/")
  backup = download_backup(tab)
  open_list(tab)

  var pieces: List<Piece> = [Piece { serial: -2, number: "N1" }, Piece { serial: -1, number: "N2" }]
  var earlier = List<List<Piece>>(), later = List<List<Piece>>(), ticked = Set<Int>()
  for turn in 0..40 {
    before = copy pieces
    at = dice.below(pieces.size)
    free = numbers.first_where(number => pieces.all(it => it.number != number))
    step = steps[dice.below(steps.size)]
    match step {
      :tick => {
        tab.click("Fetched {pieces[at].number}")
        if not ticked.add(pieces[at].serial) { _ = ticked.swap_remove(pieces[at].serial) }
      }
      :add => if free is some(number) {
        add_and_open_list(tab, sheet_of("Number,Box,Shelf,Joins", [
          "{number},P2,2,{pieces[0].number}",
        ]))
        pieces.push(Piece { serial: 2 * turn, number })
      }
      // The first two stay, so that there's always a vessel.
      :remove => if at >= 2 { remove(tab, pieces.remove(at).number) }
      :merge => if at >= 2 {
        tab.click(role(:link, pieces[dice.below(at)].number))
        propose_merge(tab, pieces.remove(at).number)
        tab.click("Save merge")
      }
      :renumber => if free is some(number) {
        renumber(tab, pieces[at].number, number)
        pieces[at].number = number
      }
      :open_backup => {
        choose_backup(tab, backup, "Replace it")
        if pieces.map(it => it.number) != ["N1", "N2"] {
          pieces = List.filled_by(2, it => Piece { serial: 2 * turn + it, number: numbers[it] })
        }
      }
      :undo => if earlier.pop() is some(version) {
        tab.click("Undo")
        later.push(replace(edit pieces, version))
      }
      :redo => if later.pop() is some(version) {
        tab.click("Redo")
        earlier.push(replace(edit pieces, version))
      }
      :reload => {
        tab.reload()
        (earlier, later) = ([], [])
      }
    }

    if step is not :undo | :redo and pieces != before {
      earlier.push(before)
      later.clear()
    }

    open_list(tab)
    expect tab.texts(css(".pick:has(:checked) b")).sorted()
      == pieces.filter(it => ticked.has(it.serial)).map(it => it.number).sorted()
  }
}
