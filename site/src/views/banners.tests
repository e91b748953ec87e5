import random
import test_tabs { BrowserTab, in_row, open_tab, role, wait }
import ../helpers { choose_file, download, open_sample, the_pair, totals }
import ../storehouse/contents { storage_key }

with test_tabs

fn open_unreadable(text: Str) -> BrowserTab {
  tab = open_tab("/files")
  spoil(tab, text)
  tab
}

fn spoil(tab: BrowserTab, text: Str) {
  tab.store(:unsent, storage_key, text)
  tab.reload()
}

const offer = "Download what was saved"

// A button of the copy that's at this place on the page, counting from 1.
fn of_copy(tab: BrowserTab, place: Int, button: Str) -> Text {
  if tab.count(role(:button, button)) == 1 { button } else { in_row("Copy {place}", button) }
}

// Downloads all that's on offer.
fn offered(tab: BrowserTab) -> List<Text> {
  wait(2s)  // A browser drops what comes after ten downloads in a burst.
  List.filled_by(tab.count(role(:button, offer)), at => download(tab, of_copy(tab, at + 1, offer)))
}

fn calls_it_the_example(tab: BrowserTab) -> Bool {
  tab.texts(role(:alert)).any(it => it.contains("this is the example"))
}

test "a register that can't be read is offered for download" {
  tab = open_tab("/")
  spoil(tab, "scrambled")
  expect download(tab, offer) == "scrambled"
}

test "an unreadable register is still offered after starting another, and after a download" {
  tab = open_unreadable("scrambled")
  expect calls_it_the_example(tab)
  tab.click("Start my own register")
  choose_file(tab, "csv", the_pair)
  tab.reload()
  expect totals(tab) == "2 0 1 0 1" and not calls_it_the_example(tab)
  for _ in 0..2 { expect offered(tab) == ["scrambled"] }
}

test "a second unreadable register is offered beside the first, and each is discarded alone" {
  tab = open_unreadable("scrambled")
  tab.click("Start my own register")
  spoil(tab, "second")
  tab.click("Start my own register")
  tab.reload()
  expect offered(tab) == ["scrambled", "second"]
  discard(tab, 1)
  expect offered(tab) == ["second"]
}

test "a register that an older version of the page put out of reach is offered again" {
  tab = open_tab("/")
  tab.store(:unsent, "pottery-register.unread", "scrambled")
  tab.reload()
  expect offered(tab) == ["scrambled"]
}

fn discard(tab: BrowserTab, place: Int) {
  tab.click(of_copy(tab, place, "Discard this copy"))
  tab.click("Discard it")
}

test "a copy is discarded only once that's confirmed, and the register stays" {
  tab = open_unreadable("scrambled")
  tab.click("Start my own register")
  choose_file(tab, "csv", the_pair)
  tab.reload()
  tab.click("Discard this copy")
  tab.click("Cancel")
  expect offered(tab) == ["scrambled"]
  discard(tab, 1)
  expect offered(tab).is_empty()
  tab.reload()
  expect offered(tab).is_empty() and totals(tab) == "2 0 1 0 1"
}

test "the offer is on every screen" {
  set_time_limit(2m)
  tab = open_unreadable("scrambled")
  tab.click("Start my own register")
  for address in ["/", "/vessels/1", "/fragments", "/fragments/1", "/layers", "/boxes", "/none"] {
    tab.visit(address)
    expect tab.is_visible(offer)
  }
}

test "the warning says that this is the example only while it is" {
  tab = open_unreadable("scrambled")
  choose_file(tab, "csv", the_pair)
  expect not calls_it_the_example(tab)
  tab.click("Undo")
  expect calls_it_the_example(tab)
}

test "a register that's spoiled while it's open stays, and is saved once the text is discarded" {
  tab = open_sample("/vessels/5?panel=joins")
  tab.type("Join of B1 and B2", "Probable")
  tab.store(:unsent, storage_key, "scrambled")
  expect offered(tab) == ["scrambled"] and not calls_it_the_example(tab)
  discard(tab, 1)
  expect tab.is_enabled("Undo")
  tab.reload()
  expect offered(tab).is_empty() and totals(tab) == "11 3 2 1 5"
}

test "two tabs offer the same copies, and a question in one is about the copy that it was asked of" {
  first = open_unreadable("scrambled")
  first.click("Start my own register")
  second = open_tab("/")
  spoil(first, "second")
  expect offered(second) == ["scrambled", "second"]
  first.click(of_copy(first, 1, "Discard this copy"))
  discard(second, 1)
  first.click("Discard it")
  expect offered(first) == ["second"] and offered(second) == ["second"]
  discard(first, 1)
  expect offered(first).is_empty() and offered(second).is_empty()
}

const save_failed = "Download it now"

// The text comes when the storage is already full, so it has no copy.
fn open_with_no_room() -> BrowserTab {
  tab = open_tab("/files")
  tab.store(:unsent, storage_key, "scrambled", is_heard: false)
  tab.set_storage_full(true)
  tab.reload()
  tab
}

test "with no room for a change, the text is kept and the page warns" {
  set_time_limit(2m)
  tab = if each(true, false) { open_with_no_room() } else { open_unreadable("scrambled") }
  tab.set_storage_full(true)
  tab.click("Start my own register")
  expect tab.is_visible(save_failed) and not calls_it_the_example(tab)
  expect offered(tab) == ["scrambled"]
  if each(true, false) {
    tab.set_storage_full(false)
    choose_file(tab, "csv", the_pair)
    expect not tab.is_visible(save_failed)
  }

  tab.reload()
  expect offered(tab) == ["scrambled"]
}

test "discarding a text to make room saves the change that didn't fit" {
  set_time_limit(2m)
  tab = if each(true, false) { open_with_no_room() } else { open_unreadable("x".repeat(5_242_780)) }
  tab.click("Start my own register")
  choose_file(tab, "csv", the_pair)
  expect tab.is_visible(save_failed)
  tab.set_storage_full(false)
  discard(tab, 1)
  expect not tab.is_visible(save_failed)
  tab.reload()
  expect offered(tab).is_empty() and totals(tab) == "2 0 1 0 1"
}

// A browser holds 5,242,880 characters, so neither text fits twice.
test "a large unreadable register blocks a change only if there's no room for both" {
  set_time_limit(3m)
  (size, has_room) = each((3_000_000, true), (5_242_780, false))
  text = "x".repeat(size)
  tab = open_unreadable(text)
  tab.click("Start my own register")
  choose_file(tab, "csv", the_pair)
  expect tab.is_visible(save_failed) != has_room
  tab.reload()
  expect offered(tab) == [text]
  expect totals(tab) == if has_room { "2 0 1 0 1" } else { "86 21 8 2 20" }
}

const spoiled: List<Text> = ["scrambled", "", "\u{feff} \{\"register\": \"Å\r\n"]

type Step =
  | spoil
  | spoil_while_open
  | discard
  | start_empty
  | load_example
  | add_sheet
  | undo
  | redo
  | reload
  | fill_or_free

fn replace_register(tab: BrowserTab, button: Str) {
  tab.click(button)
  if tab.is_visible("Replace it") { tab.click("Replace it") }
}

test "whatever is done, just the texts that couldn't be read are offered, as they were" {
  set_time_limit(3m)
  var dice = random.new(each(1, 2, 3, 4, 5, 6))
  tab = open_unreadable("first")
  var kept = Set.of([Text("first")]), is_full = false
  for _ in 0..25 {
    step = Step.all[dice.below(Step.all.size)]
    match step {
      // With no room for a copy, no page could save a text from being written over by hand.
      :spoil | :spoil_while_open if is_full => continue
      :spoil | :spoil_while_open => {
        text = spoiled[dice.below(spoiled.size)]
        tab.store(:unsent, storage_key, text)
        if step == :spoil { tab.reload() }
        _ = kept.add(text)
      }
      :discard => if not kept.is_empty() {
        at = dice.below(kept.size)
        _ = kept.swap_remove(offered(tab)[at])
        discard(tab, at + 1)
      }
      :start_empty => replace_register(tab, "Start an empty register")
      :load_example => replace_register(tab, "Load the example")
      :add_sheet => choose_file(tab, "csv", the_pair)
      :undo => tab.press("ctrl+z")
      :redo => tab.press("ctrl+shift+z")
      :reload => tab.reload()
      :fill_or_free => {
        is_full = not is_full
        tab.set_storage_full(is_full)
      }
    }

    expect offered(tab).sorted() == kept.keys().sorted()
  }
}
