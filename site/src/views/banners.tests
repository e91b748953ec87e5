import test_tabs { BrowserTab, in_row, open_tab, role }
import ../helpers { choose, the_pair, totals }
import ../storehouse { storage_key }

with test_tabs

fn open_unreadable(text: Str) -> BrowserTab {
  tab = open_tab("/files")
  spoil(tab, text)
  tab
}

fn spoil(tab: BrowserTab, text: Str) {
  tab.store(:unsent, storage_key, text)
  tab.reload()
}

const download = "Download what was saved"

// A button of the copy that's at this place on the page, counting from 1.
fn of_copy(tab: BrowserTab, place: Int, button: Str) -> Text {
  if tab.count(role(:button, button)) == 1 { button } else { in_row("Copy {place}", button) }
}

// Downloads all that's on offer.
fn offered(tab: BrowserTab) -> List<Text> {
  var texts = List<Text>()
  for place in 1..=tab.count(role(:button, download)) {
    tab.click(of_copy(tab, place, download))
    texts.push(tab.downloads().last()?.text() else panic("nothing was downloaded"))
  }

  texts
}

fn calls_it_the_example(tab: BrowserTab) -> Bool {
  tab.texts(role(:alert)).any(it => it.contains("this is the example"))
}

test "an unreadable register is still offered after starting another, and after a download" {
  tab = open_unreadable("scrambled")
  expect calls_it_the_example(tab)
  tab.click("Start my own register")
  choose(tab, "csv", the_pair)
  tab.reload()
  expect totals(tab) == "2 0 1 0 1" and not calls_it_the_example(tab)
  for _ in 0..2 { expect offered(tab) == ["scrambled"] }
}

test "a second unreadable register is offered beside the first" {
  tab = open_unreadable("scrambled")
  tab.click("Start my own register")
  spoil(tab, "second")
  tab.click("Start my own register")
  tab.reload()
  expect offered(tab) == ["scrambled", "second"]
}

test "a register that an older version of the page put out of reach is offered again" {
  tab = open_tab("/")
  tab.store(:unsent, "pottery-register.unread", "scrambled")
  tab.reload()
  expect offered(tab) == ["scrambled"]
}

const spoiled: List<Text> = ["scrambled", "", "\u{feff} \{\"register\": \"Å\r\n"]

type Spoiled = Int where 0 <= it < spoiled.size

type Step =
  | spoil(Spoiled)
  | spoil_while_open(Spoiled)
  | start_empty
  | load_example
  | add_sheet
  | undo
  | redo
  | reload
  | set_full(Bool)

type Steps = List<Step> where it.size <= 8

fn replace_register(tab: BrowserTab, button: Str) {
  tab.click(button)
  if tab.is_visible("Replace it") { tab.click("Replace it") }
}

test "whatever is done, just the texts that couldn't be read are offered, as they were" (
  steps: Steps,
) {
  set_time_limit(3m)
  tab = open_unreadable("first")
  var kept = Set.of([Text("first")]), is_full = false
  for step in steps {
    match step {
      // With no room for a copy, no page could save a text from being written over by hand.
      :spoil(_) | :spoil_while_open(_) if is_full => continue
      :spoil(at) | :spoil_while_open(at) => {
        tab.store(:unsent, storage_key, spoiled[at])
        if step is :spoil(_) { tab.reload() }
        _ = kept.add(spoiled[at])
      }
      :start_empty => replace_register(tab, "Start an empty register")
      :load_example => replace_register(tab, "Load the example")
      :add_sheet => choose(tab, "csv", the_pair)
      :undo => tab.press("ctrl+z")
      :redo => tab.press("ctrl+shift+z")
      :reload => tab.reload()
      :set_full(now) => {
        is_full = now
        tab.set_storage_full(now)
      }
    }

    expect offered(tab).sorted() == kept.keys().sorted()
  }
}
