import test_tabs { BrowserTab, css, open_tab, role }
import ../helpers { open_sample }
import ../storehouse { storage_key }

with test_tabs

fn choose(tab: BrowserTab, ending: Str, text: Str) {
  tab.add_file("finds.{ending}", "text/plain", text.bytes)
  tab.type(css("input[accept^='.{ending}']"), "finds.{ending}")
}

fn totals(tab: BrowserTab) -> Text {
  tab.click(role(:link, "Vessels"))
  tab.texts(css(".stats dd")).join(" ")
}

test "a backup brings the register back after it has been emptied" {
  tab = open_sample("/files")
  tab.click("Download a backup")
  tab.click("Start an empty register")
  tab.click("Replace it")
  expect totals(tab) == "0 0 0 0 0"
  tab.click("Files")
  choose(tab, "json", tab.downloads()[0].text())
  expect totals(tab) == "11 3 2 1 5"
}

test "a spreadsheet carries the register to another browser, but only once" {
  first = open_sample("/files")
  first.click("Download as CSV")
  second = open_tab("/files", browser: "other")
  second.click("Start my own register")
  for _ in 0..2 { choose(second, "csv", first.downloads()[0].text()) }
  expect second.texts(role(:alert))
    == ["Nothing was added from finds.csv. Line 2: A1 is already in the register."]
  expect totals(second) == "11 3 2 1 5" and not second.is_visible("Start my own register")
}

test "a backup that overfills a rim is refused" {
  tab = open_sample("/files")
  tab.click("Download a backup")
  choose(tab, "json", tab.downloads()[0].text().replace(`"share":250`, `"share":700`))
  expect tab.has_text(role(:alert), "it's damaged") and totals(tab) == "11 3 2 1 5"
}

test "replacing the register can be declined, or undone" {
  tab = open_sample("/files")
  tab.click("Load the example")
  if each(true, false) {
    tab.press("escape")
  } else {
    tab.click("Replace it")
    expect tab.is_visible("Start my own register")
    tab.click("Undo")
  }

  expect totals(tab) == "11 3 2 1 5"
}

test "a register that can't be read is offered for download" {
  tab = open_tab("/")
  tab.store(:unsent, storage_key, "scrambled")
  tab.reload()
  tab.click("Download what was saved")
  expect tab.downloads()[0].text() == "scrambled"
}

test "when the browser's storage is full, a backup still has the unsaved changes" {
  tab = open_sample("/boxes")
  tab.set_storage_full(true)
  for box in ["1", "2"] {
    tab.click("Edit box {box}")
    tab.type("Rack", "Annex {box}")
    tab.click("Save box")
  }

  tab.click("Download it now")
  expect ["Annex 1", "Annex 2"].all(rack => tab.downloads()[0].text().contains(rack))
}
