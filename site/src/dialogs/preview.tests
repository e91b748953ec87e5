import test_tabs { css }
import ../helpers { is_preview_covered, open_with_lookalikes }

with test_tabs

test "however the suggestions are opened, they cover no part of a change that can be saved" {
  set_time_limit(3m)
  (opener, field, save) = each(
    ("Merge a duplicate", "Duplicate's number", "Save merge"),
    ("Record a join", "Second fragment", "Save join"),
  )
  tab = open_with_lookalikes(each(3, 40))
  for (width, height) in [(1280, 900), (1366, 650), (390, 700)] {
    tab.resize(width, height)
    tab.click(opener)
    for way in ["type", "click", "down"] {
      match way {
        "type" => tab.type(field, "D1")
        "click" => tab.click(field)
        else => tab.press("down")
      }

      expect tab.is_visible(css("[role=listbox]"))
      expect tab.is_disabled(save) or not is_preview_covered(tab)
      tab.press("escape")
      expect not tab.is_visible(css("[role=listbox]")) and tab.is_enabled(save)
    }

    tab.click("Close")
  }
}
