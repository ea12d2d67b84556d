import test_tabs { BrowserTab, css }
import ../helpers { go_to, open_quorate_sample }

with test_tabs

fn draft_motion(tab: BrowserTab, majority: Str) {
  go_to(tab, "Vote")
  tab.type("Motion", "Sell the yard")
  tab.click(majority)
}

fn rename(tab: BrowserTab, majority: Str, name: Str) {
  go_to(tab, "Building")
  tab.click("Edit {majority}")
  tab.type("Name", name)
  tab.click("Save")
}

test "renaming a motion's majority doesn't turn it into a simple one" {
  tab = open_quorate_sample()
  draft_motion(tab, "Two thirds")
  rename(tab, "Two thirds", "Article 26")
  go_to(tab, "Vote")
  expect not tab.is_checked("Simple majority")
}
