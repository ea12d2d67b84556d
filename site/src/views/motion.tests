import test_tabs { BrowserTab, css, open_tab }
import ../helpers { go_to, rename_majority }
import ../starts { open_quorate_sample }

with test_tabs

fn draft_motion(tab: BrowserTab, majority: Str) {
  go_to(tab, "Vote")
  tab.type("Motion", "Sell the yard")
  tab.click(majority)
}

test "renaming a motion's majority doesn't turn it into a simple one" {
  tab = open_quorate_sample()
  draft_motion(tab, "Two thirds")
  rename_majority(tab, "Two thirds", "Article 26")
  go_to(tab, "Vote")
  expect not tab.is_checked("Simple majority")
}

test "whatever happens to the rules, a motion opens under its chosen majority or not at all" {
  (chosen, changed) = (each("Simple majority", "Unanimity"), each("Simple majority", "Unanimity"))
  tab = open_quorate_sample()
  draft_motion(tab, chosen)
  editor = if each(false, true) { open_tab("/") } else { tab }
  rename_majority(editor, changed, "Article 26")
  if each(false, true) {
    editor.click("Edit Article 26")
    editor.click("Remove")
  }

  go_to(tab, "Vote")
  tab.press_in("Motion", "enter")
  if chosen == changed {
    expect tab.is_visible("“{chosen}” is no longer one of the building's rules. Choose again.")
    tab.click("Two thirds")
    tab.click("Open the vote")
  }

  opened_under = if chosen == changed { "Two thirds" } else { chosen }
  expect tab.texts(css("hgroup p"))[0].starts_with("Vote 1 · {opened_under}:")
}
