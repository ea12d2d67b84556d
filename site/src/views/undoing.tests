import test_tabs { css, open_tab }
import ../helpers { behind_the_back_of, close_vote, legend, open_vote, rename_building, standing }
import ../starts { open_quorate_sample, open_sample, open_with_ben_as_proxy }

with test_tabs

test "undoing a wrong check-in gives the proxy back" {
  tab = open_sample()
  expect tab.is_disabled("Undo")
  tab.click("Check in Ruth Adler")
  tab.press("ctrl+z")
  expect standing(tab, "Ruth Adler") == "Represented by Ana Ortega"
  expect tab.is_visible("Undone: Ruth Adler arrived") and tab.is_disabled("Undo")
  tab.click("Redo")
  expect standing(tab, "Ruth Adler") == "Here, with 85 shares"
}

test "a result is withdrawn only after asking, and a double tap is one step" {
  tab = open_quorate_sample()
  open_vote(tab, "Roof", "Simple majority")
  tab.double_click("Ana Ortega: Against")
  tab.click("Everyone else: For")
  close_vote(tab)
  tab.click("Undo")
  tab.click("Cancel")
  expect tab.count(css(".results li")) == 1
  tab.click("Undo")
  tab.click("Reopen")
  expect legend(tab)[..2] == ["For 352", "Against 153"]
  tab.click("Undo")
  tab.click("Undo")
  expect legend(tab)[..2] == ["For 0", "Against 0"]
}

test "Undo can't erase what another tab has done" {
  tab = open_quorate_sample()
  open_tab("/").click("Check in Mei Chen")
  expect tab.is_disabled("Undo")
}

test "Undo can't erase another tab's change that this tab hasn't heard of yet" {
  tab = open_quorate_sample()
  behind_the_back_of(tab, other => rename_building(other, "Maple Court"))
  tab.click("Undo")
  expect tab.texts(css("h1")) == ["Maple Court"]
  expect standing(tab, "Elena Rossi") == "Here, with 94 shares"
}

test "Redo can't erase another tab's change that this tab hasn't heard of yet" {
  tab = open_quorate_sample()
  tab.click("Undo")
  behind_the_back_of(tab, other => rename_building(other, "Maple Court"))
  tab.click("Redo")
  expect tab.texts(css("h1")) == ["Maple Court"]
  expect standing(tab, "Elena Rossi") == "Not here"
}

test "Ctrl+Shift+Z redoes what Ctrl+Z undid, and says so" {
  tab = open_with_ben_as_proxy()
  tab.click("Check in Eva Holm")
  tab.press("ctrl+z")
  expect legend(tab)[0] == "In person 43"
  tab.press("ctrl+shift+z")
  expect tab.is_visible("Redone: Eva Holm arrived") and legend(tab)[0] == "In person 55"
}
