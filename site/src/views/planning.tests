import test_tabs { css, open_tab }
import ../refusals
import ../helpers { add_items, agenda_of, change_item, go_to, open_vote, rename_majority }
import ../starts { open_quorate_sample, open_sample, open_with_agenda }

with test_tabs

test "each pasted line becomes an item, and one Undo takes them all back" {
  tab = open_sample()
  expect agenda_of(tab) == []
  add_items(tab, " Approve  the accounts\r\n\n \u{200b}\n2027 budget\n", "Unanimity")
  expect agenda_of(tab) == ["1. Approve the accounts", "2. 2027 budget"]
  expect tab.texts(css(".item small")) == ["Unanimity", "Unanimity"]
  tab.click("Undo")
  expect agenda_of(tab) == []
}

test "items are edited, moved and removed, and outlast a reload" {
  tab = open_with_agenda()
  change_item(tab, 1, "Move down")
  change_item(tab, 3, "Move up")
  expect agenda_of(tab) == ["1. Repair the roof", "2. Paint the hall", "3. Approve the accounts"]
  change_item(tab, 1, "Edit the item")
  expect tab.value("Majority") == "Two thirds"
  tab.type("Motion", "Repair the roof in May")
  tab.type("Majority", "Unanimity")
  tab.click("Save")
  change_item(tab, 2, "Remove")
  tab.reload()
  expect agenda_of(tab) == ["1. Repair the roof in May", "2. Approve the accounts"]
  expect tab.texts(css(".item small")) == ["Unanimity", "Simple majority"]
}

test "an item is moved by its handle" {
  tab = open_with_agenda()
  (keys, order) = each(
    (
      ["space", "up", "space"],
      ["1. Repair the roof", "2. Approve the accounts", "3. Paint the hall"],
    ),
    (
      ["space", "down", "space"],
      ["1. Approve the accounts", "2. Paint the hall", "3. Repair the roof"],
    ),
  )
  tab.focus("Move Repair the roof")
  for key in keys { tab.press(key) }
  expect agenda_of(tab).join("|") == order.join("|")
}

test "an item follows a renamed majority, which can't be removed while it's used" {
  tab = open_with_agenda()
  rename_majority(tab, "Two thirds", "Works")
  tab.click("Edit Works")
  tab.click("Remove")
  expect tab.is_visible("Works can't be removed, since the item “Repair the roof” uses it.")
  tab.click("Cancel")
  go_to(tab, "Agenda")
  expect tab.texts(css(".item small")) == ["Simple majority", "Works", "Simple majority"]
}

test "the agenda is locked during a vote, and the next meeting starts without it" {
  tab = open_quorate_sample()
  add_items(tab, "Roof", "Two thirds")
  open_vote(tab, "Elect the chair", "Simple majority")
  expect agenda_of(tab) == ["1. Roof"]
  expect tab.is_disabled("Add items") and tab.is_disabled("Change item 1")
  go_to(tab, "Building")
  tab.click("Start the next meeting")
  tab.click("Clear")
  expect agenda_of(tab) == []
}

test "a form that was left open doesn't edit whichever item has its number now" {
  tab = open_with_agenda()
  change_item(tab, 1, "Edit the item")
  tab.type("Motion", "Approve the 2026 accounts")
  other = open_tab("/")
  change_item(other, 1, "Move down")
  tab.click("Save")
  expect tab.is_visible(refusals.outdated)
  expect agenda_of(other) == ["1. Repair the roof", "2. Approve the accounts", "3. Paint the hall"]
}
