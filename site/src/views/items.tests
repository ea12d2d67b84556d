import test_tabs { BrowserTab, css, open_tab }
import ../helpers {
  add_items, agenda_of, change_item, check_in, close_vote, go_to, open_item, open_vote,
}
import ../starts { open_with_agenda }

with test_tabs

fn pass_item(tab: BrowserTab, number: Int) -> ignorable Text {
  open_item(tab, number)
  tab.click("Everyone else: For")
  close_vote(tab)
}

test "an item can be put again after a canceled or invalid vote, until a valid one decides it" {
  tab = open_with_agenda()
  go_to(tab, "Vote")
  expect tab.is_disabled("Open item 2")
  check_in(tab, "Dov Stern")
  open_item(tab, 2)
  expect tab.texts(css("h2")) == ["Repair the roof"]
  expect tab.texts(css("hgroup p"))[0].starts_with("Vote 1, on item 2 · Two thirds:")
  tab.click("Cancel the vote")
  expect pass_item(tab, 2) == "Not valid" and tab.texts(css(".items .badge")) == ["Not valid"]
  for name in ["Cy Dorn", "Finn Ward"] { check_in(tab, name) }
  expect pass_item(tab, 2) == "Carried"
  expect tab.texts(css(".items li:nth-child(2) .badge")) == ["Carried"]
  expect tab.is_visible("Open item 1") and not tab.is_visible("Open item 2")
  expect tab.texts(css(".results small"))[1] == "Item 2 · 63 for, 0 against"
  tab.click("Undo")
  tab.click("Reopen")
  tab.click("Cancel the vote")
  tab.click("Discard")
  expect tab.is_visible("Open item 2")
}

test "even an invalid vote fixes its item and the numbering, but others are still edited and added" {
  tab = open_with_agenda()
  check_in(tab, "Dov Stern")
  pass_item(tab, 1)
  add_items(tab, "Lift", "Unanimity")
  expect tab.is_disabled("Change item 1") and not tab.is_visible("Move Paint the hall")
  tab.click("Change item 3")
  for change in ["Move up", "Move down", "Remove"] { expect tab.is_disabled(change) }
  tab.click("Edit the item")
  tab.type("Motion", "Paint the stairs")
  tab.click("Save")
  expect agenda_of(tab)[2..] == ["3. Paint the stairs", "4. Lift"]
}

test "the floor can't have an item's words until that's decided" {
  tab = open_with_agenda()
  for name in ["Cy Dorn", "Dov Stern", "Finn Ward"] { check_in(tab, name) }
  open_vote(tab, " repair  the\u{200b} ROOF", "Simple majority")
  expect tab.is_visible("That's item 2 on the agenda. Open its vote from there.")
  pass_item(tab, 2)
  tab.click("Open the vote")
  expect tab.texts(css("hgroup p"))[0].starts_with("Vote 2 · Simple majority:")
}

test "an item that another tab has put meanwhile isn't edited" {
  tab = open_with_agenda()
  check_in(tab, "Dov Stern")
  change_item(tab, 1, "Edit the item")
  tab.type("Motion", "Reject the accounts")
  pass_item(open_tab("/"), 1)
  tab.click("Save")
  expect tab.is_visible("Item 1 has a closed vote, so it can't be edited.")
}

test "a double tap on an item doesn't raise the hand that appears under it" {
  tab = open_with_agenda()
  for name in ["Ana Ruiz", "Ben Cole", "Cy Dorn", "Dov Stern"] { check_in(tab, name) }
  go_to(tab, "Vote")
  corner = test_tabs.BoundingBox { ..tab.bounding_box("Open item 1"), width: 8.0, height: 8.0 }
  tab.point_at("Open item 1", 4.0, 4.0)
  tab.double_click("Open item 1")
  expect tab.bounding_box("Ana Ruiz: Abstain").overlaps(corner)
  expect tab.texts(css(".gauge .legend b")) == ["0", "0", "0", "70", "30"]
}
