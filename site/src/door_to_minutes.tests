// Meetings with an agenda, instructed slips and marked apartments, from the door to the record.
import test_tabs { BrowserTab, css, open_tab }
import ./refusals
import ./helpers {
  agenda_of, change_item, check_in, close_vote, correct, go_to, hand_over, in_correction,
  instructions_on_file, leave, legend, lines_for, mark_apartment, open_item, open_slips, open_vote,
  record_slip, rename_majority, respell, standing,
}
import ./starts { open_during_floor_vote, open_with_instructed_slips }

with test_tabs

// For, against, abstained, no hand and not represented.
fn count(tab: BrowserTab) -> Text {
  go_to(tab, "Vote")
  tab.texts(css(".gauge .legend b")).join(" ")
}

fn results(tab: BrowserTab) -> List<Text> { tab.texts(css(".results small")) }

test "instructed shares reject an item that every hand is for, and the record says so" {
  tab = open_with_instructed_slips()
  expect legend(tab)[..2] == ["In person 25", "By proxy 45"]
  open_item(tab, 1)
  expect count(tab) == "0 45 0 25 30" and standing(tab, "Ben Cole") == "15 shares by hand"
  tab.click("Everyone else: For")
  expect close_vote(tab) == "Rejected" and results(tab) == ["Item 1 · 25 for, 45 against"]
  expect not tab.is_visible("Open item 1")

  go_to(tab, "Minutes")
  instructed =
    tab.texts(css("tbody td")).chunks(6).filter(cells => cells[5].ends_with("instruction"))
  expect instructed.map(cells => cells[0]) == ["3", "4", "G1"]
  expect tab.texts(css(".undecided li")) == ["Item 2: Repair the roof", "Item 3: Paint the hall"]
  tab.click("Spreadsheet")
  sheet = tab.downloads()[0].text().lines()
  expect sheet[2] == "1,Approve the accounts,Rejected,2,Ben Cole,15,Ben Cole,Owner,For,1,"
  expect sheet[4] == "1,Approve the accounts,Rejected,4,Dov Stern,25,Ben Cole,Proxy,Against,1,Yes"

  go_to(tab, "Agenda")
  expect tab.is_disabled("Change item 1")
  tab.click("Change item 3")
  expect tab.is_disabled("Move up") and tab.is_disabled("Remove")
}

test "a guest who carries only instructed shares has no hand, and isn't missed at the close" {
  tab = open_with_instructed_slips()
  check_in(tab, "Gus Hale")
  open_item(tab, 2)
  expect count(tab) == "32 0 0 50 18" and standing(tab, "Ben Cole") == "40 shares by hand"
  expect not tab.is_visible("Gus Hale: For")
  for hand in ["Ben Cole: For", "Ana Ruiz: Against"] { tab.click(hand) }
  expect close_vote(tab) == "Carried"
  go_to(tab, "Minutes")
  expect tab.is_visible("Vote 1, on item 2: Repair the roof")
  expect tab.has_text(css(".result > p"), "needed 55 shares in favor")
  expect tab.has_text(css(".result > p"), "and it had 72.")
}

test "an owner's arrival ends her instructions once the vote starts again, and for good" {
  tab = open_with_instructed_slips()
  open_item(tab, 1)
  check_in(tab, "Dov Stern")
  expect count(tab) == "0 45 0 25 30"
  tab.click("Start this vote again")
  expect count(tab) == "0 20 0 50 30"
  tab.click("Everyone else: For")
  expect close_vote(tab) == "Carried" and results(tab) == ["Item 1 · 50 for, 20 against"]
  go_to(tab, "Door")
  hand_over(tab, "Dov Stern", "Ben Cole")
  expect instructions_on_file(tab)[1] == "No instructions"
}

test "instructed shares stand when the proxy walks out, and count again when the item is put again" {
  tab = open_with_instructed_slips()
  open_item(tab, 2)
  go_to(tab, "Door")
  leave(tab, "Ben Cole")
  go_to(tab, "Vote")
  tab.click("Ana Ruiz: For")
  expect count(tab) == "30 0 0 0 70" and close_vote(tab) == "Not valid"
  check_in(tab, "Ben Cole")
  open_item(tab, 2)
  expect count(tab) == "20 0 0 50 30"
}

test "instructions bind a substitute, even as corrected after the handover" {
  tab = open_with_instructed_slips()
  hand_over(tab, "Ben Cole", "Ana Ruiz")
  correct(tab, "Dov Stern", "Item 1: Abstain")
  open_item(tab, 1)
  expect count(tab) == "0 20 25 25 30"
  tab.click("Ana Ruiz: For")
  expect close_vote(tab) == "Carried" and results(tab) == ["Item 1 · 25 for, 20 against"]
  go_to(tab, "Minutes")
  expect lines_for(tab, "4")
    == ["Dov Stern|25|Ana Ruiz|Substitute for Ben Cole|Abstained, by instruction"]
  expect tab.texts(css(".journal span")).has(
    "The instructions from Dov Stern were corrected: “Approve the accounts” from Against to Abstain"
  )
}

test "a correction counts from the next vote, and a new slip drops the old one's instructions" {
  tab = open_with_instructed_slips()
  open_item(tab, 1)
  correct(tab, "Dov Stern", "Item 1: For")
  expect count(tab) == "0 45 0 25 30"
  tab.click("Cancel the vote")
  go_to(tab, "Door")
  record_slip(tab, "Cy Dorn", "Ana Ruiz")
  open_item(tab, 1)
  expect count(tab) == "25 0 0 45 30"
  expect standing(tab, "Ana Ruiz") == "30 shares"
    and standing(tab, "Ben Cole") == "15 shares by hand"
}

test "instructions stay with their item and owner through moves, new names and a reload" {
  tab = open_with_instructed_slips()
  for number in [3, 2] { change_item(tab, number, "Move up") }
  change_item(tab, 3, "Edit the item")
  tab.type("Motion", "Repair the roof in May")
  tab.click("Save")
  rename_majority(tab, "Two thirds", "Works")
  respell(tab, "3", "Cyril Dorn")
  tab.reload()

  go_to(tab, "Building")
  for button in ["Edit Works", "Remove"] { tab.click(button) }
  expect tab.is_visible("Works can't be removed, since the item “Repair the roof in May” uses it.")
  tab.click("Cancel")
  change_item(tab, 2, "Remove")
  expect tab.is_visible("Remove “Approve the accounts”?")
  expect tab.is_visible("3 slips have instructions on it, which go with it.")
  tab.click("Remove the item")
  expect agenda_of(tab) == ["1. Paint the hall", "2. Repair the roof in May"]
  open_item(tab, 2)
  expect tab.texts(css("hgroup p"))[0].starts_with("Vote 1, on item 2 · Works: at least 2/3")
  expect count(tab) == "20 0 0 50 30"
}

test "the floor has no instructions, and a correction is refused once another tab moves an item" {
  tab = open_with_instructed_slips()
  open_vote(tab, "repair the ROOF", "Simple majority")
  expect tab.is_visible("That's item 2 on the agenda. Open its vote from there.")
  open_vote(tab, "Repair the roof next year", "Simple majority")
  expect count(tab) == "0 0 0 70 30" and standing(tab, "Ben Cole") == "60 shares"
  tab.click("Cancel the vote")

  open_slips(tab)
  tab.click("Instructions from Dov Stern")
  tab.click(in_correction("Item 3: For"))
  other = open_tab("/")
  for number in [3, 2] { change_item(other, number, "Move up") }
  tab.click("Save")
  expect tab.is_visible(refusals.outdated)
  expect agenda_of(other)[1] == "2. Approve the accounts"
  expect instructions_on_file(other)[1] == "Against on item 2"
}

test "an apartment that's marked against its proxy's hand counts so, in that vote alone" {
  tab = open_during_floor_vote()
  expect count(tab) == "0 0 0 88 12"
  tab.click("Ben Cole: For")
  mark_apartment(tab, "4", "Against")
  expect count(tab) == "35 25 0 28 12" and standing(tab, "Ben Cole") == "35 shares by hand"
  tab.click("Everyone else: Against")
  expect close_vote(tab) == "Rejected" and results(tab) == ["35 for, 53 against"]

  go_to(tab, "Minutes")
  tab.click("Spreadsheet")
  sheet = tab.downloads()[0].text().lines()
  expect sheet[3] == "1,Paint the hall,Rejected,3,Cy Dorn,14,Ben Cole,Proxy,For,,"
  expect sheet[4] == "1,Paint the hall,Rejected,4,Dov Stern,25,Ben Cole,Proxy,Against,,"
  open_vote(tab, "Paint the stairs", "Simple majority")
  expect count(tab) == "0 0 0 88 12"
}

test "a mark is left alone when its voter's hand is given, changed or cleared" {
  tab = open_during_floor_vote()
  mark_apartment(tab, "G1", "Abstain")
  tab.click("Everyone else: For")
  expect count(tab) == "82 0 6 0 12"
  tab.click("Ben Cole: Against")
  expect count(tab) == "28 54 6 0 12"
  tab.click("Clear the hand of Ben Cole")
  expect count(tab) == "28 0 6 54 12"
}

test "a mark can be changed and taken off, and Undo brings it back past a reload" {
  tab = open_during_floor_vote()
  tab.click("Ben Cole: For")
  for choice in ["Against", "Abstain"] { mark_apartment(tab, "4", choice) }
  expect count(tab) == "35 0 25 28 12" and tab.is_visible("Apartment 4 was marked “Abstain”")
  mark_apartment(tab, "4", "Take the mark off")
  expect count(tab) == "60 0 0 28 12" and tab.is_visible("The mark on apartment 4 was taken off")
  tab.click("Undo")
  expect count(tab) == "35 0 25 28 12"
  tab.reload()
  expect count(tab) == "35 0 25 28 12"
}

test "a voter whose only apartment is marked is skipped, and isn't missed at the close" {
  tab = open_during_floor_vote()
  mark_apartment(tab, "1", "Against")
  expect tab.is_visible("Everyone else (2):")
  tab.click("Everyone else: For")
  expect count(tab) == "78 10 0 0 12"
  mark_apartment(tab, "1", "Take the mark off")
  expect count(tab) == "78 0 0 10 12"
  mark_apartment(tab, "1", "Against")
  expect close_vote(tab) == "Carried" and results(tab) == ["78 for, 10 against"]
}

test "a mark stands when its proxy walks out with no hand, and his other shares drop out" {
  tab = open_during_floor_vote()
  mark_apartment(tab, "4", "For")
  go_to(tab, "Door")
  leave(tab, "Ben Cole")
  expect count(tab) == "25 0 0 28 47"
  tab.click("Everyone else: For")
  expect close_vote(tab) == "Carried"
  go_to(tab, "Minutes")
  expect tab.has_text(css(".result > p"), "With 53 of 100 shares represented")
  expect lines_for(tab, "4") == ["Dov Stern|25|Ben Cole|Proxy|For"]
  for label in ["2", "3", "G1"] {
    expect lines_for(tab, label)[0]
      .ends_with("|Nobody: Ben Cole left without voting||Not represented")
  }
}

test "a vote with a mark and no hands asks before it's canceled or started again" {
  tab = open_during_floor_vote()
  mark_apartment(tab, "2", "Against")
  for button in ["Cancel the vote", "Keep counting"] { tab.click(button) }
  expect count(tab) == "0 15 0 73 12"
  check_in(tab, "Eva Holm")
  go_to(tab, "Vote")
  for button in ["Start this vote again", "Discard"] { tab.click(button) }
  expect count(tab) == "0 0 0 100 0"
}

test "an owner's two apartments can differ" {
  tab = open_during_floor_vote()
  tab.click("Cancel the vote")
  check_in(tab, "Cy Dorn")
  open_vote(tab, "Paint the hall", "Simple majority")
  tab.click("Cy Dorn: For")
  mark_apartment(tab, "G1", "Against")
  tab.click("Everyone else: For")
  expect close_vote(tab) == "Carried" and results(tab) == ["82 for, 6 against"]
  go_to(tab, "Minutes")
  expect tab.texts(css("tbody td:first-child")) == ["1", "2", "3", "4", "5", "6", "G1"]
  expect lines_for(tab, "3") == ["Cy Dorn|14|Cy Dorn|Owner|For"]
  expect lines_for(tab, "G1") == ["Cy Dorn|6|Cy Dorn|Owner|Against"]
}

test "a mark in one tab and a hand in another show in both" {
  tab = open_during_floor_vote()
  other = open_tab("/")
  mark_apartment(tab, "4", "Against")
  other.click("Ben Cole: For")
  expect count(tab) == "35 25 0 28 12" and count(other) == "35 25 0 28 12"
}
