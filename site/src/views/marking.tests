import test_tabs { css, role }
import ../helpers {
  check_in, go_to, leave, legend, mark_apartment, open_item, open_vote, record_slip, standing,
}
import ../starts { open_building, open_during_floor_vote, open_with_instructed_slips }

with test_tabs

test "a row shows each mark, and what the hand still carries" {
  tab = open_during_floor_vote()
  expect tab.texts(css(".apartment")) == ["1", "2", "3 by proxy", "4 by proxy", "G1 by proxy", "6"]
  mark_apartment(tab, "4", "Against")
  mark_apartment(tab, "2", "Abstain")
  mark_apartment(tab, "6", "For")
  expect tab.texts(css(".apartment"))
    == ["1", "2: Abstain", "3 by proxy", "4 by proxy: Against", "G1 by proxy", "6: For"]
  expect tab.texts(css(".who small")) == ["10 shares", "20 shares by hand", "0 shares by hand"]
  expect tab.texts(css(".marked")) == ["40 shares marked", "18 shares marked"]
  expect tab.texts(css(".window.tone-against")) == ["4"] and tab.is_visible("Everyone else (2):")
}

test "the menu says whose apartment it is and how it's marked, and Escape changes nothing" {
  tab = open_during_floor_vote()
  tab.click("Mark apartment 4")
  expect tab.is_visible("4: Dov Stern, 25 shares") and tab.is_disabled("Take the mark off")
  tab.click(css("[role=menu] button", text: "Abstain"))
  tab.click("Mark apartment 4")
  expect tab.texts(css("[role=menu] [aria-checked=true]")) == ["Abstain"]
  tab.press("escape")
  expect not tab.is_visible(role(:menu)) and legend(tab)[2] == "Abstained 25"
}

test "a hand that marks leave nothing to carry counts once one comes off" {
  tab = open_during_floor_vote()
  mark_apartment(tab, "1", "Against")
  tab.click("Ana Ruiz: For")
  expect legend(tab)[..2] == ["For 0", "Against 10"]
  mark_apartment(tab, "1", "Take the mark off")
  expect legend(tab)[..2] == ["For 10", "Against 0"] and standing(tab, "Ana Ruiz") == "10 shares"
}

test "a leaver's marks are shown as counted, and can't be changed until she's back" {
  tab = open_during_floor_vote()
  for label in ["1", "4"] { mark_apartment(tab, label, "For") }
  go_to(tab, "Door")
  for name in ["Ana Ruiz", "Ben Cole"] { leave(tab, name) }
  go_to(tab, "Vote")
  expect tab.texts(css(".who small"))[..2]
    == ["0 shares by hand", "35 shares by hand, not represented: left without voting"]
  expect tab.texts(css(".marked"))[1] == "25 shares marked, still counted after leaving"
  expect tab.texts(css(".apartment.is-lit")) == ["1: For", "4 by proxy: For", "6"]
  expect tab.is_disabled("Mark apartment 4") and tab.is_disabled("Mark apartment 3")
  check_in(tab, "Ben Cole")
  go_to(tab, "Vote")
  mark_apartment(tab, "4", "Against")
  expect legend(tab)[..4] == ["For 10", "Against 25", "Abstained 0", "No hand 53"]
}

test "on an item, only the apartments with no instruction can be marked" {
  tab = open_with_instructed_slips()
  open_item(tab, 2)
  expect tab.texts(css(".apartment")) == ["1", "2", "4 by proxy"]
  mark_apartment(tab, "4", "Against")
  tab.click("Ben Cole: Abstain")
  expect standing(tab, "Ben Cole") == "15 shares by hand"
  expect tab.texts(css(".marked, .instructed span"))
    == ["25 shares marked", "20 shares by instruction", "3: For", "G1: For"]
  expect legend(tab)[..3] == ["For 20", "Against 25", "Abstained 15"]
}

test "a leaver is warned only about the shares that her hand still carries" {
  tab = open_with_instructed_slips()
  number = each(2, 3)
  open_item(tab, number)
  for label in ["1", "4"] { mark_apartment(tab, label, "For") }
  go_to(tab, "Door")
  tab.click("Leave: Ana Ruiz")
  expect not tab.screen().contains("has no hand in the open vote")
  tab.click("Cancel")
  tab.click("Leave: Ben Cole")
  lacking = if number == 2 { "instruction or mark" } else { "mark" }
  expect tab.has_text(css("dialog"), "Ben Cole has no hand in the open vote.")
  expect tab.has_text(css("dialog"), "or the shares with no {lacking} drop out")
}

test "pointing at a voter outlines no window that's marked or instructed" {
  tab = open_with_instructed_slips()
  open_item(tab, 2)
  mark_apartment(tab, "4", "Against")
  tab.hover(css(".who strong", text: "Ben Cole"))
  expect tab.texts(css(".window.is-carried")) == ["2"]
}

test "a mark isn't discarded without asking, unless it has been taken off" {
  tab = open_during_floor_vote()
  mark_apartment(tab, "4", "Against")
  if each(false, true) {
    mark_apartment(tab, "4", "Take the mark off")
    tab.click("Cancel the vote")
  } else {
    tab.click("Cancel the vote")
    expect tab.is_visible("Discard the hands and marks counted so far?")
    tab.click("Discard")
  }

  open_vote(tab, "Paint the hall", "Simple majority")
  expect legend(tab)[..4] == ["For 0", "Against 0", "Abstained 0", "No hand 88"]
}

test "on a phone, a finger can hit each apartment and each choice, and nothing runs off the side" {
  set_time_limit(120s)
  long_label = "Grundstücksverwaltungsgesellschaftsgebäude"
  tab = open_building("1,Ana Ruiz,10\n2,Ben Cole,15\n{long_label},Ben Cole,5")
  record_slip(tab, "Ben Cole", "Ana Ruiz")
  check_in(tab, "Ana Ruiz")
  open_vote(tab, "Roof", "Simple majority")
  tab.resize(360, 740)
  mark_apartment(tab, long_label, "Against")
  expect not tab.overflows_horizontally(css("html, .apartment"))
  tab.click("Mark apartment {long_label}")
  boxes = tab.bounding_boxes(css(".apartment, [role=menu] button"))
  expect boxes.size == 7 and boxes.all(box => min(box.width, box.height) >= 44.0)
  expect boxes.all(box => box.x >= 0.0 and box.x + box.width <= 360.0)
}
