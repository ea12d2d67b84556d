import test_tabs { css, open_tab }
import ../helpers {
  behind_the_back_of, check_in, close_vote, correct, go_to, hand_over, leave, legend, open_item,
  open_vote, standing, verdict,
}
import ../starts { open_during_floor_vote, open_quorate_sample, open_with_instructed_slips }

with test_tabs

test "each hand carries its person's shares once, however often it's tapped" {
  tab = open_quorate_sample()
  open_vote(tab, "Roof", "Simple majority")
  expect verdict(tab) == "Waiting for hands"
  expect tab.texts(css(".apartment"))[..5] == ["1A", "2C by proxy", "6A by proxy", "1D", "3C"]
  tab.double_click("Ana Ortega: For")
  tab.click("Dev Patel: For")
  tab.click("Dev Patel: Against")
  tab.click("Liam Byrne: Abstain")
  tab.click("Priya Nair: For")
  tab.click("Clear the hand of Priya Nair")
  expect legend(tab)
    == ["For 153", "Against 86", "Abstained 64", "No hand 202", "Not represented 495"]
  expect tab.texts(css(".figure")) == ["153 for, 86 against"] and tab.is_visible("To carry: 120")
  expect tab.texts(css(".window.tone-in_favor")) == ["1A", "2C", "6A"]
  expect tab.texts(css(".window.tone-against")) == ["1D", "3C"]
  expect tab.texts(css(".hand[aria-pressed=true]")) == ["For", "Against", "Abstain"]
  expect verdict(tab) == "Would be carried as it stands" and tab.is_visible("Everyone else (3):")
  tab.click("Everyone else: Against")
  expect legend(tab)[..2] == ["For 153", "Against 288"]
  expect verdict(tab) == "Would be rejected as it stands"
}

test "an owner who arrives during a vote has no hand in it, unless it starts again" {
  tab = open_quorate_sample()
  open_vote(tab, "Roof", "Simple majority")
  check_in(tab, "Ruth Adler")
  go_to(tab, "Vote")
  tab.click("Ana Ortega: For")
  expect legend(tab)[0] == "For 153" and not tab.is_visible("Ruth Adler: For")
  expect tab.has_text(css(".roll-notice"), "who speaks for 6A.")
  tab.click("Start this vote again")
  tab.click("Discard")
  tab.click("Ruth Adler: For")
  expect legend(tab)[0] == "For 85" and standing(tab, "Ana Ortega") == "68 shares"
}

test "a hand stands after its person leaves, but leaving without one can cost the quorum" {
  tab = open_quorate_sample()
  open_vote(tab, "Roof", "Simple majority")
  tab.click("Ana Ortega: For")
  go_to(tab, "Door")
  leave(tab, "Ana Ortega")
  go_to(tab, "Vote")
  expect verdict(tab) == "Would be carried as it stands" and tab.is_disabled("Ana Ortega: Against")

  go_to(tab, "Door")
  tab.click("Leave: Jonas Weber")
  expect tab.screen().contains("Jonas Weber has no hand in the open vote.")
  tab.click("Cancel")
  hand_over(tab, "Jonas Weber", "Dev Patel")
  go_to(tab, "Vote")
  expect verdict(tab) == "No quorum: 46 shares short" and standing(tab, "Dev Patel") == "86 shares"
  expect standing(tab, "Jonas Weber") == "50 shares, not represented: left without voting"
  expect tab.is_visible("Quorum: 501") and tab.is_visible("Everyone else (4):")
}

test "a half-typed motion waits while the manager sees to the door" {
  tab = open_quorate_sample()
  go_to(tab, "Vote")
  expect tab.is_disabled("Open the vote")
  tab.type("Motion", "New boil")
  tab.click("Two thirds")
  go_to(tab, "Door")
  go_to(tab, "Vote")
  expect tab.value("Motion") == "New boil" and tab.is_checked("Two thirds")
}

test "hands aren't discarded, or a vote closed early, without asking" {
  tab = open_quorate_sample()
  open_vote(tab, "Roof", "Simple majority")
  tab.click("Ana Ortega: For")
  tab.click("Close the vote")
  expect tab.screen().contains("No hand is recorded for 352 shares.")
  tab.click("Cancel")
  tab.click("Cancel the vote")
  tab.click("Keep counting")
  expect legend(tab)[0] == "For 153"
  tab.click("Cancel the vote")
  tab.click("Discard")
  expect tab.is_visible("Put a motion")
}

test "each button for everyone else gives its own hand, and none to someone who has left" {
  (hand, counted) =
    each(("For", "For 455"), ("Against", "Against 455"), ("Abstain", "Abstained 455"))
  tab = open_quorate_sample()
  open_vote(tab, "Roof", "Simple majority")
  go_to(tab, "Door")
  leave(tab, "Jonas Weber")
  go_to(tab, "Vote")
  tab.click("Everyone else: {hand}")
  expect legend(tab).has(counted) and verdict(tab) == "No quorum: 46 shares short"
}

test "a hand is refused if another tab has just checked its person out" {
  tab = open_quorate_sample()
  open_vote(tab, "Roof", "Simple majority")
  behind_the_back_of(tab, other => {
    go_to(other, "Door")
    leave(other, "Jonas Weber")
  })

  tab.click("Jonas Weber: For")
  expect tab.is_visible("Jonas Weber has left the room.")
  expect legend(tab)[0] == "For 0" and verdict(tab) == "No quorum: 46 shares short"
  expect tab.is_disabled("Undo")
}

test "a row shows what the hand carries, and which way each instructed apartment goes" {
  tab = open_with_instructed_slips()
  check_in(tab, "Gus Hale")
  correct(tab, "Dov Stern", "Item 1: Abstain")
  open_item(tab, 1)
  expect tab.texts(css(".who small")) == ["10 shares", "15 shares by hand"]
  expect tab.texts(css(".instructed span")) == [
    "45 shares by instruction", "3: Against", "4: Abstain", "G1: Against",
    "12 shares by instruction", "5: For",
  ]
  expect tab.is_visible("Everyone else (2):") and not tab.is_visible("Gus Hale: For")
  expect tab.texts(css(".window.tone-against")).sorted() == ["3", "G1"]
  tab.click("Ben Cole: For")
  tab.click("Everyone else: Against")
  expect legend(tab)[..4] == ["For 27", "Against 30", "Abstained 25", "No hand 0"]
}

test "a leaver is warned only about shares that need her hand" {
  tab = open_with_instructed_slips()
  check_in(tab, "Gus Hale")
  open_item(tab, 1)
  go_to(tab, "Door")
  tab.click("Leave: Gus Hale")
  expect not tab.screen().contains("has no hand in the open vote")
  tab.click("Just leave")
  tab.click("Leave: Ben Cole")
  expect tab.screen().contains("Record it first, or the shares with no instruction drop out")
  tab.click("Just leave")
  go_to(tab, "Vote")
  expect tab.is_visible("12 shares by instruction, still counted after leaving")
  expect legend(tab) == ["For 12", "Against 45", "Abstained 0", "No hand 10", "Not represented 33"]
}

test "a correction during a vote counts once that starts again" {
  tab = open_with_instructed_slips()
  open_item(tab, 1)
  correct(tab, "Dov Stern", "Item 2: For")
  go_to(tab, "Vote")
  expect not tab.is_visible("Start this vote again")
  correct(tab, "Cy Dorn", "Item 1: Up to proxy")
  go_to(tab, "Vote")
  expect tab.has_text(css(".roll-notice"), "The instructions for 3, G1 have changed.")
  expect legend(tab)[1] == "Against 45"
  tab.click("Start this vote again")
  expect legend(tab)[1] == "Against 25" and standing(tab, "Ben Cole") == "35 shares by hand"
}

test "a proxy who leaves after voting is counted, and isn't waited for" {
  tab = open_during_floor_vote()
  tab.click("Ben Cole: Against")
  go_to(tab, "Door")
  expect tab.is_visible("A vote is open. Arrivals and new proxies count from the next one.")
  leave(tab, "Ben Cole")
  go_to(tab, "Vote")
  tab.click("Everyone else: For")
  expect standing(tab, "Ben Cole") == "60 shares, counted: left after voting"
  expect tab.is_visible("Every hand is in")
  expect close_vote(tab) == "Rejected" and tab.is_visible("28 for, 60 against")
}

test "a leaver's form still warns of her missing hand once another tab has checked her out" {
  tab = open_during_floor_vote()
  go_to(tab, "Door")
  tab.click("Leave: Ben Cole")
  other = open_tab("/")
  go_to(other, "Door")
  leave(other, "Ben Cole")
  expect tab.has_text(css("dialog"), "Ben Cole has no hand in the open vote.")
  go_to(other, "Vote")
  expect other.is_visible("Everyone else (2):")
}
