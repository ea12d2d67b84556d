import test_tabs { css }
import ../helpers { close_vote, go_to, hand_over, lower_quorum, open_vote, standing, verdict }
import ../starts { open_quorate_sample, open_sample }

with test_tabs

test "the building sets its own quorum, but not one that can't be reached" {
  tab = open_sample()
  go_to(tab, "Building")
  tab.click("Edit Quorum")
  tab.type("Numerator", "40")
  expect tab.is_disabled("Save")
  tab.type("Denominator", "100")
  tab.type("Comparison", "at least")
  tab.click("Save")
  expect tab.texts(css(".rules small"))[0] == "at least 40% of the building's shares: 400 shares"
  go_to(tab, "Door")
  expect verdict(tab) == "Quorum reached"
}

test "a new majority decides a vote, and changing or removing it leaves that result" {
  tab = open_quorate_sample()
  go_to(tab, "Building")
  tab.click("Add a majority")
  tab.type("Name", "unanimity")
  expect tab.is_disabled("Save")
  tab.type("Name", "Works")
  tab.type("Measured against", "of the building's shares")
  tab.click("Save")
  open_vote(tab, "Lift", "Works")
  tab.click("Everyone else: For")
  expect tab.is_visible("To carry: 750")
  close_vote(tab)

  go_to(tab, "Building")
  tab.click("Edit Works")
  tab.type("Numerator", "1")
  tab.click("Save")
  expect tab.texts(css(".rules small"))[5..] == ["at least 1/4 of the building's shares"]
  tab.click("Edit Works")
  tab.click("Remove")
  expect tab.count(css(".rules li")) == 5
  go_to(tab, "Minutes")
  expect tab.texts(css(".result .badge")) == ["Rejected"]
}

test "a building can forbid substitutes" {
  tab = open_sample()
  go_to(tab, "Building")
  tab.click("A proxy who leaves may pass slips on")
  go_to(tab, "Door")
  tab.click("Leave: Ana Ortega")
  expect tab.is_visible("This building allows no substitutes, so nobody will represent 2C, 6A.")
  tab.click("Cancel")
  hand_over(tab, "Ana Ortega", "Jonas Weber")
  expect standing(tab, "Jonas Weber") == "Here, with 88 shares"
}

test "forbidding substitutes also ends those that have already been named" {
  tab = open_sample()
  hand_over(tab, "Ana Ortega", "Jonas Weber")
  go_to(tab, "Building")
  tab.click("A proxy who leaves may pass slips on")
  go_to(tab, "Door")
  expect standing(tab, "Jonas Weber") == "Here, with 88 shares"
}

test "substitutes can be allowed again" {
  tab = open_sample()
  go_to(tab, "Building")
  tab.click("A proxy who leaves may pass slips on")
  tab.click("A proxy who leaves may pass slips on")
  go_to(tab, "Door")
  hand_over(tab, "Ana Ortega", "Jonas Weber")
  expect standing(tab, "Jonas Weber") == "Here, with 203 shares"
}

test "the next meeting keeps the building's own quorum" {
  tab = open_sample()
  lower_quorum(tab)
  tab.click("Start the next meeting")
  tab.click("Clear")
  expect verdict(tab) == "No quorum: 251 shares short"
}
