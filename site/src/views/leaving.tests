import test_tabs
import ../helpers { hand_over, legend, standing, type_and_press }
import ../starts { open_building, open_sample, open_with_long_labels, open_with_overlapping_names }

with test_tabs

test "a leaver hands over all that she carries, and takes it back when she returns" {
  tab = open_sample()
  hand_over(tab, "Ana Ortega", "Jonas Weber")
  expect standing(tab, "Jonas Weber") == "Here, with 203 shares"
  expect standing(tab, "Ruth Adler") == "Represented by Jonas Weber"
  expect legend(tab) == ["In person 258", "By proxy 153", "Not represented 589"]
  tab.click("Check in Ana Ortega")
  expect standing(tab, "Jonas Weber") == "Here, with 50 shares"
  expect standing(tab, "Ana Ortega") == "Here, with 153 shares"
}

test "votes can't be handed to someone who isn't here, and Escape changes nothing" {
  tab = open_sample()
  tab.click("Leave: Ana Ortega")
  tab.type("Hand the votes to", "Mei Chen")
  expect tab.is_disabled("Hand over and leave")
  tab.press_in("Cancel", "escape")
  expect standing(tab, "Ana Ortega") == "Here, with 153 shares"
  tab.click("Leave: Dev Patel")
  expect tab.value("Hand the votes to") == ""
}

test "the manager is warned only if a departure would cost the quorum" {
  tab = open_sample()
  tab.click("Check in Elena Rossi")
  tab.click("Check in Hiro Tanaka")
  tab.click("Leave: Dev Patel")
  expect tab.is_visible("Without these 86 shares, the meeting loses its quorum.")
  tab.click("Cancel")

  // That leaves exactly the 501 shares that are needed.
  tab.click("Leave: Liam Byrne")
  expect not tab.screen().contains("loses its quorum")
}

test "a guest who hands over passes on his slips, and leaves none of his own" {
  tab = open_sample()
  tab.click("Check in Tariq Rahman")
  hand_over(tab, "Tariq Rahman", "Jonas Weber")
  expect standing(tab, "Noor Rahman") == "Represented by Jonas Weber"
  expect tab.is_visible("Proxy slips (4)")
}

test "votes handed to apartment 2 go to its owner, and not to the owner of 12" {
  tab = open_with_overlapping_names()
  tab.click("Check in Yuri Pak")
  tab.click("Check in Dov Stern")
  tab.click("Leave: Ben Cole")
  type_and_press(tab, "Hand the votes to", "2", "enter")
  tab.press("enter")
  expect standing(tab, "Ben Cole") == "Represented by Yuri Pak"
  expect standing(tab, "Yuri Pak") == "Here, with 35 shares"
  expect standing(tab, "Dov Stern") == "Here, with 12 shares"
}

test "someone who can't take the votes is named, and nobody takes them instead" {
  (typed, reason) =
    each(("2", "Yuri Pak isn't in the room."), ("3", "Ben Cole is the one who is leaving."))
  tab = open_with_overlapping_names()
  tab.click("Check in Dov Stern")
  if typed == "3" { tab.click("Check in Eva Holm") }
  tab.click("Leave: Ben Cole")
  type_and_press(tab, "Hand the votes to", typed, "enter")
  tab.press("enter")
  expect standing(tab, "Ben Cole") == "Here, with 15 shares"
  expect standing(tab, "Dov Stern") == "Here, with 12 shares"
  expect tab.is_visible(reason) and tab.is_disabled("Hand over and leave")
}

test "votes handed to apartment 2 go to its owner, though its label was pasted with an unseen character" {
  tab = open_building("2\u{200e},Yuri Pak,20\n3,Ben Cole,15\n12,Dov Stern,12")
  for name in ["Yuri Pak", "Ben Cole", "Dov Stern"] { tab.click("Check in {name}") }
  hand_over(tab, "Ben Cole", "2")
  expect standing(tab, "Ben Cole") == "Represented by Yuri Pak"
}

test "votes handed to a number that's no apartment stay with the leaver" {
  tab = open_with_long_labels()
  tab.click("Check in Dov Stern")
  tab.click("Leave: Ben Cole")
  type_and_press(tab, "Hand the votes to", "21", "enter")
  tab.press("enter")
  expect standing(tab, "Ben Cole") == "Here, with 15 shares"
  expect standing(tab, "Dov Stern") == "Here, with 30 shares"
  expect tab.is_visible("There's no such apartment as “21”.")

  type_and_press(tab, "Hand the votes to", "121", "enter")
  tab.press("enter")
  expect standing(tab, "Ben Cole") == "Represented by Dov Stern"
  expect standing(tab, "Dov Stern") == "Here, with 45 shares"
}
