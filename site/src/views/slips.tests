import test_tabs { BrowserTab, css, role }
import ../helpers {
  close_vote, fill_slip, go_to, legend, open_slips, open_vote, record_slip, standing,
  type_and_press, verdict,
}
import ../starts {
  open_sample, open_with_ben_as_proxy, open_with_long_labels, open_with_overlapping_names,
}

with test_tabs

test "a slip covers all of its owner's apartments, until it's withdrawn" {
  tab = open_sample()
  open_slips(tab)
  tab.type("Absent owner", "5b")
  tab.click(role(:option))
  tab.type("Proxy", "liam")
  tab.press("enter")
  tab.click("Record slip")
  expect tab.value("Absent owner") == "" and tab.is_disabled("Record slip")
  expect tab.texts(css(".slips span"))[1] == "Mei Chen → Liam Byrne"
  tab.click("Close")
  expect standing(tab, "Liam Byrne") == "Here, with 140 shares"

  expect tab.is_visible("Proxy slips (5)")
  open_slips(tab)
  tab.click("Withdraw the slip from Mei Chen")
  tab.click("Close")
  expect standing(tab, "Liam Byrne") == "Here, with 64 shares"
}

test "a second slip replaces the first, and a new guest counts once checked in" {
  tab = open_sample()
  open_slips(tab)
  fill_slip(tab, "Ruth Adler", "Zoe Quinn")
  expect tab.is_visible("The owner is Ruth Adler. This replaces the slip that names Ana Ortega.")
  tab.click("Record slip")
  tab.click("Close")
  expect legend(tab)[1] == "By proxy 30"
  tab.click("Check in Zoe Quinn")
  expect legend(tab)[1] == "By proxy 115"
}

test "a slip that can't be right says why, and isn't taken" {
  tab = open_sample()
  open_slips(tab)
  for (owner, proxy, reason) in [
    ("Nobody", "Ana Ortega", "Choose an owner from the list."),
    ("Dev Patel", "Ana Ortega", "Dev Patel is in the room, and can hand over on leaving."),
    ("Tariq Rahman", "Ana Ortega", "Tariq Rahman owns no apartment."),
    ("Mei Chen", "mei chen", "Mei Chen is the owner. Nobody can be their own proxy."),
    ("4b", "5B", "Mei Chen is the owner. Nobody can be their own proxy."),
    ("Mei Chen", " ", "Another owner, or a guest's full name."),
  ] {
    fill_slip(tab, owner, proxy)
    expect tab.is_visible(reason) and tab.is_disabled("Record slip")
  }
}

test "a slip from apartment 1 is its owner's, and not that of the owner of 10" {
  tab = open_with_overlapping_names()
  open_slips(tab)
  fill_slip(tab, "1", "3", key: "enter")
  tab.click("Record slip")
  expect tab.texts(css(".slips span")) == ["Zoe Quinn → Ben Cole"]
  tab.click("Close")
  expect legend(tab) == ["In person 15", "By proxy 10", "Not represented 75"]
  expect verdict(tab) == "No quorum: 26 shares short"
}

test "Enter and Tab agree on a whole name that's inside another" {
  key = each("enter", "tab")
  tab = open_with_overlapping_names()
  open_slips(tab)
  type_and_press(tab, "Absent owner", "mary lee", key)
  expect tab.is_visible("The owner is Mary Lee. The slip covers 4.")
  type_and_press(tab, "Proxy", "2", key)
  tab.click("Record slip")
  expect tab.texts(css(".slips span")) == ["Mary Lee → Yuri Pak"]
}

test "an owner who is in the room doesn't become another, but another can be tapped" {
  tab = open_with_overlapping_names()
  open_slips(tab)
  type_and_press(tab, "Proxy", "Yuri Pak", "enter")
  type_and_press(tab, "Absent owner", "3", "enter")
  expect tab.value("Absent owner") == "3"
  expect tab.is_visible("Ben Cole is in the room, and can hand over on leaving.")
  expect tab.is_disabled("Record slip") and tab.is_visible("There are no slips yet.")
  tab.type("Absent owner", "1")
  tab.click(role(:option, "Ana Ruiz 10"))
  expect tab.value("Absent owner") == "Ana Ruiz"
}

test "with part of a name, Enter takes the suggestion and Tab keeps what was typed" {
  tab = open_with_overlapping_names()
  open_slips(tab)
  type_and_press(tab, "Absent owner", "holm", "enter")
  type_and_press(tab, "Proxy", "Ana Ru", "tab")
  tab.click("Record slip")
  expect tab.texts(css(".slips span")) == ["Eva Holm → Ana Ru"]
  tab.click("Close")
  expect standing(tab, "Ana Ru") == "Guest, not here"
}

test "a mistyped apartment is refused, and doesn't become a guest" {
  tab = open_with_overlapping_names()
  open_slips(tab)
  type_and_press(tab, "Absent owner", "holm", "enter")
  type_and_press(tab, "Proxy", each("21", " 21 "), each("enter", "tab"))
  expect tab.texts(css(".slips span")) == []
  expect tab.is_visible("There's no such apartment as “21”.") and tab.is_disabled("Record slip")
  tab.click("Close")
  expect tab.count(css(".person")) == 8
}

test "part of a label fills in no owner or proxy until she's picked, and adds no guest" {
  tab = open_with_long_labels()
  open_slips(tab)
  type_and_press(tab, "Absent owner", "20", "enter")
  expect tab.value("Absent owner") == "20" and tab.is_visible("There's no such apartment as “20”.")
  tab.press("down")
  tab.press("enter")
  expect tab.value("Absent owner") == "Eva Holm"

  type_and_press(tab, "Proxy", "B1", each("enter", "tab"))
  expect tab.value("Proxy") == "B1" and tab.is_visible("There's no such apartment as “B1”.")
  expect tab.is_disabled("Record slip") and tab.is_visible("There are no slips yet.")

  type_and_press(tab, "Proxy", "b12", "enter")
  tab.click("Record slip")
  expect tab.texts(css(".slips span")) == ["Eva Holm → Lia D’Amico"]
  tab.click("Close")
  expect tab.count(css(".person")) == 6
}

test "a slip to Sean O’Neil counts for Sean O'Neil, who keeps his spelling" {
  tab = open_with_long_labels()
  tab.click("Check in Sean O'Neil")
  record_slip(tab, "Dov Stern", "Sean O’Neil")
  expect legend(tab)[..2] == ["In person 35", "By proxy 30"] and verdict(tab) == "Quorum reached"
  expect tab.count(css(".person")) == 6

  open_vote(tab, "Roof", "Simple majority")
  expect standing(tab, "Sean O'Neil") == "50 shares"
  tab.click("Everyone else: For")
  close_vote(tab)
  go_to(tab, "Minutes")
  expect tab.texts(css("tbody td"))[12..16] == ["121", "Dov Stern", "30", "Sean O'Neil"]
  expect not tab.screen().contains("O’Neil")
}

test "two spaces in part of a name pick the same person as one, on a slip and in a handover" {
  tab = open_with_ben_as_proxy()
  open_slips(tab)
  fill_slip(tab, "5", "Ben  C", key: "enter")
  expect tab.value("Proxy") == "Ben Cole"
  for button in ["Record slip", "Close"] { tab.click(button) }
  expect legend(tab)[1] == "By proxy 57" and tab.count(css(".person")) == 6

  tab.click("Leave: Ben Cole")
  type_and_press(tab, "Hand the votes to", "Finn  W", "enter")
  expect tab.value("Hand the votes to") == "Finn Ward"
}

test "a slip's form says whether its proxy is a new guest, is still to come or is in the room" {
  tab = open_with_ben_as_proxy()
  open_slips(tab)
  for (proxy, hint) in [
    ("Gus Hale", "“Gus Hale” will be added as a guest, to check in."),
    ("3", "The slip counts once Cy Dorn checks in."),
    ("1", "Ana Ruiz is in the room."),
  ] {
    fill_slip(tab, "5", proxy)
    expect tab.is_visible(hint)
  }
}
