import test_tabs { BrowserTab, css }
import ../helpers { fill_apartment, go_to, open_vote, respell, standing, verdict }
import ../starts { open_building, open_quorate_sample, open_sample }

with test_tabs

test "an added apartment joins its owner's hand, and moves the quorum" {
  tab = open_sample()
  go_to(tab, "Building")
  tab.click("Add apartments")
  fill_apartment(tab, "Shop", "liam byrne", "200")
  tab.click("Save")
  expect tab.value("Number or label") == "" and tab.is_disabled("Save")
  tab.click("Close")
  expect tab.is_visible("21 apartments with 1,200 shares")
  expect tab.texts(css("tbody td"))[100..104] == ["Shop", "Liam Byrne", "200", "16.6%"]
  go_to(tab, "Door")
  expect standing(tab, "Liam Byrne") == "Here, with 264 shares" and tab.is_visible("Quorum: 601")
}

test "a repeated apartment, or a share that isn't a whole number, isn't saved" {
  tab = open_sample()
  go_to(tab, "Building")
  tab.click("Add apartments")
  fill_apartment(tab, "1a ", "Zoe", "5")
  tab.click("Save")
  expect tab.is_visible("Apartment 1a is already listed.")
  for share in ["12.5", "0", "-3", ""] {
    fill_apartment(tab, "7A", "Zoe", share)
    expect tab.is_disabled("Save")
  }
}

test "apartments are edited and removed, and a respelled owner stays in the room" {
  tab = open_sample()
  respell(tab, "1A", "Anna Ortega")
  tab.click("Change 6A")
  tab.click("Edit the apartment")
  tab.type("Share, as a whole number", "100")
  tab.click("Save")
  tab.click("Change 2C")
  tab.click("Remove")
  go_to(tab, "Door")
  expect standing(tab, "Anna Ortega") == "Here, with 138 shares"

  // There are now 985 shares, of which 493 are needed and 396 are here.
  expect verdict(tab) == "No quorum: 97 shares short"
}

test "a vote locks every control that changes the building, and none that only reads it" {
  tab = open_quorate_sample()
  open_vote(tab, "Roof", "Simple majority")
  go_to(tab, "Building")
  for control in [
    "Add apartments",
    "Import a list",
    "Change 1A",
    "Building's name",
    "Edit Quorum",
    "Edit Unanimity",
    "Add a majority",
    "A proxy who leaves may pass slips on",
  ] {
    expect tab.is_disabled(control)
  }

  for control in ["Search", "Apartment", "Owner", "Share", "Rows per page", "Save a copy"] {
    expect tab.is_enabled(control)
  }
}

test "the building is renamed by its button, and not by a click elsewhere" {
  tab = open_sample()
  go_to(tab, "Building")
  tab.type("Building's name", "Elm House")
  tab.click("Change 1D")
  tab.press("escape")
  expect tab.texts(css("h1")) == ["Linden Court (sample)"]
  tab.click("Rename")
  expect tab.texts(css("h1")) == ["Elm House"]
}

test "an apartment takes a new label and owner, who doesn't inherit the slip" {
  tab = open_sample()
  go_to(tab, "Building")
  tab.click("Change 6A")
  tab.click("Edit the apartment")
  fill_apartment(tab, "Loft", "Zoe Quinn", "85")
  expect tab.is_visible("This is a new owner, who takes over no check-in or slip.")
  tab.click("Save")
  expect tab.texts(css("tbody td"))[90..93] == ["Loft", "Zoe Quinn", "85"]
  go_to(tab, "Door")
  expect standing(tab, "Ana Ortega") == "Here, with 68 shares"
}

test "a name can't be corrected to someone else's" {
  tab = open_sample()
  respell(tab, "1B", "ana ortega")
  expect tab.is_visible("Someone else is already called ana ortega.")
}

test "during a vote, the keyboard can still look up a share that's past the table's first page" {
  tab = open_building(List.filled_by(30, number => "{number}A,Ana,{number + 100}").join("\n"))
  tab.click("Check in Ana")
  open_vote(tab, "Roof", "Simple majority")
  go_to(tab, "Building")
  tab.press_in("Next page", "enter")
  expect tab.texts(css("tbody td"))[..3] == ["25A", "Ana", "125"]
}

test "the form and the table's search take any apostrophe for the one in a known name" {
  tab = open_building("1,Sean O'Neil,10\n2,Ana,20")
  go_to(tab, "Building")
  tab.click("Add apartments")
  fill_apartment(tab, "3", "Sean O’Neil", "5")
  tab.click("Save")
  tab.click("Close")
  tab.type("Search", "oʼneil")
  expect tab.texts(css("tbody td")).chunks(5).map(cells => cells[..2].join(" "))
    == ["1 Sean O'Neil", "3 Sean O'Neil"]
}
