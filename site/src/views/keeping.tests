import test_tabs { BrowserTab, css, open_tab }
import ../helpers {
  fill_slip, go_to, legend, open_slips, open_vote, standing, type_and_press, verdict,
}
import ../starts { open_quorate_sample, open_sample, open_with_overlapping_names }

with test_tabs

fn open_file(tab: BrowserTab, text: Str) {
  tab.add_file("copy.json", "application/json", text.bytes)
  tab.type(css("input[type=file]"), "copy.json")
}

test "a copy saved in the middle of a vote goes on in another browser" {
  tab = open_quorate_sample()
  open_vote(tab, "Roof", "Simple majority")
  tab.click("Ana Ortega: For")
  go_to(tab, "Building")
  tab.click("Save a copy")

  other = open_tab("/", browser: "phone")
  open_file(other, tab.downloads()[0].text())
  other.click("Dev Patel: For")
  expect legend(other)[0] == "For 239"
}

test "a file that isn't a meeting leaves the desk as it was" {
  tab = open_sample()
  go_to(tab, "Building")
  open_file(tab, `{"building": "Elm"}`)
  expect tab.is_visible("That isn't a saved meeting, or it's damaged.")
  expect tab.is_visible("20 apartments with 1,000 shares")
}

test "the next meeting keeps the building, and nothing is erased without a yes" {
  tab = open_quorate_sample()
  go_to(tab, "Building")
  tab.click("Erase everything")
  tab.click("Cancel")
  tab.click("Start the next meeting")
  tab.click("Clear")
  expect verdict(tab) == "No quorum: 501 shares short" and tab.is_visible("Proxy slips (0)")
  expect tab.is_disabled("Undo")
  tab.click("Leave the sample")
  tab.click("Erase")
  expect tab.is_visible("Try a sample meeting")
}

test "a saved meeting with a guest called 21 or B1 opens, and that guest can still be named" {
  guest = each("21", "B1")
  tab = open_with_overlapping_names()
  open_slips(tab)
  fill_slip(tab, "Eva Holm", "Gus", key: "enter")
  tab.click("Close")
  go_to(tab, "Building")
  tab.click("Save a copy")

  other = open_tab("/", browser: "phone")
  open_file(other, tab.downloads()[0].text().replace("Gus", guest))
  other.reload()
  type_and_press(other, "Find a name or an apartment", guest, "enter")
  expect other.is_visible("Proxy slips (1)")
  open_slips(other)
  type_and_press(other, "Absent owner", "1", "enter")
  type_and_press(other, "Proxy", guest, "tab")
  other.click("Record slip")
  expect standing(other, guest) == "Here, with 15 shares"
}

const elm_house: Str = embed "../rules/golden/mid_vote.json"

fn begin_in_each_way(tab: BrowserTab) {
  match each("sample", "own building", "copy") {
    "sample" => tab.click("Try a sample meeting")
    "own building" => tab.click("Set it up")
    else => open_file(tab, elm_house.replace("Elm", "Oak"))
  }
}

test "a welcome screen that hasn't heard of another tab's meeting can't replace it" {
  tab = open_tab("/")
  tab.type("Your building's name", "Oak House")
  tab.store(:unsent, "meeting", elm_house, is_heard: false)
  begin_in_each_way(tab)
  tab.reload()
  expect tab.texts(css("h1")) == ["Elm House"]
}

test "whatever is saved, readable or not, is replaced from the welcome screen only after a yes" {
  text = each(elm_house, elm_house.first_bytes(900), elm_house.replace("more_than", "above"), "[]")
  tab = open_tab("/")
  tab.type("Your building's name", "Oak House")
  tab.store(:unsent, "meeting", text, is_heard: text != elm_house and each(false, true))
  begin_in_each_way(tab)
  expect tab.stored(:unsent, "meeting") == text
  tab.click("Replace")
  expect tab.texts(css("h1")) is ["Oak House" | "Linden Court (sample)"]
}

test "a saved copy and the next meeting have what another tab has just changed" {
  tab = open_sample()
  go_to(tab, "Building")
  tab.store(:unsent, "meeting", elm_house, is_heard: false)
  if each(false, true) {
    tab.click("Save a copy")
    expect tab.downloads()[0].text().contains("Elm House")
  } else {
    tab.click("Start the next meeting")
    tab.click("Clear")
    expect verdict(tab) == "No quorum: 51 shares short"
  }
}

test "a copy with no building's name is refused, since it would look like a clear desk" {
  tab = open_tab("/")
  open_file(tab, elm_house.replace("Elm House", ""))
  expect tab.is_visible("That isn't a saved meeting, or it's damaged.")
}

test "a copy replaces a meeting only after a yes, and Undo can't mix the two" {
  tab = open_quorate_sample()
  go_to(tab, "Building")
  open_file(tab, elm_house)
  tab.click("Cancel")
  expect tab.texts(css("h1")) == ["Linden Court (sample)"] and not tab.is_disabled("Undo")
  open_file(tab, elm_house)
  tab.click("Replace")
  expect tab.texts(css("h1")) == ["Elm House"] and tab.is_disabled("Undo")
  expect legend(tab)[..2] == ["For 0", "Against 80"]
}

test "in a copy that lists both 3a and 3A, each label means its own owner" {
  (label, owner, shares) = each(("3a", "Ana", 50), ("3A", "Cy", 20))
  tab = open_tab("/")
  open_file(tab, elm_house.replace(`"1"`, `"3a"`).replace(`"3"`, `"3A"`))
  go_to(tab, "Door")
  type_and_press(tab, "Find a name or an apartment", label, "enter")
  expect standing(tab, owner) == "Here, with {shares} shares"
}

// An earlier version saved this. Sean O'Neil is here, and Dov's slip names a guest, Sean O’Neil.
const two_seans: Str = embed "../rules/golden/two_apostrophes.json"

test "a copy with both O'Neil and O’Neil keeps both, and each is reached by his own spelling" {
  tab = open_tab("/")
  open_file(tab, two_seans)
  expect tab.count(css(".person")) == 7 and legend(tab)[..2] == ["In person 35", "By proxy 0"]
  type_and_press(tab, "Find a name or an apartment", "Sean O'Neil", "enter")
  expect tab.is_visible("Sean O'Neil is already in the room.")
  type_and_press(tab, "Find a name or an apartment", each("Sean O’Neil", "sean o’neil "), "enter")
  expect legend(tab)[..2] == ["In person 35", "By proxy 30"]
}
