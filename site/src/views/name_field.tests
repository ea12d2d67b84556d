import test_tabs { BrowserTab, css, open_tab, role }
import unicode
import ../helpers { leave, open_slips, type_and_press }
import ../starts { open_building, open_with_overlapping_names }

with test_tabs

// Each name and label is inside the one before it.
const nested: List<(Text, Text)> = [
  ("Anne-Mary Lée", "112a"),
  ("Mary Lée", "12a"),
  ("Lée", "2a"),
  ("Lé", "2"),
]

// "Lée" is a label here too. Ben is the other person in each form.
fn open_nested() -> BrowserTab {
  lines = nested.map(((name, label)) => "{label},{name},1\n").join("")
  open_building("{lines}Lée,Anne-Mary Lée,1\n7,Ben,1")
}

fn carelessly(text: Str) -> Text { " {unicode.upper(text).replace(" ", "  ")}\u{a0}" }

table Field | label: Str                    | button: Str? {
  search    | "Find a name or an apartment" | none
  owner     | "Absent owner"                | "Record slip"
  proxy     | "Proxy"                       | "Record slip"
  receiver  | "Hand the votes to"           | "Hand over and leave"
}

table change_made(field: Field, name: Str) -> Text {
  :search   | _ => "{name} arrived"
  :owner    | _ => "{name} named Ben as proxy"
  :proxy    | _ => "Ben named {name} as proxy"
  :receiver | _ => "Ben left, handing over to {name}"
}

// The key to press after typing, if any, before the form's button.
const ways: List<(Field, Text?)> = [
  (:search, "enter"),
  (:owner, "enter"), (:owner, "tab"), (:owner, none),
  (:proxy, "enter"), (:proxy, "tab"), (:proxy, none),
  (:receiver, "enter"), (:receiver, "tab"), (:receiver, none),
]

// Starts with everyone able to be chosen, so that a mistake always has someone to fall on.
fn open_for(field: Field) -> BrowserTab {
  tab = open_nested()
  if field is :receiver {
    tab.click("Check in Ben")
    for (name, _) in nested { tab.click("Check in {name}") }
  }

  tab
}

fn send(tab: BrowserTab, field: Field, text: Str, key: Text?, other: Str = "Ben") {
  if field is :receiver { tab.click("Leave: {other}") }
  if field is :owner | :proxy {
    tab.click("Proxy slips (0)")
    tab.type(if field is :owner { "Proxy" } else { "Absent owner" }, other)
  }

  tab.type(field.label, text)
  if key is some(pressed) { tab.press(pressed) }
  if field.button is some(button) and not tab.is_disabled(button) { tab.press_in(button, "enter") }
  if tab.is_visible(css("dialog")) { tab.press_in(css("dialog footer :first-child"), "enter") }
}

fn last_change(tab: BrowserTab) -> Text { tab.texts(css(".last-change"))[0] }

test "a whole name or label gives that person, in every field and by every key" {
  set_time_limit(120s)
  (field, key) = ways[each(0..ways.size)]
  tab = open_for(field)
  for (name, label) in nested {
    for text in [name, label, carelessly(name), carelessly(label)] {
      send(tab, field, text, key)
      expect last_change(tab) == change_made(field, name)
      tab.click("Undo")
    }
  }
}

test "a whole name or label gives nobody if she can't be chosen, in every field and by every key" {
  set_time_limit(120s)
  (field, key) = ways[each(0..ways.size)]
  tab = open_for(field)
  for (name, label) in nested {
    if field is :search | :owner { tab.click("Check in {name}") }
    if field is :receiver { leave(tab, name) }
    before = last_change(tab)
    for text in [name, label, carelessly(name), carelessly(label)] {
      send(tab, field, text, key, other: if field is :proxy { name } else { "Ben" })
      expect last_change(tab) == before
    }

    if field is :search { tab.type(field.label, "") }
    if field is not :proxy { tab.click("Undo") }
  }
}

// These are part of one label, part of two, and part of none.
test "text with a digit that's no whole label gives nobody and adds no guest, in any field by any key" {
  set_time_limit(120s)
  (field, key) = ways[each(0..ways.size)]
  tab = open_for(field)
  before = last_change(tab)
  for text in ["112", carelessly("11"), "12", "Flat 9", "Ｂ２"] {
    send(tab, field, text, key)
    expect last_change(tab) == before
  }
}

fn highlighted(tab: BrowserTab) -> List<Text> {
  tab.texts(css("[role=option][aria-selected=true]"))
}

test "the arrow keys reach another suggestion, whether or not the one meant can be chosen" {
  tab = open_with_overlapping_names()
  open_slips(tab)
  tab.type("Absent owner", "2")
  expect tab.texts(role(:option)) == ["Yuri Pak 2", "Dov Stern 12"]
  expect highlighted(tab) == ["Yuri Pak 2"]
  tab.press("down")
  tab.press("enter")
  expect tab.value("Absent owner") == "Dov Stern"

  tab.type("Absent owner", "3")
  expect tab.texts(role(:option)) == ["Eva Holm 13"] and highlighted(tab).is_empty()
  tab.press("down")
  tab.press("enter")
  expect tab.value("Absent owner") == "Eva Holm"
}

test "an unseen character doesn't move a name in the list, and so to the highlight or off it" {
  unseen = each("", "\u{200b}", "\u{ad}", "\u{3164}")
  tab = open_building("1,Ann Lee,1\n2,A{unseen}nn Kim,1\n3,A{unseen}nn Orr,1")
  open_slips(tab)
  type_and_press(tab, "Absent owner", "A", "enter")
  expect tab.value("Absent owner") == "A{unseen}nn Kim"
}

test "a field with only strays in it is taken as empty" {
  strays = each(" ", "\u{a0}", "\u{200b}")
  tab = open_building("1,Ann Lee,1")
  type_and_press(tab, Field.search.label, strays, "enter")
  expect tab.count(css(".person")) == 1 and tab.is_visible("0 people in the room")
  open_slips(tab)
  tab.type("Absent owner", strays)
  expect tab.texts(css("#slip-owner-field .hint")).join("") == ""
}

test "a highlight doesn't outlast more typing" {
  tab = open_with_overlapping_names()
  tab.click("Check in Mary Lee")
  open_slips(tab)
  type_and_press(tab, "Absent owner", "Mary Le", "down")
  expect highlighted(tab) == ["Anne-Mary Lee 14"]
  type_and_press(tab, "Absent owner", "Mary Lee", "enter")
  expect tab.value("Absent owner") == "Mary Lee"
}

test "a list that's opened again highlights the person in the field" {
  tab = open_with_overlapping_names()
  open_slips(tab)
  type_and_press(tab, "Absent owner", "mary", "down")
  tab.press("enter")
  tab.click("Absent owner")
  expect highlighted(tab) == ["Mary Lee 4"]
  tab.press("down")
  tab.press(each("escape", "tab"))
  tab.click("Absent owner")
  expect highlighted(tab) == ["Mary Lee 4"]
}

test "the highlight doesn't pass to someone else when another tab checks her out" {
  tab = open_with_overlapping_names()
  tab.click("Check in Yuri Pak")
  tab.click("Check in Dov Stern")
  second = open_tab("/")
  tab.click("Leave: Ben Cole")
  tab.type("Hand the votes to", "2")
  if each(false, true) {
    tab.press("down")
    tab.press("up")
  }

  expect highlighted(tab) == ["Yuri Pak 2"]
  leave(second, "Yuri Pak")
  tab.press("enter")
  expect tab.value("Hand the votes to") == "2" and tab.is_visible("Yuri Pak isn't in the room.")
}

// On a phone a sentence can grow to two lines, and in a short window the list opens upward.
test "the suggestions leave the field's sentence readable, in every field and window" {
  set_time_limit(120s)
  field = each(Field.owner, Field.proxy, Field.receiver)
  (width, height) = each((1280, 800), (360, 740), (740, 360))
  tab = open_with_overlapping_names()
  tab.resize(width, height)
  for name in ["Ana Ruiz", "Dov Stern", "Anne-Mary Lee"] { tab.click("Check in {name}") }
  tab.click(if field is :receiver { "Leave: Ben Cole" } else { "Proxy slips (0)" })
  for text in ["e", "1", if field is :owner { "3" } else { "Mary Le" }, "4"] {
    tab.type(field.label, text)
    sentence = tab.bounding_box(css(".name-field:focus-within .hint"))
    expect not tab.bounding_box(css(".floating-panel")).overlaps(sentence)
  }
}
