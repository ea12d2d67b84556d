import test_tabs { css, open_tab, role }
import ../refusals
import ../helpers {
  add_items, agenda_of, change_item, check_in, correct, fill_slip, hand_over, in_correction,
  instructions_on_file, legend, open_item, open_slips, record_slip, standing, type_and_press,
}
import ../starts { open_building, open_with_ben_as_proxy, open_with_instructed_slips }

with test_tabs

test "each slip keeps its own instructions, and the next form starts with none" {
  tab = open_with_instructed_slips()
  expect legend(tab)[..2] == ["In person 25", "By proxy 45"]
  record_slip(tab, "Finn Ward", "Ana Ruiz", instructions: [
    "Every item: Abstain",
    "Item 2: Up to proxy",
  ])
  tab.reload()
  expect instructions_on_file(tab) == [
    "For on item 2 · Against on item 1",
    "Against on item 1",
    "For on items 1, 2, 3",
    "Abstain on items 1, 3",
  ]

  open_slips(tab)
  tab.type("Absent owner", "Cy Dorn")
  expect tab.screen().contains("This replaces the slip that names Ben Cole, and its instructions.")
  type_and_press(tab, "Proxy", "Ana Ruiz", "tab")
  for button in ["Every item: Against", "Record slip"] { tab.click(button) }
  expect tab.texts(css(".instruction [aria-pressed=true]")) == List.filled(4, "Up to proxy")
}

test "a correction shows what the slip says, keeps its proxy and substitute, and can be undone" {
  tab = open_with_instructed_slips()
  hand_over(tab, "Ben Cole", "Ana Ruiz")
  open_slips(tab)
  tab.click("Instructions from Cy Dorn")
  expect tab.texts(css("[role=alertdialog] [aria-pressed=true]"))
    == ["Against", "For", "Up to proxy"]
  tab.press("escape")
  tab.click("Close")
  correct(tab, "Cy Dorn", "Item 3: Abstain")
  expect instructions_on_file(tab)[..2]
    == ["No instructions", "For on item 2 · Against on item 1 · Abstain on item 3"]
  expect standing(tab, "Cy Dorn") == "Represented by Ana Ruiz"
  tab.click("Undo")
  expect instructions_on_file(tab)[1] == "For on item 2 · Against on item 1"
}

test "removing an item that has instructions asks first, and takes only its own" {
  tab = open_with_instructed_slips()
  change_item(tab, 3, "Remove")
  expect tab.is_visible("1 slip has instructions on it, which go with it.")
  tab.click("Cancel")
  change_item(tab, 1, "Remove")
  tab.click("Remove the item")
  expect instructions_on_file(tab) == ["For on item 1", "No instructions", "For on items 1, 2"]
}

test "a yes doesn't remove instructions that another tab has entered since the question" {
  tab = open_with_instructed_slips()
  change_item(tab, 3, "Remove")
  correct(open_tab("/"), "Dov Stern", "Item 3: For")
  tab.click("Remove the item")
  expect tab.is_visible(refusals.outdated) and agenda_of(tab).size == 3
}

test "a correction doesn't overwrite another tab's, though one to another slip is no obstacle" {
  (corrected, says) =
    each(("Dov Stern", "For on item 3 · Against on item 1"), ("Cy Dorn", "For on item 1"))
  tab = open_with_instructed_slips()
  open_slips(tab)
  tab.click("Instructions from Dov Stern")
  tab.click(in_correction("Item 1: For"))
  other = open_tab("/")
  correct(other, corrected, "Item 3: For")
  tab.click("Save")
  expect instructions_on_file(other)[1] == says
}

test "a new slip is refused if it was given an instruction before another tab changed the agenda" {
  is_instructed_first = each(false, true)
  tab = open_with_instructed_slips()
  open_slips(tab)
  fill_slip(tab, "Finn Ward", "Ana Ruiz")
  if is_instructed_first { tab.click("Item 3: For") }
  change_item(open_tab("/"), 1, "Move down")
  for button in ["Item 1: For", "Record slip"] { tab.click(button) }
  expect tab.is_visible(refusals.outdated) == is_instructed_first
  expect tab.texts(css(".slips .says")).get(3)
    == if is_instructed_first { none } else { some("For on item 1") }
}

test "Enter after a new guest's name leaves the slip open for its instructions" {
  tab = open_with_ben_as_proxy()
  add_items(tab, "Repair the roof", "Simple majority")
  open_slips(tab)
  fill_slip(tab, "5", "Gus Hale", key: "enter")
  expect tab.count(css(".slips li")) == 2
  expect tab.value("Absent owner") == "Eva Holm" and tab.value("Proxy") == "Gus Hale"
  for button in ["Item 1: Against", "Record slip", "Close"] { tab.click(button) }
  check_in(tab, "Gus Hale")
  open_item(tab, 1)
  expect legend(tab)[..4] == ["For 0", "Against 12", "Abstained 0", "No hand 88"]
}

// What's typed for a proxy, a key that's pressed before Enter, and whom that means.
const proxies: List<(Text, Text?, Text)> = [
  ("Ben Cole", none, "Ben Cole"),
  ("ben c", none, "Ben Cole"),
  ("2", none, "Ben Cole"),
  ("Gus Hale", none, "Gus Hale"),
  ("Ben Cole", "escape", "Ben Cole"),
  ("Ben C", "escape", "Ben C"),
  ("Gus Hale", "tab", "Gus Hale"),
]

test "with an agenda, it's the second Enter that records each slip, however its proxy was typed" {
  (typed, key, proxy) = proxies[each(0..proxies.size)]
  tab = open_building("1,Ana Ruiz,10\n2,Ben Cole,15\n3,Cy Dorn,14")
  add_items(tab, "Repair the roof", "Simple majority")
  open_slips(tab)
  for recorded, (owner, choice) in [("Ana Ruiz", "Against"), ("Cy Dorn", "For")] {
    fill_slip(tab, owner, "Zed", key: "enter")
    tab.type("Proxy", typed)
    if key is some(pressed) { tab.press(pressed) }
    tab.press_in("Proxy", "enter")
    expect tab.count(css(".slips li")) == recorded and tab.value("Proxy") == proxy
    tab.click("Every item: {choice}")
    tab.press_in("Proxy", "enter")
  }

  expect tab.texts(css(".slips span")) == ["Ana Ruiz → {proxy}", "Cy Dorn → {proxy}"]
  expect tab.texts(css(".slips .says")) == ["Against on item 1", "For on item 1"]
}

test "Enter records a slip whose proxy was tapped, or with no agenda, one to a new guest" {
  tab = open_building("1,Ana Ruiz,10\n2,Ben Cole,15\n3,Cy Dorn,14")
  open_slips(tab)
  fill_slip(tab, "1", "Gus Hale", key: "enter")
  expect tab.texts(css(".slips span")) == ["Ana Ruiz → Gus Hale"]
  tab.click("Close")

  add_items(tab, "Repair the roof", "Simple majority")
  open_slips(tab)
  type_and_press(tab, "Absent owner", "3", "enter")
  tab.type("Proxy", "ben")
  tab.click(role(:option))
  tab.press_in("Proxy", "enter")
  expect tab.texts(css(".slips span"))[1..] == ["Cy Dorn → Ben Cole"]
}
