import test_tabs { css }
import ../helpers { leave, legend, record_slip, standing, type_and_press, verdict }
import ../starts {
  open_building, open_sample, open_with_ben_as_proxy, open_with_long_labels,
  open_with_overlapping_names,
}

with test_tabs

const search_box = "Find a name or an apartment"

test "the quorum follows arrivals and departures, to the share" {
  tab = open_sample()
  expect verdict(tab) == "No quorum: 90 shares short"
  expect legend(tab) == ["In person 296", "By proxy 115", "Not represented 589"]
  tab.click("Check in Bruno Keller")
  tab.click("Check in Imani Okafor")
  expect tab.texts(css(".figure")) == ["500 of 1,000 shares, 50%"]
  expect verdict(tab) == "No quorum: 1 share short"
  tab.click("Check in Tariq Rahman")
  expect verdict(tab) == "Quorum reached"
  expect legend(tab) == ["In person 385", "By proxy 185", "Not represented 430"]
  expect tab.is_visible("8 people in the room") and tab.is_visible("Quorum: 501")
  expect tab.attribute(css(".part.tone-proxy"), "style") == "width: 18.5%;"
  expect tab.attribute(css(".goal"), "style") == "left: 50.1%;"
  leave(tab, "Ana Ortega")
  expect verdict(tab) == "No quorum: 84 shares short"
}

test "an owner who arrives takes her shares out of her proxy's hand" {
  tab = open_sample()
  expect standing(tab, "Ana Ortega") == "Here, with 153 shares"
  expect standing(tab, "Ruth Adler") == "Represented by Ana Ortega"
  expect standing(tab, "Oscar Silva") == "Proxy Elena Rossi isn't here"
  tab.click("Check in Ruth Adler")
  expect standing(tab, "Ana Ortega") == "Here, with 68 shares"
  expect legend(tab) == ["In person 381", "By proxy 30", "Not represented 589"]
}

test "Enter checks in a single match, and nobody if there are several" {
  tab = open_sample()
  tab.type(search_box, "rahman")
  tab.press_in(search_box, "enter")
  expect tab.texts(css(".who small")) == ["Proxy Tariq Rahman isn't here", "Guest, not here"]
  tab.type(search_box, "chloe")
  tab.press_in(search_box, "enter")
  expect tab.value(search_box) == "" and standing(tab, "Chloé Martin") == "Here, with 32 shares"
  tab.type(search_box, "1a")
  tab.press_in(search_box, "enter")
  expect tab.texts(css(".tag")) == ["1A", "for 2C", "for 6A"]
  expect tab.is_visible("Ana Ortega is already in the room.")
}

test "the owner of a whole label is listed first, and Enter checks in her alone" {
  tab = open_with_overlapping_names()
  tab.type(search_box, "1")
  expect tab.texts(css(".who strong"))
    == ["Zoe Quinn", "Ana Ruiz", "Anne-Mary Lee", "Dov Stern", "Eva Holm"]
  tab.press("enter")
  expect legend(tab)[0] == "In person 25" and tab.is_visible("2 people in the room")
}

test "a number that's no apartment checks in nobody, though its match can be tapped" {
  tab = open_with_long_labels()
  record_slip(tab, "Dov Stern", "Ben Cole")
  type_and_press(tab, search_box, "21", "enter")
  expect legend(tab)[..2] == ["In person 15", "By proxy 30"] and tab.is_visible("Proxy slips (1)")
  expect tab.is_visible("There's no such apartment as “21”.")
  tab.click("Check in Dov Stern")
  expect legend(tab)[..2] == ["In person 45", "By proxy 0"]
}

test "Enter checks in by part of a name, or by a name with another apostrophe" {
  tab = open_with_long_labels()
  type_and_press(tab, search_box, "holm", "enter")
  expect legend(tab)[0] == "In person 35"
  type_and_press(tab, search_box, each("lia d'amico", "d'am", "D‘AM", "dʼam"), "enter")
  expect legend(tab)[0] == "In person 40"
}

test "a zero-width space in a listed name doesn't leave Enter someone else as the single match" {
  tab = open_building("1,Ivy van Dam,10\n2,Jan van\u{200b} Dam,15\n3,Ben Cole,14")
  record_slip(tab, "Ivy van Dam", "Ben Cole")
  type_and_press(tab, search_box, "van Dam", "enter")
  expect tab.texts(css(".who .tag")) == ["1", "2"]
  expect tab.is_visible("0 people in the room") and tab.is_visible("Proxy slips (1)")
  type_and_press(tab, search_box, "Jan van D", "enter")
  expect legend(tab)[0] == "In person 15"
}

test "Enter on a name that nobody has checks nobody in, and the page says how a guest is listed" {
  tab = open_with_ben_as_proxy()
  type_and_press(tab, search_box, "Gus", "enter")
  expect tab.is_visible("Nobody matches. A guest is listed once a proxy slip names them.")
  expect tab.is_visible("3 people in the room")
}
