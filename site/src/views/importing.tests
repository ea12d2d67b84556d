import test_tabs { css }
import ../helpers { go_to, import_list, open_import, paste_list, standing }
import ../starts { open_sample, open_with_ben_as_proxy }

with test_tabs

test "a pasted list is checked before it replaces the register, which can be undone" {
  tab = open_sample()
  open_import(tab)
  expect tab.is_disabled("Use this list")
  tab.type("Apartment, owner, share", "1,Ana,60\n1,Ben,40")
  expect tab.is_visible("Line 2: apartment 1 is listed twice.") and tab.is_disabled("Use this list")
  tab.type("Apartment, owner, share", "1,Ana,60\n2,Ben,40\n3,ana,5")
  expect tab.is_visible("3 apartments, 2 owners and 105 shares.")
  tab.click("Use this list")
  expect tab.is_visible("3 apartments with 105 shares")
  tab.click("Undo")
  expect tab.is_visible("20 apartments with 1,000 shares")
}

test "a dropped file is read" {
  tab = open_sample()
  open_import(tab)
  tab.add_file("flats.csv", "text/csv", "Flat;Owner;Share\n1;Ana;60".bytes)
  tab.drop_files(css(".drop-zone"), ["flats.csv"])
  expect tab.is_visible(
    "1 apartment, 1 owner and 60 shares. The first line is taken as headings: “Flat”, “Owner”, “Share”."
  )
}

test "people in a new list keep their check-ins and slips, whatever their capitals" {
  tab = open_sample()
  import_list(tab, "1,ANA ORTEGA,60\n2,ruth adler,30\n3,Zoe Quinn,10")
  go_to(tab, "Door")
  expect standing(tab, "Ana Ortega") == "Here, with 90 shares" and tab.is_visible("Proxy slips (1)")
}

test "an owner who is listed with two kinds of apostrophe is one owner" {
  tab = open_sample()
  paste_list(tab, "1,Sean O'Neil,10\n2,Sean O’Neil,15")
  expect tab.is_visible("2 apartments, 1 owner and 25 shares.")
}

test "the preview quotes a line that it skips as headings, even if that's the only one" {
  note = "The first line is taken as headings: “Shop”, “Ana Ruiz”, “n/a”."
  tab = open_sample()
  paste_list(tab, "Shop,Ana Ruiz,n/a")
  expect tab.is_visible(note) and tab.is_disabled("Use this list")
  tab.type("Apartment, owner, share", "Shop,Ana Ruiz,n/a\n1,Sean O'Neil,10\n2,Sean O’Neil,15")
  expect tab.is_visible("2 apartments, 1 owner and 25 shares. {note}")
}

test "a list with ditto marks is refused at the first of them, however many there are" {
  rest = each(`2,",15|3,",14|4,Dov Stern,25`, `2,",15|3,Cy Dorn,14|4,",25`, `2,",15|3,Cy Dorn,14`)
  tab = open_with_ben_as_proxy()
  paste_list(tab, "1,Ana Ruiz,10|{rest}".replace("|", "\n").replace(",", each(",", "\t")))
  expect tab.has_text(css("dialog .alert"), "Line 2: a quotation mark is out of place")
  expect tab.is_disabled("Use this list")
  tab.click("Cancel")
  expect tab.is_visible("7 apartments with 100 shares")
}

test "a quoted cell may have a line break, the separator or a quotation mark" {
  tab = open_with_ben_as_proxy()
  paste_list(tab, "1,\"Ana Ruiz\nLeo Ruiz\",10\n2,\"Cole, Ben\",15\n4,\"Dov \"\"D\"\" Stern\",25")
  expect tab.is_visible("3 apartments, 3 owners and 50 shares.")
  tab.click("Use this list")
  expect tab.texts(css("tbody .wrap")) == ["Ana Ruiz Leo Ruiz", "Cole, Ben", `Dov "D" Stern`]
}

test "a dropped file in Latin-1 is refused, and its accents aren't guessed" {
  tab = open_with_ben_as_proxy()
  open_import(tab)
  tab.add_file("flats.csv", "text/csv", concat(["1,L", [0xe9], "a,10"]))
  tab.drop_files(css(".drop-zone"), ["flats.csv"])
  expect tab.is_visible("That file isn't UTF-8 text. Try pasting its cells instead.")
  expect tab.is_disabled("Use this list")
}
