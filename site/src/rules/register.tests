fn three_apartments() -> Register {
  var register = Register()
  register.add(Apartment { label: "1A", owner: "Ana", share: 100 })
  register.add(Apartment { label: "1B", owner: "Ben", share: 20 })
  register.add(Apartment { label: "2A", owner: "Ana", share: 3 })
  register
}

test "an owner of two apartments is one person" {
  expect three_apartments().owners() == ["Ana", "Ben"]
  expect three_apartments().total() == 123
}

test "an apartment can't be listed twice, however it's typed" {
  var register = three_apartments()
  again = Apartment { label: "1a", owner: "Cy", share: 5 }
  expect register.add(again) fails ListedTwice { label: "1a" }
  expect register.correct("1B", again) fails ListedTwice { label: "1a" }
}

test "a correction keeps the apartment's place, and a removal takes its share away" {
  var register = three_apartments()
  register.correct("1B", Apartment { label: "1b", owner: "Cy", share: 50 })
  register.remove("1A")
  expect register.apartments.map(apartment => apartment.label) == ["1b", "2A"]
  expect register.total() == 53
}

expect begins_with_digit(each("21", "0", "9b", "3 A", "２１"))
expect not begins_with_digit(each("", "Ana", "B7", "Émile 2"))
expect has_digit(each("21", "B1", "Flat 3 rear", "\u{200e}7", "Ｂ２", "شقة ٤"))
expect not has_digit(each("", "Ana", "Louis XIV", "一郎"))

// Unicode has no space or unseen character beyond these.
fn characters_where(is_wanted: fn(Char) -> Bool) -> List<Char> {
  List.filled_by(0xe1000, code => code).filter_map(code => Char.of(code)).filter(is_wanted)
}

test "every kind of space is just a space" {
  for space in characters_where(it => it.is_space()) {
    padded = "{space}Ana{space}{space}Ruiz{space}"
    expect tidy(padded) == "Ana Ruiz" and is_same_text(padded, "ana ruiz")
    expect not is_same_text("1{space}2", "12")
  }
}

test "no unseen character tells two texts apart, or makes a name by itself" {
  for unseen in characters_where(unicode.is_default_ignorable) {
    expect is_same_text("{unseen}Le{unseen}\u{301}a {unseen} Ruiz{unseen}", "léa ruiz")
    expect not is_same_text("1{unseen}2", "1") and tidy(" {unseen} ") == ""
  }
}

// Some scripts need an unseen character to be drawn properly, so a name keeps its own.
expect tidy("علی\u{200c}زاده") == "علی\u{200c}زاده"
expect not is_same_text("Léa", "Lea")
expect not is_same_text("3 A", "3A") and not is_same_text("Işık", "IŞIK")
expect not is_same_text("O'Neil", each("ONeil", "O Neil", "O-Neil"))
