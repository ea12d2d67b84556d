fn three_apartments() -> Register {
  var register = Register()
  register.add(Apartment { label: "1A", owner: "Ana", share: 100 })
  register.add(Apartment { label: "1B", owner: "Ben", share: 20 })
  register.add(Apartment { label: "2A", owner: "Ana", share: 3 })
  register
}

test "an owner of two apartments is one person" {
  expect three_apartments().owners() == ["Ana", "Ben"]
  expect three_apartments().total() == 123
}

test "an apartment can't be listed twice, however it's typed" {
  var register = three_apartments()
  again = Apartment { label: "1a", owner: "Cy", share: 5 }
  expect register.add(again) fails ListedTwice { label: "1a" }
  expect register.correct("1B", again) fails ListedTwice { label: "1a" }
}

test "a correction keeps the apartment's place, and a removal takes its share away" {
  var register = three_apartments()
  register.correct("1B", Apartment { label: "1b", owner: "Cy", share: 50 })
  register.remove("1A")
  expect register.apartments.map(apartment => apartment.label) == ["1b", "2A"]
  expect register.total() == 53
}
