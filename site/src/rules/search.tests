import ./bylaws
import ./meeting { Meeting }
import ./register { Apartment, ListedTwice, Register }
import ./register_text

const apostrophes: List<Text> = ["'", "’", "‘", "ʼ"]

fn any_apostrophe() -> Text { apostrophes[each(0..apostrophes.size)] }

fn meeting_of(owners: [Text]) -> Meeting {
  var listed = Register()
  for position, owner in owners {
    listed.add(Apartment { label: "{position}", owner, share: 1 })
  }

  Meeting("Elm House", listed, bylaws.usual())
}

// Whom the text means at the door, in an apartment's form and in an import.
fn meanings(held: Meeting, typed: Str) -> List<Text> {
  imported = register_text.parse("1,{typed},1", people.names(held))
  [
    named(people.everyone(held), typed)?.name else "nobody",
    people.spelling(held, typed),
    imported.register.apartments[0].owner,
  ]
}

test "a name means the same person wherever it's typed, whichever apostrophes it has" {
  known = "D{any_apostrophe()}Arcy O'Neil"
  typed = "d{any_apostrophe()}arcy o{any_apostrophe()}neil"
  expect meanings(meeting_of(["Darcy ONeil", known]), typed) == [known, known, known]
}

test "a label is the same apartment, whichever apostrophe it has" {
  shop = Apartment { label: "L{any_apostrophe()}Atelier 2", owner: "Ana", share: 1 }
  typed = "l{any_apostrophe()}atelier 2"
  var listed = Register()
  listed.add(shop)
  expect listed.add(Apartment { ..shop, label: typed }) fails ListedTwice { .. }
  everyone = people.everyone(Meeting("Elm House", listed, bylaws.usual()))
  expect arrival(everyone, typed)?.name == "Ana"
}

test "saved people who differ only by an apostrophe are each reached by their own" {
  held = meeting_of(apostrophes.map(mark => "Sean O{mark}Neil"))
  mark = any_apostrophe()
  own = "Sean O{mark}Neil"
  expect meanings(held, each(own, " SEAN  o{mark}neil ")) == [own, own, own]
}

test "saved people who differ only by capitals are each reached by their own spelling" {
  own = each("Ana Ruiz", "ANA RUIZ")
  expect meanings(meeting_of(["Ana Ruiz", "ANA RUIZ"]), own) == [own, own, own]
}
