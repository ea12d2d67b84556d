import ./bylaws
import ./meeting { Meeting }
import ./register { Apartment, ListedTwice, Register }
import ./register_text

const apostrophes: List<Text> = ["'", "’", "‘", "ʼ"]

fn any_apostrophe() -> Text { apostrophes[each(0..apostrophes.size)] }

fn meeting_of(owners: [Text]) -> Meeting {
  var listed = Register()
  for position, owner in owners {
    listed.add(Apartment { label: "{position}", owner, share: 1 })
  }

  Meeting("Elm House", listed, bylaws.usual())
}

// Whom the text means at the door, in an apartment's form and in an import.
fn meanings(held: Meeting, typed: Str) -> List<Text> {
  imported = register_text.parse("1,{typed},1", people.names(held))
  [
    named(people.everyone(held), typed)?.name else "nobody",
    people.spelling(held, typed),
    imported.register.apartments[0].owner,
  ]
}

test "a name means the same person wherever it's typed, whichever apostrophes it has" {
  known = "D{any_apostrophe()}Arcy O'Neil"
  typed = "d{any_apostrophe()}arcy o{any_apostrophe()}neil"
  expect meanings(meeting_of(["Darcy ONeil", known]), typed) == [known, known, known]
}

test "a label is the same apartment, whichever apostrophe it has" {
  shop = Apartment { label: "L{any_apostrophe()}Atelier 2", owner: "Ana", share: 1 }
  typed = "l{any_apostrophe()}atelier 2"
  var listed = Register()
  listed.add(shop)
  expect listed.add(Apartment { ..shop, label: typed }) fails ListedTwice { .. }
  everyone = people.everyone(Meeting("Elm House", listed, bylaws.usual()))
  expect arrival(everyone, typed)?.name == "Ana"
}

test "saved people who differ only by an apostrophe are each reached by their own" {
  held = meeting_of(apostrophes.map(shape => "Sean O{shape}Neil"))
  shape = any_apostrophe()
  own = "Sean O{shape}Neil"
  expect meanings(held, each(own, " SEAN  o{shape}neil ")) == [own, own, own]
}

test "saved people who differ only by capitals are each reached by their own spelling" {
  own = each("Ana Ruiz", "ANA RUIZ")
  expect meanings(meeting_of(["Ana Ruiz", "ANA RUIZ"]), own) == [own, own, own]
}

// The text with something stray in it: unseen characters anywhere, or more space at each space.
fn with_strays(text: Str, kind: Int) -> Text {
  (gap, unseen) = [
    (" ", ""),
    ("  ", ""),
    ("\u{a0}", ""),
    ("\t\u{3000}", ""),
    (" \u{200b} ", ""),
    (" ", "\u{200b}"),
    (" ", "\u{ad}\u{200e}"),
    (" ", "\u{feff}\u{3164}"),
  ][kind]

  var spoiled = if kind == 0 { "" } else { copy gap }
  for letter in text.chars {
    spoiled.add(if letter == ' ' { gap } else { "{letter}{unseen}" })
  }

  spoiled
}

fn everyone_with_strays(kind: Int) -> List<Person> {
  var listed = Register()
  for share, (label, owner) in [
    ("1 a", "Ivy van Dam"), ("21 a", "Jan van Dam"), ("Old shop", "Léa"),
  ] {
    listed.add(Apartment {
      label: with_strays(label, kind),
      owner: with_strays(owner, kind),
      share: share + 1,
    })
  }

  people.everyone(Meeting("Elm House", listed, bylaws.usual()))
}

// Who is listed, whether Enter takes the first, and whom it checks in. People are told by share.
fn findings(everyone: [Person], typed: Str) -> (List<Int>, Bool, Int?) {
  found = suggest(everyone, everyone, typed)
  listed = found.people.map(person => person.shares())
  (listed, found.highlights_first, arrival(everyone, typed)?.shares())
}

test "strays in any part of a name or label, typed or listed, change nothing that's found" {
  (clean, spoiled) = (everyone_with_strays(0), everyone_with_strays(each(0..8)))
  typed_kind = each(0..8)
  for whole in ["jan van dam", "21 a", "old shop", "lea", "janvan"] {
    for start in 0..whole.size {
      for end in start..=whole.size {
        part = whole[start..end]
        expect findings(spoiled, with_strays(part, typed_kind)) == findings(clean, part)
      }
    }
  }
}

test "a space between two parts still counts" {
  everyone = everyone_with_strays(each(0..8))
  expect findings(everyone, "n van").0 == [2] and findings(everyone, "nvan").0 == []
}
