// The building's apartments, with their owners and shares.
import fields
import json { Json }
import unicode

// People are known by their names, so apartments with the same owner's name vote with one hand.
pub type Name = Text

// The upper limit keeps a building's total, times any denominator, far from overflowing.
pub type Share = Int where 1 <= it <= 1_000_000_000

pub data Apartment { key label: Text, owner: Name, share: Share }
pub Apartment is Json
pub Apartment is fields.Fields

pub fn Apartment.words(self) -> Text { "{@label} ({@owner}, share {@share})" }

pub data ListedTwice { label: Text }

pub spec fn has_no_repeats(apartments: [Apartment]) -> Bool {
  every later in 0..apartments.size {
    every earlier in 0..later { apartments[earlier].label != apartments[later].label }
  }
}

// No two labels are as alike as "3a" and "3A".
pub spec fn has_no_lookalikes(apartments: [Apartment]) -> Bool {
  every later in 0..apartments.size {
    every earlier in 0..later {
      not is_same_text(apartments[earlier].label, apartments[later].label)
    }
  }
}

pub type Register { pub readonly apartments: List<Apartment> }
  // allow(slow-guard): a building has hundreds of apartments, and not millions.
  claim has_no_repeats(@apartments)
  // This one is on the methods, since it's too slow to test whenever a saved meeting is read.
  claim every pub method {
    if has_no_lookalikes(old @apartments) { has_no_lookalikes(@apartments) }
  }

pub Register is Json

pub fn Register.new() -> Register { Register { apartments: [] } }

// A typed label or name, without stray spaces.
pub fn tidy(typed: Str) -> Text {
  unicode.words(typed).filter(word => not visible_part(word).is_empty()).join(" ")
}

// Pasted text often has characters that can't be seen, such as a zero-width space.
fn visible_part(text: Str) -> Text {
  unicode.split_where(text, unicode.is_default_ignorable).join("")
}

// Each name once, in the order in which they first appear.
pub fn distinct(names: [Name]) -> List<Name> {
  claim every name: Name { result.has(name) == names.has(name) }
  claim every later in 0..result.size {
    every earlier in 0..later { result[earlier] != result[later] }
  }

  Map.of(names, name => (name, true)).keys()
}

// Whether two labels or names differ only as "3a" and "3A " do, or as O'Neil and O’Neil do.
pub fn is_same_text(a: Str, b: Str) -> Bool { a == b or key_of(a) == key_of(b) }

pub fn key_of(text: Str) -> Text {
  key_keeping_apostrophes(text).replace("’", "'").replace("‘", "'").replace("ʼ", "'")
}

fn key_keeping_apostrophes(text: Str) -> Text { unicode.name_key(without_strays(text)) }

// For comparing, searching and sorting. What's saved is only tidied, since some scripts need an
// unseen character to be drawn properly.
pub fn without_strays(text: Str) -> Text { unicode.words(visible_part(text)).join(" ") }

// The known name or label that this text is a spelling of.
pub fn closest(known: [Text], typed: Str) -> Text? {
  claim (result is none) == every text in known { not is_same_text(text, typed) }
  claim if result is some(meant) { known.has(meant) and is_same_text(meant, typed) }

  // A saved meeting may have lookalikes, and each is still reached by her own spelling.
  claim if known.has(typed) { result == typed }

  // Her own apostrophes are enough for that, whatever the capitals and spaces.
  claim if any text in known {
    key_keeping_apostrophes(text) == key_keeping_apostrophes(typed)
  } {
    result is some(meant) and key_keeping_apostrophes(meant) == key_keeping_apostrophes(typed)
  }

  if known.has(typed) { return typed }
  key = key_of(typed)
  alike = known.filter(text => key_of(text) == key)
  alike.first_where(text => key_keeping_apostrophes(text) == key_keeping_apostrophes(typed))
    else alike.first()
}

pub fn has_digit(text: Str) -> Bool { text.chars.any(unicode.is_digit) }

pub fn begins_with_digit(text: Str) -> Bool {
  not unicode.split_prefix_where(text, unicode.is_digit).0.is_empty()
}

pub fn Register.add(edit self, apartment: Apartment) {
  claim fails == any other in old @apartments { is_same_text(other.label, apartment.label) }
  claim if fails { identical(self, old self) } else { @apartments == old @apartments + [apartment] }

  key = key_of(apartment.label)
  if @apartments.any(other => key_of(other.label) == key) {
    fail ListedTwice { label: apartment.label }
  }

  @apartments.push(apartment)
}

// Corrects the apartment that has this label, if there still is one.
pub fn Register.correct(edit self, label: Str, corrected: Apartment) {
  spec is_listed = any other in old @apartments { other.label == label }
  spec clashes = any other in old @apartments {
    other.label != label and is_same_text(other.label, corrected.label)
  }

  claim fails == (is_listed and clashes)
  claim if fails { identical(self, old self) }
  claim if succeeds {
    @apartments == (old @apartments).map(was => if was.label == label { corrected } else { was })
  }

  position = @apartments.find_where(other => other.label == label) else return
  if @apartments.any(other => other.label != label and is_same_text(other.label, corrected.label)) {
    fail ListedTwice { label: corrected.label }
  }

  @apartments[position] = corrected
}

pub fn Register.remove(edit self, label: Str) {
  claim every apartment: Apartment {
    @apartments.has(apartment) == (apartment.label != label and old @apartments.has(apartment))
  }

  position = @apartments.find_where(apartment => apartment.label == label) else return
  _ = @apartments.remove(position)
}

pub fn Register.respell(edit self, name: Str, corrected: Str) {
  claim @apartments.size == old @apartments.size
  claim every position, was in old @apartments {
    @apartments[position]
      == if was.owner == name { Apartment { ..was, owner: corrected } } else { was }
  }

  for edit apartment in @apartments {
    if apartment.owner == name { apartment.owner = corrected }
  }
}

pub fn Register.total(self) -> Int { @apartments.sum(apartment => apartment.share) }

pub fn Register.is_owner(self, name: Str) -> Bool {
  @apartments.any(apartment => apartment.owner == name)
}

pub fn Register.owners(self) -> List<Name> {
  claim every name: Name {
    result.has(name) == any apartment in @apartments { apartment.owner == name }
  }

  distinct(@apartments.map(apartment => apartment.owner))
}
