// The building's apartments, with their owners and shares.
import fields
import json { Json }
import ./comparing { is_same_text, key_of }

// People are known by their names, so apartments with the same owner's name vote with one hand.
pub type Name = Text

// The upper limit keeps a building's total, times any denominator, far from overflowing.
pub type Share = Int where 1 <= it <= 1_000_000_000

pub data Apartment { key label: Text, owner: Name, share: Share }
pub Apartment is Json
pub Apartment is fields.Fields

pub fn Apartment.words(self) -> Text { "{@label} ({@owner}, share {@share})" }

pub data ListedTwice { label: Text }

pub spec fn has_no_repeats(apartments: [Apartment]) -> Bool {
  every later in 0..apartments.size {
    every earlier in 0..later { apartments[earlier].label != apartments[later].label }
  }
}

// No two labels are as alike as "3a" and "3A".
pub spec fn has_no_lookalikes(apartments: [Apartment]) -> Bool {
  every later in 0..apartments.size {
    every earlier in 0..later {
      not is_same_text(apartments[earlier].label, apartments[later].label)
    }
  }
}

pub type Register { pub readonly apartments: List<Apartment> }
  // allow(slow-guard): a building has hundreds of apartments, and not millions.
  claim has_no_repeats(@apartments)
  // This one is on the methods, since it's too slow to test whenever a saved meeting is read.
  claim every pub method {
    if has_no_lookalikes(old @apartments) { has_no_lookalikes(@apartments) }
  }

pub Register is Json

pub fn Register.new() -> Register { Register { apartments: [] } }

// Each name once, in the order in which they first appear.
pub fn distinct(names: [Name]) -> List<Name> {
  claim every name: Name { result.has(name) == names.has(name) }
  claim every later in 0..result.size {
    every earlier in 0..later { result[earlier] != result[later] }
  }

  Map.of(names, name => (name, true)).keys()
}

pub fn Register.add(edit self, apartment: Apartment) {
  claim fails == any other in old @apartments { is_same_text(other.label, apartment.label) }
  claim if fails { identical(self, old self) } else { @apartments == old @apartments + [apartment] }

  key = key_of(apartment.label)
  if @apartments.any(other => key_of(other.label) == key) {
    fail ListedTwice { label: apartment.label }
  }

  @apartments.push(apartment)
}

// Corrects the apartment that has this label, if there still is one.
pub fn Register.correct(edit self, label: Str, corrected: Apartment) {
  spec is_listed = any other in old @apartments { other.label == label }
  spec clashes = any other in old @apartments {
    other.label != label and is_same_text(other.label, corrected.label)
  }

  claim fails == (is_listed and clashes)
  claim if fails { identical(self, old self) }
  claim if succeeds {
    @apartments == (old @apartments).map(was => if was.label == label { corrected } else { was })
  }

  position = @apartments.find_where(other => other.label == label) else return
  if @apartments.any(other => other.label != label and is_same_text(other.label, corrected.label)) {
    fail ListedTwice { label: corrected.label }
  }

  @apartments[position] = corrected
}

pub fn Register.remove(edit self, label: Str) {
  claim every apartment: Apartment {
    @apartments.has(apartment) == (apartment.label != label and old @apartments.has(apartment))
  }

  position = @apartments.find_where(apartment => apartment.label == label) else return
  _ = @apartments.remove(position)
}

pub fn Register.respell(edit self, name: Str, corrected: Str) {
  claim @apartments.size == old @apartments.size
  claim every position, was in old @apartments {
    @apartments[position]
      == if was.owner == name { Apartment { ..was, owner: corrected } } else { was }
  }

  for edit apartment in @apartments {
    if apartment.owner == name { apartment.owner = corrected }
  }
}

pub fn Register.total(self) -> Int { @apartments.sum(apartment => apartment.share) }

pub fn Register.is_owner(self, name: Str) -> Bool {
  @apartments.any(apartment => apartment.owner == name)
}

pub fn Register.owners(self) -> List<Name> {
  claim every name: Name {
    result.has(name) == any apartment in @apartments { apartment.owner == name }
  }

  distinct(@apartments.map(apartment => apartment.owner))
}
