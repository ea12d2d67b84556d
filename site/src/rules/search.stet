// Whom a typed name or apartment means, and whom else to suggest for it.
import text_search
import ./comparing { closest, has_digit, is_same_text, without_strays }
import ./people { Person }

// The person who has this whole name, or else who owns the apartment with this whole label. Give it
// everyone in the meeting, since a text means the same person whether or not she can be chosen.
pub fn named(everyone: [Person], typed: Str) -> Person? {
  claim (result is none) == every person in everyone {
    not is_same_text(person.name, typed)
      and every apartment in person.owns { not is_same_text(apartment.label, typed) }
  }

  // A name wins over a label.
  claim if result is some(meant) {
    everyone.has(meant)
      and if any person in everyone { is_name_of(person, typed) } {
        is_name_of(meant, typed)
      } else {
        is_label_of(meant, typed)
      }
  }

  // A saved meeting may have lookalikes, and each is still reached by her own spelling.
  claim if any person in everyone { person.name == typed } { result?.name == typed }
  claim if result is some(meant) and any person in everyone { is_exact_label_of(person, typed) } {
    is_name_of(meant, typed) or is_exact_label_of(meant, typed)
  }

  if closest(everyone.map(person => person.name), typed) is some(name) {
    return everyone.first_where(person => person.name == name)
  }

  label = try closest(labels_of(everyone), typed)
  owner = try everyone.first_where(person => person.owns.any(owned => owned.label == label))
  prove is_same_text(label, typed)
  prove is_exact_label_of(owner, label)
  prove everyone.has(owner) and is_label_of(owner, typed)
  owner
}

fn labels_of(everyone: [Person]) -> List<Text> {
  claim every label in result {
    any person in everyone { is_exact_label_of(person, label) }
  }

  claim every person in everyone {
    every owned in person.owns { result.has(owned.label) }
  }

  everyone.flat_map(person => person.owns.map(owned => owned.label))
}

spec fn is_name_of(person: Person, typed: Str) -> Bool { is_same_text(person.name, typed) }

spec fn is_label_of(person: Person, typed: Str) -> Bool {
  any apartment in person.owns { is_same_text(apartment.label, typed) }
}

spec fn is_exact_label_of(person: Person, typed: Str) -> Bool {
  any apartment in person.owns { apartment.label == typed }
}

pub data Suggestions { people: List<Person>, highlights_first: Bool }

// Whom Enter takes, unless the manager moves to someone else.
spec fn Suggestions.highlighted(self) -> Person? {
  if @highlights_first { @people.first() } else { none }
}

// What to list for this text, in a place where only the eligible people can be chosen.
pub fn suggest(everyone: [Person], eligible: [Person], typed: Str) -> Suggestions {
  claim every person in result.people { eligible.has(person) }

  // A whole name or label never becomes another person.
  claim if named(everyone, typed) is some(meant) and result.highlighted() is some(taken) {
    taken == meant
  }

  // Wherever she can be chosen, she's first and Enter takes her.
  claim if named(everyone, typed) is some(meant) and eligible.has(meant) {
    result.highlighted() == meant
  }

  // Text with a digit never gives Enter anyone whose whole name or label it isn't.
  claim if has_digit(typed) and result.highlighted() is some(taken) {
    is_name_of(taken, typed) or is_label_of(taken, typed)
  }

  // Every other match can still be picked, and Enter takes the first if the text has no digit.
  claim every person in eligible { not is_match(person, typed) or result.people.has(person) }
  claim if named(everyone, typed) is none {
    result.highlights_first == not has_digit(typed)
      and result.people == eligible.filter(person => is_match(person, typed))
  }

  matches = eligible.filter(person => is_match(person, typed))
  meant = named(everyone, typed)
    else return Suggestions { people: matches, highlights_first: not has_digit(typed) }
  if not eligible.has(meant) {
    return Suggestions { people: matches, highlights_first: false }
  }

  others = matches.filter(person => person != meant)
  prove every person in matches { person == meant or others.has(person) }
  listed = [meant] + others
  prove every person in matches { listed.has(person) }
  Suggestions { people: listed, highlights_first: true }
}

// Whom Enter checks in, in the door's search.
pub fn arrival(everyone: [Person], typed: Str) -> Person? {
  // Text with a digit never checks in anyone whose whole name or label it isn't.
  claim if has_digit(typed) and result is some(taken) {
    is_name_of(taken, typed) or is_label_of(taken, typed)
  }

  // A whole name or label checks in that person, and other text with no digit its single match.
  claim if named(everyone, typed) is some(meant) { result == meant }
  claim if named(everyone, typed) is none and not has_digit(typed) {
    matches = everyone.filter(person => is_match(person, typed))
    result == if matches.size == 1 { matches.first() } else { none }
  }

  if named(everyone, typed) is some(meant) { return meant }
  if has_digit(typed) { return none }
  if everyone.filter(person => is_match(person, typed)) is [only] { only } else { none }
}

// Whether the text is any part of this person's name, or of the label of an apartment of hers.
fn is_match(person: Person, typed: Str) -> Bool {
  part = without_strays(typed)
  text_search.contains(without_strays(person.name), part)
    or person.owns.any(apartment => text_search.contains(without_strays(apartment.label), part))
}
