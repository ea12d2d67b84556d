// Tidying and comparing the text that people type: names, labels, motions and majorities' names.
//
// - To save or show a text, `tidy` it.
// - To ask whether two whole texts mean the same, use `is_same_text`, or among many, `key_of`.
// - To search for part of a text, or to sort texts, take each `without_strays`.
import unicode

expect tidy(" Sean  O’Ne\u{200b}il ") == "Sean O’Ne\u{200b}il"
expect without_strays(" Sean  O’Ne\u{200b}il ") == "Sean O’Neil"
expect key_of(" Sean  O’Ne\u{200b}il ") == "sean o'neil"

// Drops stray spaces. A word keeps its unseen characters, since some scripts need one to be drawn
// properly.
pub fn tidy(typed: Str) -> Text {
  unicode.words(typed).filter(word => not visible_part(word).is_empty()).join(" ")
}

// Drops stray spaces and every unseen character, so what it gives is never saved.
pub fn without_strays(text: Str) -> Text { unicode.words(visible_part(text)).join(" ") }

// Pasted text often has characters that can't be seen, such as a zero-width space.
fn visible_part(text: Str) -> Text {
  unicode.split_where(text, unicode.is_default_ignorable).join("")
}

// Whether two texts differ only as "3a" and "3A " do, or as O'Neil and O’Neil do.
pub fn is_same_text(a: Str, b: Str) -> Bool { a == b or key_of(a) == key_of(b) }

// Texts are the same just when their keys are equal. A key is never saved or shown.
pub fn key_of(text: Str) -> Text {
  key_keeping_apostrophes(text).replace("’", "'").replace("‘", "'").replace("ʼ", "'")
}

fn key_keeping_apostrophes(text: Str) -> Text { unicode.name_key(without_strays(text)) }

// The known name or label that this text is a spelling of.
pub fn closest(known: [Text], typed: Str) -> Text? {
  claim (result is none) == every text in known { not is_same_text(text, typed) }
  claim if result is some(meant) { known.has(meant) and is_same_text(meant, typed) }

  // A saved meeting may have lookalikes, and each is still reached by her own spelling.
  claim if known.has(typed) { result == typed }

  // Her own apostrophes are enough for that, whatever the capitals and spaces.
  claim if any text in known {
    key_keeping_apostrophes(text) == key_keeping_apostrophes(typed)
  } {
    result is some(meant) and key_keeping_apostrophes(meant) == key_keeping_apostrophes(typed)
  }

  if known.has(typed) { return typed }
  key = key_of(typed)
  alike = known.filter(text => key_of(text) == key)
  alike.first_where(text => key_keeping_apostrophes(text) == key_keeping_apostrophes(typed))
    else alike.first()
}

pub fn has_digit(text: Str) -> Bool { text.chars.any(unicode.is_digit) }
