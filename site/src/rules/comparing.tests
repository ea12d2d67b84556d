expect has_digit(each("21", "B1", "Flat 3 rear", "\u{200e}7", "Ｂ２", "شقة ٤"))
expect not has_digit(each("", "Ana", "Louis XIV", "一郎"))

// Unicode has no space or unseen character beyond these.
fn characters_where(is_wanted: fn(Char) -> Bool) -> List<Char> {
  List.filled_by(0xe1000, code => code).filter_map(code => Char.of(code)).filter(is_wanted)
}

test "every kind of space is just a space" {
  for space in characters_where(it => it.is_space()) {
    padded = "{space}Ana{space}{space}Ruiz{space}"
    expect tidy(padded) == "Ana Ruiz" and is_same_text(padded, "ana ruiz")
    expect not is_same_text("1{space}2", "12")
  }
}

test "no unseen character tells two texts apart, or makes a name by itself" {
  for unseen in characters_where(unicode.is_default_ignorable) {
    expect is_same_text("{unseen}Le{unseen}\u{301}a {unseen} Ruiz{unseen}", "léa ruiz")
    expect not is_same_text("1{unseen}2", "1") and tidy(" {unseen} ") == ""
  }
}

// Some scripts need an unseen character to be drawn properly, so a name keeps its own.
expect tidy("علی\u{200c}زاده") == "علی\u{200c}زاده"
expect not is_same_text("Léa", "Lea")
expect not is_same_text("3 A", "3A") and not is_same_text("Işık", "IŞIK")
expect not is_same_text("O'Neil", each("ONeil", "O Neil", "O-Neil"))
