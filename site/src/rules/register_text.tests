fn listed_in(text: Str) -> List<Text> {
  parse(text, ["Ben Ito"]).register.apartments.map(apartment => apartment.words())
}

test "commas, semicolons and tabs all work, with or without headings" {
  for text in [
    "1A,\"Ortega, Ana\",40\n\n1B, ben ito ,60,\n",
    "Lot;Owner;Share of 100\r\n1A;Ortega, Ana;40\r\n1B;Ben Ito;60\r\n;;\r\n",
    "1A\tOrtega, Ana\t40\n1B\tBEN ITO\t60",
  ] {
    expect listed_in(text) == ["1A (Ortega, Ana, share 40)", "1B (Ben Ito, share 60)"]
  }
}

test "an owner who is spelled in two ways is one person" {
  expect parse("1,Ana,1\n2,ANA,2", []).register.owners() == ["Ana"]
}

test "a bad line is named, and never skipped" {
  expect listed_in("1A,Ana,12.5") fails BadLine { number: 1, .. }
  expect listed_in("1A,Ana,forty") fails BadLine { number: 1, .. }
  expect listed_in("Shop,Ana,-4") fails BadLine { number: 1, .. }
  expect listed_in("1A,Ana,1,200") fails BadLine { number: 1, .. }
  expect listed_in("1A,Ana,4\n\n1B,,5") fails BadLine { number: 3, .. }
  expect listed_in("1A,Ana,4\n1a,Ben,5") fails BadLine {
    number: 2,
    reason: "apartment 1a is listed twice",
  }
}

test "no text makes the reader panic" (text: Text) {
  _ = parse(text, []) catch _ { return }
}

test "an unseen character doesn't let an apartment be listed twice" {
  expect listed_in("3A,Ana,40\n3A\u{200b},Ana,40") fails BadLine { number: 2, .. }
}

test "an owner is one person, whichever kind of space her name has" {
  expect parse("1,山田 花子,40\n2,山田\u{3000}花子,40", []).register.owners() == ["山田 花子"]
}

test "a first apartment with no digit in its label isn't taken for headings" {
  expect listed_in("A,Ana,+40\nB,Cy,+60") == ["A (Ana, share 40)", "B (Cy, share 60)"]
  expect listed_in("Shop,Ana,'40\n1,Cy,60") fails BadLine { number: 1, .. }
}

fn last_label_in(text: Str) -> Text {
  imported = parse(text, []) catch _ { return "refused" }
  imported.register.apartments.last()?.label else "skipped"
}

test "a line whose share looks like a number fares the same at the top as further down" {
  sign = each("", "+", "-", ".", "'", "(", "~", "=", "€", "−", "\u{200e}")
  line = "Shop;Ana;{sign}{each("40", "４０", "٤٠", "40 shares", "40/1000")}"
  expect last_label_in(line) == last_label_in("1;Cy;60\n{line}")
}

expect begins_with_digit(each("21", "0", "9b", "3 A", "２１"))
expect not begins_with_digit(each("", "Ana", "B7", "Émile 2"))

test "an import's headings are recognized, even with a number in them" {
  heading = each("Share", "Tantièmes /1000", "%", "‰", "# of shares", "(share of 100)", "持分")
  expect parse("Lot;Owner;{heading}\n1;Cy;60", []).headings == ["Lot", "Owner", heading]
}

type Writing = plain | quoted | with_separator | with_quotes | on_two_lines
type Layout { separator: Text, line_end: Text }

fn Layout.cell(self, word: Str, writing: Writing) -> Text {
  match writing {
    :plain => word
    :quoted => "\"{word}\""
    :with_separator => "\"{word}{@separator} rear\""
    :with_quotes => "\"{word} \"\"B\"\"\""
    :on_two_lines => "\"{word}{@line_end}rear\""
  }
}

fn Layout.list(self, rows: [List<Text>]) -> Text {
  rows.map(cells => cells.join(@separator)).join(@line_end)
}

fn any_separator() -> Text { each(",", ";", "\t", "|") }

fn any_writing() -> Writing { Writing.all[each(0..Writing.all.size)] }

fn shares_in(text: Str) -> List<Int>? {
  imported = parse(text, []) catch _ { return none }
  imported.register.apartments.map(apartment => Int(apartment.share))
}

test "no apartment's line is folded into another's, whichever cells are ditto marks" {
  layout = Layout { separator: any_separator(), line_end: each("\n", "\r\n", "\r") }
  owner = layout.cell("Ana", any_writing())

  // Each bit stands for one of the nine cells.
  for dittos in 0..512 {
    var rows = List.filled_by<List<Text>>(3, row => ["A{row}", owner, "{row + 1}"])
    for cell in 0..9 {
      if (dittos >> cell) & 1 == 1 { rows[cell / 3][cell % 3] = "\"" }
    }

    shares = shares_in(layout.list(rows)) else {
      expect dittos != 0
      continue
    }

    // A line of nothing but dittos lists no apartment, and may pass for a blank one or for
    // headings.
    expect dittos == 0 or rows.any(cells => cells.all(cell => cell == "\""))
    listed = rows.filter(cells => cells[0] != "\"" or cells[2] != "\"")
    expect shares.map(share => "{share}") == listed.map(cells => cells[2])
  }
}

fn refused_at(text: Str) -> Int? {
  _ = parse(text, []) catch bad_line { return bad_line.number }
  none
}

test "a ditto for an owner is refused at its own line, whatever is quoted before or after it" {
  layout = Layout { separator: any_separator(), line_end: each("\n", "\r\n") }
  (before, after) = (any_writing(), any_writing())
  text = layout.list([
    ["1", layout.cell("Ana", before), "10"],
    [layout.cell("2", before), "\"", "15"],
    ["3", layout.cell("Cy", after), "14"],
    ["4", each("Dov", "\"", "\" "), "25"],
  ])

  expect refused_at(text) == if before is :on_two_lines { 4 } else { 2 }
}

test "a cell that runs on is named as the cause only if the rest of the list can be read" {
  expect parse("1,Ana,10\n2,\",15\n3,\",14", []) fails BadLine {
    number: 2,
    reason: "a quotation mark is out of place, or a quoted cell takes in the next line",
  }

  unreadable = each("1,Ana,10\n2,\",15\n3,Cy,14", "1,Ana,10\n2,\",15\n3,\",14\n4,\",25")
  expect parse(unreadable, []) fails BadLine {
    number: 2,
    reason: "a quotation mark is out of place",
  }
}

test "only a digit from 0 to 9 in its label keeps a first line from being headings" {
  expect parse("B2,Ana,n/a\n1,Cy,60", []) fails BadLine { number: 1, .. }
  label = each("Ｂ２", "شقة ٤")
  expect parse("{label},Ana,n/a\n1,Cy,60", []).headings == [label, "Ana", "n/a"]
}
