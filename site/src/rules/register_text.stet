// Reads a register from cells that were pasted from a spreadsheet, or from a CSV file.
import csv
import unicode
import ./comparing { closest, key_of, tidy }
import ./register { Apartment, Name, Register, Share }

const stray_quote = "a quotation mark is out of place"

pub data BadLine { number: Int, reason: Text }

// `headings` has the cells of a first line that was skipped.
pub data Imported { register: Register, headings: List<Text>? }

// Owners are spelled as they are among the known names, or else as they first appear.
pub fn parse(text: Str, known: [Name]) -> Imported fails BadLine {
  claim if succeeds { register.has_no_lookalikes(result.register.apartments) }

  // Grouped by key, so that a long list doesn't compare each owner with every other.
  var spellings = Map<Text, List<Name>>()
  for name in known { spellings.get_or_insert(key_of(name), []).push(name) }

  var listed = Register(), headings: List<Text>? = none
  for position, (number, cells) in filled_rows(text) {
    if position == 0 and is_headings(cells) {
      headings = cells
      continue
    }

    typed = apartment_in(cells, number)
    alike = spellings.get_or_insert(key_of(typed.owner), [typed.owner])
    owner = closest(alike, typed.owner) else panic("names with one key are the same text")
    listed.add(Apartment { ..typed, owner }) catch _ {
      fail BadLine { number, reason: "apartment {typed.label} is listed twice" }
    }
  }

  Imported { register: listed, headings }
}

// The rows that have something in them, with their line numbers.
fn filled_rows(text: Str) -> List<(Int, List<Text>)> fails BadLine {
  separator = csv.guess_separator(text)
  repaired = csv.repair(text, separator, leniency: csv.Leniency { quotes: :allow_bare })
  run_on = run_on_line(repaired, separator)
  var reader = csv.reader(repaired, separator), rows = List<(Int, List<Text>)>()
  loop {
    has_row = reader.next() catch problem {
      // A cell that has run on is only noticed at the next quotation mark, which may be a good one.
      number = min(problem.line, run_on else problem.line)
      fail BadLine { number, reason: stray_quote }
    }

    if not has_row { break }

    var cells = reader.row.map(cell => tidy(cell))
    while cells.last() == "" { _ = cells.pop() }
    if not cells.is_empty() { rows.push((reader.line, cells)) }
  }

  if run_on is some(number) {
    fail BadLine { number, reason: "{stray_quote}, or a quoted cell takes in the next line" }
  }

  rows
}

// The first line to begin a quoted cell that has both a line break and the separator in it. Such a
// cell may have swallowed an apartment, as it does if its quotation marks are really ditto marks.
fn run_on_line(strict_csv: Str, separator: csv.Separator) -> Int? {
  var line = 1, is_quoted = false
  for part in strict_csv.replace("\"\"", "").split('"') {
    if is_quoted and part.has(separator) and (part.has('\n') or part.has('\r')) { return line }
    line += part.bytes.count(byte => byte == '\n')
    is_quoted = not is_quoted
  }

  none
}

// A first row that could be an apartment with a mistyped share mustn't be skipped as headings.
fn is_headings(cells: [Text]) -> Bool {
  [label, _, share] = cells else return false
  bare = unicode.trim_where(share, it => not unicode.is_letter(it) and not unicode.is_digit(it))
  is_number = begins_with_digit(bare) or share[0] is '-' | '.'
  not is_number and not label.bytes.any(byte => byte.is_digit())
}

fn begins_with_digit(text: Str) -> Bool {
  not unicode.split_prefix_where(text, unicode.is_digit).0.is_empty()
}

fn apartment_in(cells: [Text], number: Int) -> Apartment fails BadLine {
  [label, owner, typed_share] = cells
    else fail BadLine { number, reason: "it needs just an apartment, an owner and a share" }
  if label.is_empty() or owner.is_empty() {
    fail BadLine { number, reason: "the apartment or its owner is missing" }
  }

  share = share_in(typed_share) else fail BadLine {
    number,
    reason: "“{typed_share}” isn't a whole number from 1 to a billion, in plain digits",
  }

  Apartment { label, owner, share }
}

fn share_in(text: Str) -> Share? { Share.of(try text.to_int()) }
