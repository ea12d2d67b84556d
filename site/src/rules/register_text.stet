// Reads a register from cells that were pasted from a spreadsheet, or from a CSV file.
import csv
import unicode
import ./comparing { closest, key_of, tidy }
import ./register { Apartment, Name, Register, Share }

const stray_quote = "a quotation mark is out of place"

pub data BadLine { number: Int, reason: Text }

// `headings` has the cells of a first line that was skipped.
pub data Imported { register: Register, headings: List<Text>? }

// Owners are spelled as they are among the known names, or else as they first appear.
pub fn parse(text: Str, known: [Name]) -> Imported fails BadLine {
  claim if succeeds { register.has_no_lookalikes(result.register.apartments) }

  // Grouped by key, so that a long list doesn't compare each owner with every other.
  var spellings = Map<Text, List<Name>>()
  for name in known { spellings.get_or_insert(key_of(name), []).push(name) }

  var listed = Register(), headings: List<Text>? = none
  for position, (number, cells) in filled_rows(text) {
    if position == 0 and is_headings(cells) {
      headings = cells
      continue
    }

    typed = apartment_in(cells, number)
    alike = spellings.get_or_insert(key_of(typed.owner), [typed.owner])
    owner = closest(alike, typed.owner) else panic("names with one key are the same text")
    listed.add(Apartment { ..typed, owner }) catch _ {
      fail BadLine { number, reason: "apartment {typed.label} is listed twice" }
    }
  }

  Imported { register: listed, headings }
}

// A line's number, and its cells.
type Row = (Int, List<Text>)

// The rows that have something in them.
fn filled_rows(text: Str) -> List<Row> fails BadLine {
  separator = csv.guess_separator(text)
  repaired = csv.repair(text, separator, leniency: csv.Leniency { quotes: :allow_bare })
  (rows, unreadable) = read_rows(repaired, separator)
  if quoting_fault(unreadable, run_on_line(repaired, separator)) is some(fault) { fail fault }
  rows
}

// It stops at a line that can't be read, and gives that line's number too.
fn read_rows(strict_csv: Str, separator: csv.Separator) -> (List<Row>, Int?) {
  var reader = csv.reader(strict_csv, separator), rows = List<Row>()
  loop {
    has_row = reader.next() catch problem { return (rows, problem.line) }
    if not has_row { return (rows, none) }

    var cells = reader.row.map(cell => tidy(cell))
    while cells.last() == "" { _ = cells.pop() }
    if not cells.is_empty() { rows.push((reader.line, cells)) }
  }
}

// The reader only notices a cell that has run on at the next quotation mark, which may be a good
// one, so the earlier of the two lines is named.
fn quoting_fault(unreadable: Int?, run_on: Int?) -> BadLine? {
  match (unreadable, run_on) {
    (none, none) => none
    (some(number), none) => BadLine { number, reason: stray_quote }
    (some(noticed), some(begun)) => BadLine { number: min(noticed, begun), reason: stray_quote }
    (none, some(number)) => BadLine {
      number,
      reason: "{stray_quote}, or a quoted cell takes in the next line",
    }
  }
}

// The first line to begin a quoted cell that has both a line break and the separator in it. Such a
// cell may have swallowed an apartment, as it does if its quotation marks are really ditto marks.
fn run_on_line(strict_csv: Str, separator: csv.Separator) -> Int? {
  var line = 1, is_quoted = false
  for part in strict_csv.replace("\"\"", "").split('"') {
    if is_quoted and part.has(separator) and (part.has('\n') or part.has('\r')) { return line }
    line += part.bytes.count(byte => byte == '\n')
    is_quoted = not is_quoted
  }

  none
}

// A first row that could be an apartment with a mistyped share mustn't be skipped as headings.
fn is_headings(cells: [Text]) -> Bool {
  [label, _, share] = cells else return false
  not looks_like_number(share) and not has_plain_digit(label)
}

// Such as "40 shares", "€40" or "-x". A digit further in won't do, as "Share of 100" is a heading.
fn looks_like_number(cell: Str) -> Bool {
  bare = unicode.trim_where(cell, it => not unicode.is_letter(it) and not unicode.is_digit(it))
  begins_with_digit(bare) or cell[0] is '-' | '.'
}

// Unlike `comparing.has_digit`, this knows only 0 to 9. Using that one would refuse a list whose
// first line, such as "Ｂ２,Ana,n/a", is skipped now.
fn has_plain_digit(text: Str) -> Bool { text.bytes.any(byte => byte.is_digit()) }

fn begins_with_digit(text: Str) -> Bool {
  not unicode.split_prefix_where(text, unicode.is_digit).0.is_empty()
}

fn apartment_in(cells: [Text], number: Int) -> Apartment fails BadLine {
  [label, owner, typed_share] = cells
    else fail BadLine { number, reason: "it needs just an apartment, an owner and a share" }
  if label.is_empty() or owner.is_empty() {
    fail BadLine { number, reason: "the apartment or its owner is missing" }
  }

  share = share_in(typed_share) else fail BadLine {
    number,
    reason: "“{typed_share}” isn't a whole number from 1 to a billion, in plain digits",
  }

  Apartment { label, owner, share }
}

fn share_in(text: Str) -> Share? { Share.of(try text.to_int()) }
