import test_tabs { BrowserTab, css }
import ../helpers {
  add_items, check_in, close_vote, go_to, hand_over, import_list, leave, lines_for, open_item,
  open_vote, record_slip,
}
import ../starts {
  open_building, open_quorate_sample, open_with_instructed_slips, open_with_overlapping_names,
}

with test_tabs

fn close_with(tab: BrowserTab, dissenter: Str) {
  go_to(tab, "Vote")
  tab.click("{dissenter}: Against")
  tab.click("Everyone else: For")
  close_vote(tab)
}

// Ruth arrives during the first vote. Ana then hands over, and Priya walks out of the second.
fn hold_two_votes() -> BrowserTab {
  tab = open_quorate_sample()
  open_vote(tab, "Roof", "Simple majority")
  check_in(tab, "Ruth Adler")
  close_with(tab, "Ana Ortega")
  go_to(tab, "Door")
  hand_over(tab, "Ana Ortega", "Dev Patel")
  open_vote(tab, "Bikes, indoors", "Two thirds")
  go_to(tab, "Door")
  leave(tab, "Priya Nair")
  close_with(tab, "Dev Patel")
  go_to(tab, "Minutes")
  tab
}

test "the minutes say who represented each apartment at every vote" {
  tab = hold_two_votes()
  expect tab.count(css("tbody tr")) == 40
  expect tab.texts(css(".result h3 :first-child")) == ["Vote 1: Roof", "Vote 2: Bikes, indoors"]
  expect tab.texts(css(".result > p"))[0].ends_with("for or against (505), and it had 352.")
  expect tab.texts(css(".legend b"))
    == ["352", "153", "0", "0", "495", "293", "154", "0", "0", "553"]
  expect tab.texts(css(".result .badge")) == ["Carried", "Not valid"]
  expect lines_for(tab, "6A")
    == ["Ruth Adler|85|Ana Ortega|Proxy|Against", "Ruth Adler|85|Ruth Adler|Owner|For"]
  expect lines_for(tab, "2C")[1] == "Greta Lindqvist|30|Dev Patel|Substitute for Ana Ortega|Against"
  expect lines_for(tab, "5C")[1]
    == "Priya Nair|58|Nobody: Priya Nair left without voting||Not represented"
  expect lines_for(tab, "4C")[0] == "Noor Rahman|70|Nobody||Not represented"
  expect tab.texts(css(".journal span"))[10..14] == [
    "A vote opened on “Roof”",
    "Ruth Adler arrived, and took back the proxy from Ana Ortega",
    "The vote closed",
    "Ana Ortega left, handing over to Dev Patel",
  ]
}

test "the spreadsheet says who represented each apartment at every vote" {
  tab = hold_two_votes()
  tab.click("Spreadsheet")
  sheet = tab.downloads()[0].text()
  expect sheet.lines().size == 41
  expect sheet.lines()[19] == "1,Roof,Carried,6A,Ruth Adler,85,Ana Ortega,Proxy,Against,,"
  expect sheet.lines()[39] == `2,"Bikes, indoors",Not valid,6A,Ruth Adler,85,Ruth Adler,Owner,For,,`
}

test "the record says what was counted by instruction, and an invalid vote decides no item" {
  tab = open_with_instructed_slips()
  open_item(tab, 2)
  close_with(tab, "Ben Cole")
  open_item(tab, 1)
  go_to(tab, "Door")
  for name in ["Ana Ruiz", "Ben Cole"] { leave(tab, name) }
  go_to(tab, "Vote")
  close_vote(tab)
  go_to(tab, "Minutes")
  expect tab.texts(css(".result h3 :first-child"))
    == ["Vote 1, on item 2: Repair the roof", "Vote 2, on item 1: Approve the accounts"]
  expect lines_for(tab, "4") == [
    "Dov Stern|25|Ben Cole|Proxy|Against",
    "Dov Stern|25|Ben Cole|Proxy|Against, by instruction",
  ]
  expect lines_for(tab, "5")[0] == "Eva Holm|12|Nobody||Not represented"
  expect tab.texts(css(".undecided li"))
    == ["Item 1: Approve the accounts", "Item 3: Paint the hall"]

  tab.click("Spreadsheet")
  sheet = tab.downloads()[0].text().lines()
  expect sheet[0].ends_with(",As,Counted as,Item,Instructed")
  expect sheet[3] == "1,Repair the roof,Rejected,3,Cy Dorn,14,Ben Cole,Proxy,For,2,Yes"
  expect sheet[5] == "1,Repair the roof,Rejected,5,Eva Holm,12,Nobody,,Not represented,2,"
}

test "a vote that's still open isn't in the minutes" {
  tab = open_quorate_sample()
  open_vote(tab, "Roof", "Simple majority")
  go_to(tab, "Minutes")
  expect tab.is_visible("The vote on “Roof” is still open, and isn't recorded here.")
  expect tab.count(css(".result")) == 0 and tab.is_disabled("Spreadsheet")
  expect tab.texts(css(".summary")) == ["20 apartments · 1,000 shares"]
}

test "a large building's minutes have every apartment" {
  set_time_limit(300s)
  tab = open_quorate_sample()
  import_list(tab, List.filled_by(150, number => "{number},Ana Ortega,7").join("\n"))
  open_vote(tab, "Roof", "Unanimity")
  tab.click("Ana Ortega: For")
  close_vote(tab)
  go_to(tab, "Minutes")
  expect tab.count(css("tbody tr")) == 150 and tab.texts(css(".result .badge")) == ["Carried"]
}

test "a share has thousands commas in the minutes, and plain digits in the spreadsheet" {
  (digits, shown) = each(("1250", "1,250"), ("1000000000", "1,000,000,000"))
  tab = open_with_overlapping_names()
  go_to(tab, "Building")
  tab.click("Change 3")
  tab.click("Edit the apartment")
  tab.type("Share, as a whole number", digits)
  tab.click("Save")
  open_vote(tab, "Roof", "Simple majority")
  tab.click("Ben Cole: For")
  close_vote(tab)
  go_to(tab, "Minutes")
  expect lines_for(tab, "3") == ["Ben Cole|{shown}|Ben Cole|Owner|For"]
  tab.click("Spreadsheet")
  expect tab.downloads()[0].text().lines()[3]
    == "1,Roof,Carried,3,Ben Cole,{digits},Ben Cole,Owner,For,,"
}

test "saving a form as it was doesn't put a change in the journal" {
  tab = open_quorate_sample()
  open_vote(tab, "Roof", "Simple majority")
  close_with(tab, "Ana Ortega")
  go_to(tab, "Building")
  for button in ["Edit Quorum", "Save", "Change 1A", "Edit the apartment", "Save"] {
    tab.click(button)
  }

  go_to(tab, "Minutes")
  expect tab.texts(css(".journal span"))[11..] == ["The vote closed"]
}

// The pixels between a sheet's margins.
const a4_width = 718
const letter_width = 740

fn print_a_vote(tab: BrowserTab, width: Int) {
  open_vote(tab, "Roof", "Simple majority")
  tab.click("Everyone else: For")
  close_vote(tab)
  print_minutes(tab, width)
}

fn print_minutes(tab: BrowserTab, width: Int) {
  go_to(tab, "Minutes")
  tab.resize(width, 1000)
  tab.set_printing(true)
}

fn fits_the_page(tab: BrowserTab, width: Int) -> Bool {
  printed = tab.bounding_box(css("table"))
  printed.x >= 0.0
    and printed.x + printed.width <= F64(width)
    and not tab.overflows_horizontally(css("html, th, td"))
}

// A line may end after each of these.
fn pieces_of(text: Str) -> List<Text> { text.replace("-", "- ").words().list().map(it => "{it}") }

// How wide each piece of these texts is in print, found by printing it as a label on a wide sheet.
// A number in front keeps the labels apart, and the first label has nothing else.
fn printed_widths(texts: [Text]) -> Map<Text, F64> {
  pieces = Set.of([""] + texts.flat_map(text => pieces_of(text))).keys()
  list = List.filled_by(pieces.size, position => "{position + 200}{pieces[position]}\tAna\t1")
  tab = open_building(list.join("\n"), browser: "ruler")
  tab.click("Check in Ana")
  print_a_vote(tab, 1000)
  boxes = tab.bounding_boxes(css("td:first-child span"))
  var widths = Map<Text, F64>()
  for position, piece in pieces { widths[piece] = boxes[position].width - boxes[0].width }
  widths
}

// A word has been broken if it's wider than the text that it's part of.
fn broken_words(tab: BrowserTab) -> List<Text> {
  target = css("td span:not(:empty), th button > span")
  (texts, boxes) = (tab.texts(target), tab.bounding_boxes(target))
  widths = printed_widths(texts)
  var broken = Set<Text>()
  for position, text in texts {
    for piece in pieces_of(text) {
      if widths[piece] > boxes[position].width + 0.5 { broken.add(piece) }
    }
  }

  broken.keys()
}

test "long names print whole on A4, in a table that fits" {
  set_time_limit(120s)
  tab = open_building("""
    1,Maria Guadalupe Fernandez de la Torre,40
    2,Riverside Residential Property Holdings Limited,30
    3,Alexandra Wojciechowska-Featherstonehaugh,20
    4,Ben Cole,10
    """)
  tab.click("Check in Maria Guadalupe Fernandez de la Torre")
  tab.click("Check in Alexandra Wojciechowska-Featherstonehaugh")
  record_slip(tab, "2", "1")
  print_a_vote(tab, a4_width)
  expect broken_words(tab) == []
  expect fits_the_page(tab, a4_width)
}

test "lines that were counted by instruction print whole, on either sheet" {
  set_time_limit(120s)
  width = each(a4_width, letter_width)
  maria = "Maria Guadalupe Fernandez de la Torre"
  tab = open_building("""
    1,{maria},40
    2,Riverside Residential Property Holdings Limited,1000000000
    3,Alexandra Wojciechowska-Featherstonehaugh,20
    4,Ben Cole,10
    """)
  add_items(tab, "Roof\n{"Llanfairpwllgwyngyll".repeat(9)}", "Two thirds")
  for name in [maria, "Alexandra Wojciechowska-Featherstonehaugh"] { check_in(tab, name) }
  record_slip(tab, "2", "3", instructions: ["Every item: Abstain"])
  hand_over(tab, "Alexandra Wojciechowska-Featherstonehaugh", maria)
  open_item(tab, 1)
  tab.click("Everyone else: For")
  close_vote(tab)
  print_minutes(tab, width)
  expect tab.is_visible("Abstained, by instruction")
  expect broken_words(tab) == []
  expect fits_the_page(tab, width)
}

// These are the columns whose words the manager chooses.
type FreeColumn = label | owner | represented_by | capacity

// Puts the word in those columns, with names of many words competing for the same room.
fn open_with_word(word: Str, columns: [FreeColumn], share: Int) -> BrowserTab {
  maria = "Maria Guadalupe Fernandez de la Torre"
  label = if columns.has(:label) { "{word} 1" } else { "Ground floor shop and cellar 1" }
  owner = if columns.has(:owner) { "{word} AG" } else { "Ben Cole" }
  proxy = if columns.has(:represented_by) { "{word} KG" } else { "Anne-Mary Lee" }
  leaver = if columns.has(:capacity) { "{word} SE" } else { "Riverside Lettings and Sales" }
  tab = open_building("{label},{owner},{share}\n2,{maria},30\n3,Holdings of the Old Mill,2\n4,Cy,1")
  record_slip(tab, owner, proxy)
  record_slip(tab, "3", leaver)
  for name in [maria, proxy, leaver] { tab.click("Check in {name}") }
  hand_over(tab, leaver, maria)
  tab
}

test "a long word that can fit prints whole, in any column and on either sheet" {
  set_time_limit(120s)
  (free_column, width) = each(
    (FreeColumn.label, a4_width),
    (FreeColumn.owner, letter_width),
    (FreeColumn.represented_by, a4_width),
    (FreeColumn.capacity, a4_width),
  )
  tab = open_with_word("Grundstücksverwaltungsgesellschaft", [free_column], 40)
  print_a_vote(tab, width)
  expect broken_words(tab) == []
  expect fits_the_page(tab, width)
}

test "a word that's too long for the sheet is the only one to break, and the table still fits" {
  set_time_limit(120s)
  word = "Llanfairpwllgwyngyll".repeat(6)
  columns: List<FreeColumn> = if each(false, true) { FreeColumn.all } else { [:owner] }
  tab = open_with_word(word, columns, 1_000_000_000)
  print_a_vote(tab, a4_width)
  expect broken_words(tab) == [word]
  expect fits_the_page(tab, a4_width)
}

test "ordinary names print on one line each" {
  set_time_limit(120s)
  others = List.filled_by(20, number => "{number}B,Ben and Mary Lee,40").join("\n")
  tab = open_building("1A,Ana de la Cruz y Paz,900\n{others}")
  tab.click("Check in Ana de la Cruz y Paz")
  print_a_vote(tab, a4_width)
  line_height = tab.bounding_boxes(css("td span"))[0].height
  expect tab.bounding_boxes(css("td span:not(:empty)")).all(box => box.height == line_height)
  expect fits_the_page(tab, a4_width)
}
