import test_tabs { BrowserTab, css, open_tab, role }

pub fn open_sample() -> BrowserTab {
  tab = open_tab("/")
  tab.click("Try a sample meeting")
  tab
}

pub fn verdict(tab: BrowserTab) -> Text { tab.texts(css(".gauge .verdict")).join("|") }

pub fn legend(tab: BrowserTab) -> List<Text> { tab.texts(css(".gauge .legend li")) }

// The line under a person's name.
pub fn standing(tab: BrowserTab, name: Str) -> Text {
  position = tab.texts(css(".who strong")).find_where(shown => shown == name)
    else panic("that person isn't listed")
  tab.texts(css(".who small"))[position]
}

pub fn leave(tab: BrowserTab, name: Str) {
  tab.click("Leave: {name}")
  tab.click("Just leave")
}

pub fn hand_over(tab: BrowserTab, leaver: Str, receiver: Str) {
  tab.click("Leave: {leaver}")
  tab.type("Hand the votes to", receiver)
  tab.press("enter")
  tab.click("Hand over and leave")
}

// Ana carries 153 shares, Dev 86, Elena 94, Jonas 50, Liam 64 and Priya 58, which makes 505.
pub fn open_quorate_sample() -> BrowserTab {
  tab = open_sample()
  tab.click("Check in Elena Rossi")
  tab
}

pub fn go_to(tab: BrowserTab, screen: Str) { tab.click(role(:tab, screen)) }

pub fn open_vote(tab: BrowserTab, motion: Str, majority: Str) {
  go_to(tab, "Vote")
  tab.type("Motion", motion)
  tab.click(majority)
  tab.click("Open the vote")
}

pub fn open_building(list: Str, browser: Str = "tab") -> BrowserTab {
  tab = open_tab("/", browser: browser)
  tab.type("Your building's name", "Elm House")
  tab.press("enter")
  tab.click("Import a list")
  tab.type("Apartment, owner, share", list)
  tab.click("Use this list")
  go_to(tab, "Door")
  tab
}

// Some of these labels and names are inside others. Only Ben Cole is in the room.
pub fn open_lookalikes() -> BrowserTab {
  tab = open_building("""
    1,Zoe Quinn,10
    2,Yuri Pak,20
    3,Ben Cole,15
    4,Mary Lee,5
    10,Ana Ruiz,30
    12,Dov Stern,12
    13,Eva Holm,5
    14,Anne-Mary Lee,3
    """)
  tab.click("Check in Ben Cole")
  tab
}

// "21" and "B1" are each part of one label, and no apartment. Only Ben Cole is in the room.
pub fn open_three_digits() -> BrowserTab {
  tab = open_building("""
    101,Zoe Quinn,10
    102,Sean O'Neil,20
    121,Dov Stern,30
    201,Ben Cole,15
    202,Eva Holm,20
    B12,Lia D’Amico,5
    """)
  tab.click("Check in Ben Cole")
  tab
}

pub fn record_slip(tab: BrowserTab, owner: Str, proxy: Str, instructions: [Str] = []) {
  tab.click(css("button", showing: "Proxy slips"))
  tab.type("Absent owner", owner)
  type_and_press(tab, "Proxy", proxy, "tab")
  for instruction in instructions { tab.click(instruction) }
  tab.click("Record slip")
  tab.click("Close")
}

pub fn type_and_press(tab: BrowserTab, field: Str, text: Str, key: Str) {
  tab.type(field, text)
  tab.press(key)
}

pub fn add_items(tab: BrowserTab, motions: Str, majority: Str) {
  go_to(tab, "Agenda")
  tab.click("Add items")
  tab.type("Motions, one per line", motions)
  tab.type("Majority", majority)
  tab.click(css("dialog .primary"))
}

pub fn change_item(tab: BrowserTab, number: Int, change: Str) {
  go_to(tab, "Agenda")
  tab.click("Change item {number}")
  tab.click(change)
}

pub fn agenda_of(tab: BrowserTab) -> List<Text> {
  go_to(tab, "Agenda")
  tab.texts(css(".item strong"))
}

pub const seven_apartments = """
  1,Ana Ruiz,10
  2,Ben Cole,15
  3,Cy Dorn,14
  4,Dov Stern,25
  5,Eva Holm,12
  6,Finn Ward,18
  G1,Cy Dorn,6
  """

// Nobody is in the room, and there are no slips.
pub fn open_three_items() -> BrowserTab {
  tab = open_building(seven_apartments)
  add_items(tab, "Approve the accounts", "Simple majority")
  add_items(tab, "Repair the roof", "Two thirds")
  add_items(tab, "Paint the hall", "Simple majority")
  tab
}

pub fn open_item(tab: BrowserTab, number: Int) {
  go_to(tab, "Vote")
  tab.click("Open item {number}")
}

pub fn check_in(tab: BrowserTab, name: Str) {
  go_to(tab, "Door")
  tab.click("Check in {name}")
}

// For a vote that has every hand. Returns the result that's announced.
pub fn close_vote(tab: BrowserTab) -> ignorable Text {
  tab.click("Close the vote")
  outcome = tab.texts(css(".outcome")).join("|")
  tab.click("Done")
  outcome
}

// Where each of the agenda's cases starts. Only Ana and Ben are in the room.
pub fn open_three_slips() -> BrowserTab {
  tab = open_three_items()
  for name in ["Ana Ruiz", "Ben Cole"] { check_in(tab, name) }
  record_slip(tab, "Cy Dorn", "Ben Cole", instructions: ["Item 1: Against", "Item 2: For"])
  record_slip(tab, "Dov Stern", "Ben Cole", instructions: ["Item 1: Against"])
  record_slip(tab, "Eva Holm", "Gus Hale", instructions: ["Every item: For"])
  tab
}

pub fn open_slips(tab: BrowserTab) {
  go_to(tab, "Door")
  tab.click(css("button", showing: "Proxy slips"))
}

// What each slip on file says, in the order of the owners' names.
pub fn instructions_on_file(tab: BrowserTab) -> List<Text> {
  open_slips(tab)
  said = tab.texts(css(".slips .says"))
  tab.click("Close")
  said
}

pub fn correct(tab: BrowserTab, owner: Str, instruction: Str) {
  open_slips(tab)
  tab.click("Instructions from {owner}")
  tab.click(in_correction(instruction))
  tab.click("Save")
  tab.click("Close")
}

pub fn in_correction(instruction: Str) -> Text {
  css("[role=alertdialog] [aria-label='{instruction}']")
}

// Ana is in the room with 10 shares, Finn with 18, and Ben with 60, counting Cy's and Dov's slips.
pub fn open_two_slips() -> BrowserTab {
  tab = open_building(seven_apartments)
  for owner in ["Cy Dorn", "Dov Stern"] { record_slip(tab, owner, "Ben Cole") }
  for name in ["Ana Ruiz", "Ben Cole", "Finn Ward"] { check_in(tab, name) }
  tab
}

// Where each of the cases on marks starts.
pub fn open_hall_vote() -> BrowserTab {
  tab = open_two_slips()
  open_vote(tab, "Paint the hall", "Simple majority")
  tab
}

pub fn mark_apartment(tab: BrowserTab, label: Str, choice: Str) {
  tab.click("Mark apartment {label}")
  tab.click(css("[role=menu] button", text: choice))
}

pub fn paste_list(tab: BrowserTab, list: Str) {
  go_to(tab, "Building")
  tab.click("Import a list")
  tab.type("Apartment, owner, share", list)
}

pub fn notices(tab: BrowserTab) -> List<Text> {
  tab.texts(css("[data-kind]")).map(notice => notice.replace(" ×", ""))
}
