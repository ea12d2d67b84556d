// The taps and readings that the page's tests share. The meetings to start from are in
// starts.tests.
import test_tabs { BrowserTab, css, open_tab, role }

// ---- Any screen

pub fn go_to(tab: BrowserTab, screen: Str) { tab.click(role(:tab, screen)) }

pub fn type_and_press(tab: BrowserTab, field: Str, text: Str, key: Str) {
  tab.type(field, text)
  tab.press(key)
}

pub fn notices(tab: BrowserTab) -> List<Text> {
  tab.texts(css("[data-kind]")).map(notice => notice.replace(" ×", ""))
}

pub fn verdict(tab: BrowserTab) -> Text { tab.texts(css(".gauge .verdict")).join("|") }

pub fn legend(tab: BrowserTab) -> List<Text> { tab.texts(css(".gauge .legend li")) }

// The line under a person's name.
pub fn standing(tab: BrowserTab, name: Str) -> Text {
  position = tab.texts(css(".who strong")).find_where(shown => shown == name)
    else panic("that person isn't listed")
  tab.texts(css(".who small"))[position]
}

// The meeting moves on elsewhere, and this tab doesn't hear of it, as a frozen tab wouldn't.
pub fn behind_the_back_of(tab: BrowserTab, work: fn(BrowserTab)) {
  other = open_tab("/", browser: "other")
  other.store(:unsent, "meeting", tab.stored(:unsent, "meeting"))
  other.reload()
  work(other)
  tab.store(:unsent, "meeting", other.stored(:unsent, "meeting"), is_heard: false)
}

// ---- The building

pub fn open_import(tab: BrowserTab) {
  go_to(tab, "Building")
  tab.click("Import a list")
}

pub fn paste_list(tab: BrowserTab, list: Str) {
  open_import(tab)
  tab.type("Apartment, owner, share", list)
}

pub fn import_list(tab: BrowserTab, list: Str) {
  paste_list(tab, list)
  tab.click("Use this list")
}

pub fn fill_apartment(tab: BrowserTab, label: Str, owner: Str, share: Str) {
  tab.type("Number or label", label)
  tab.type("Owner's name", owner)
  tab.type("Share, as a whole number", share)
}

pub fn respell(tab: BrowserTab, label: Str, corrected: Str) {
  go_to(tab, "Building")
  tab.click("Change {label}")
  tab.click("Correct the owner's name")
  tab.type("Name", corrected)
  tab.click("Save")
}

pub fn rename_building(tab: BrowserTab, name: Str) {
  go_to(tab, "Building")
  type_and_press(tab, "Building's name", name, "enter")
}

pub fn rename_majority(tab: BrowserTab, majority: Str, name: Str) {
  go_to(tab, "Building")
  tab.click("Edit {majority}")
  tab.type("Name", name)
  tab.click("Save")
}

pub fn lower_quorum(tab: BrowserTab) {
  go_to(tab, "Building")
  tab.click("Edit Quorum")
  tab.type("Denominator", "4")
  tab.click("Save")
}

// ---- The agenda

pub fn add_items(tab: BrowserTab, motions: Str, majority: Str) {
  go_to(tab, "Agenda")
  tab.click("Add items")
  tab.type("Motions, one per line", motions)
  tab.type("Majority", majority)
  tab.click(css("dialog .primary"))
}

pub fn change_item(tab: BrowserTab, number: Int, change: Str) {
  go_to(tab, "Agenda")
  tab.click("Change item {number}")
  tab.click(change)
}

pub fn agenda_of(tab: BrowserTab) -> List<Text> {
  go_to(tab, "Agenda")
  tab.texts(css(".item strong"))
}

// ---- The door

pub fn check_in(tab: BrowserTab, name: Str) {
  go_to(tab, "Door")
  tab.click("Check in {name}")
}

pub fn leave(tab: BrowserTab, name: Str) {
  tab.click("Leave: {name}")
  tab.click("Just leave")
}

pub fn hand_over(tab: BrowserTab, leaver: Str, receiver: Str) {
  tab.click("Leave: {leaver}")
  tab.type("Hand the votes to", receiver)
  tab.press("enter")
  tab.click("Hand over and leave")
}

// ---- Slips

pub fn open_slips(tab: BrowserTab) {
  go_to(tab, "Door")
  tab.click(css("button", showing: "Proxy slips"))
}

// The key is pressed in each field. Tab keeps what was typed, and Enter takes a suggestion.
pub fn fill_slip(tab: BrowserTab, owner: Str, proxy: Str, key: Str = "tab") {
  type_and_press(tab, "Absent owner", owner, key)
  type_and_press(tab, "Proxy", proxy, key)
}

pub fn record_slip(tab: BrowserTab, owner: Str, proxy: Str, instructions: [Str] = []) {
  open_slips(tab)
  fill_slip(tab, owner, proxy)
  for instruction in instructions { tab.click(instruction) }
  tab.click("Record slip")
  tab.click("Close")
}

// What each slip on file says, in the order of the owners' names.
pub fn instructions_on_file(tab: BrowserTab) -> List<Text> {
  open_slips(tab)
  said = tab.texts(css(".slips .says"))
  tab.click("Close")
  said
}

pub fn correct(tab: BrowserTab, owner: Str, instruction: Str) {
  open_slips(tab)
  tab.click("Instructions from {owner}")
  tab.click(in_correction(instruction))
  tab.click("Save")
  tab.click("Close")
}

pub fn in_correction(instruction: Str) -> Text {
  css("[role=alertdialog] [aria-label='{instruction}']")
}

// ---- Votes

pub fn open_vote(tab: BrowserTab, motion: Str, majority: Str) {
  go_to(tab, "Vote")
  tab.type("Motion", motion)
  tab.click(majority)
  tab.click("Open the vote")
}

pub fn open_item(tab: BrowserTab, number: Int) {
  go_to(tab, "Vote")
  tab.click("Open item {number}")
}

pub fn mark_apartment(tab: BrowserTab, label: Str, choice: Str) {
  tab.click("Mark apartment {label}")
  tab.click(css("[role=menu] button", text: choice))
}

// For a vote that has every hand. Returns the result that's announced.
pub fn close_vote(tab: BrowserTab) -> ignorable Text {
  tab.click("Close the vote")
  outcome = tab.texts(css(".outcome")).join("|")
  tab.click("Done")
  outcome
}

// ---- The minutes

// An apartment's line at each vote.
pub fn lines_for(tab: BrowserTab, label: Str) -> List<Text> {
  var found = List<Text>()
  for cells in tab.texts(css("tbody td")).chunks(6) {
    if cells[0] == label { found.push(cells[1..].join("|")) }
  }

  found
}
