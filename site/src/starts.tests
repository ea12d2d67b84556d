// The meetings that the page's tests start from. Each opens a tab, and returns it.
import test_tabs { BrowserTab, open_tab }
import ./helpers { add_items, check_in, go_to, import_list, open_vote, record_slip }

pub fn open_sample() -> BrowserTab {
  tab = open_tab("/")
  tab.click("Try a sample meeting")
  tab
}

// Ana carries 153 shares, Dev 86, Elena 94, Jonas 50, Liam 64 and Priya 58, which makes 505.
pub fn open_quorate_sample() -> BrowserTab {
  tab = open_sample()
  tab.click("Check in Elena Rossi")
  tab
}

pub fn open_building(list: Str, browser: Str = "tab") -> BrowserTab {
  tab = open_tab("/", browser: browser)
  tab.type("Your building's name", "Elm House")
  tab.press("enter")
  import_list(tab, list)
  go_to(tab, "Door")
  tab
}

// Some of these labels and names are inside others. Only Ben Cole is in the room.
pub fn open_with_overlapping_names() -> BrowserTab {
  tab = open_building("""
    1,Zoe Quinn,10
    2,Yuri Pak,20
    3,Ben Cole,15
    4,Mary Lee,5
    10,Ana Ruiz,30
    12,Dov Stern,12
    13,Eva Holm,5
    14,Anne-Mary Lee,3
    """)
  tab.click("Check in Ben Cole")
  tab
}

// "21" and "B1" are each part of one label, and no apartment. Only Ben Cole is in the room.
pub fn open_with_long_labels() -> BrowserTab {
  tab = open_building("""
    101,Zoe Quinn,10
    102,Sean O'Neil,20
    121,Dov Stern,30
    201,Ben Cole,15
    202,Eva Holm,20
    B12,Lia D’Amico,5
    """)
  tab.click("Check in Ben Cole")
  tab
}

pub const seven_apartments = """
  1,Ana Ruiz,10
  2,Ben Cole,15
  3,Cy Dorn,14
  4,Dov Stern,25
  5,Eva Holm,12
  6,Finn Ward,18
  G1,Cy Dorn,6
  """

// Ana is in the room with 10 shares, Finn with 18, and Ben with 60, counting Cy's and Dov's slips.
pub fn open_with_ben_as_proxy() -> BrowserTab {
  tab = open_building(seven_apartments)
  for owner in ["Cy Dorn", "Dov Stern"] { record_slip(tab, owner, "Ben Cole") }
  for name in ["Ana Ruiz", "Ben Cole", "Finn Ward"] { check_in(tab, name) }
  tab
}

// Ana, Finn and Ben, with his two slips, are voting on a motion from the floor. No hand is in yet.
pub fn open_during_floor_vote() -> BrowserTab {
  tab = open_with_ben_as_proxy()
  open_vote(tab, "Paint the hall", "Simple majority")
  tab
}

// The seven apartments and three items. Nobody is in the room, and there are no slips.
pub fn open_with_agenda() -> BrowserTab {
  tab = open_building(seven_apartments)
  add_items(tab, "Approve the accounts", "Simple majority")
  add_items(tab, "Repair the roof", "Two thirds")
  add_items(tab, "Paint the hall", "Simple majority")
  tab
}

// Only Ana and Ben are in the room. Ben holds two of the slips, and a guest, Gus, has the third.
pub fn open_with_instructed_slips() -> BrowserTab {
  tab = open_with_agenda()
  for name in ["Ana Ruiz", "Ben Cole"] { check_in(tab, name) }
  record_slip(tab, "Cy Dorn", "Ben Cole", instructions: ["Item 1: Against", "Item 2: For"])
  record_slip(tab, "Dov Stern", "Ben Cole", instructions: ["Item 1: Against"])
  record_slip(tab, "Eva Holm", "Gus Hale", instructions: ["Every item: For"])
  tab
}
