import test_tabs { BrowserTab, css, open_tab }
import ../helpers { go_to, import_list, verdict }
import ../starts { open_sample }

with test_tabs

test "a new building goes from its name to its first check-in" {
  tab = open_tab("/")
  expect tab.is_disabled("Set it up")
  tab.type("Your building's name", " Elm House ")
  tab.click("Set it up")
  expect tab.texts(css("h1")) == ["Elm House"] and tab.is_visible("0 apartments with 0 shares")
  go_to(tab, "Door")
  tab.click("List the apartments")
  expect tab.is_visible("Import a list")
  import_list(tab, "1,Ana,60\n2,Ben,40")
  go_to(tab, "Door")
  expect verdict(tab) == "No quorum: 51 shares short"
  tab.click("Check in Ana")
  expect verdict(tab) == "Quorum reached"
}

fn open_unreadable() -> BrowserTab {
  tab = open_sample()
  saved = tab.stored(:unsent, "meeting") else panic("the meeting is saved")
  tab.store(:unsent, "meeting", saved.replace(`"1B"`, `"1A"`))
  tab.reload()
  tab
}

test "a saved meeting that lists an apartment twice isn't believed" {
  tab = open_unreadable()
  expect tab.is_visible("The meeting that was saved in this browser can't be read.")
}

test "a meeting that can't be read isn't overwritten by one tap on the sample" {
  tab = open_unreadable()
  damaged = tab.stored(:unsent, "meeting")
  tab.click("Try a sample meeting")
  expect tab.stored(:unsent, "meeting") == damaged
  tab.click("Cancel")
  tab.click("Save a copy of it")
  expect tab.downloads()[0].text() == damaged
}
