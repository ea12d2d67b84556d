import test_tabs { BrowserTab, css, open_tab, role }

pub fn open_sample() -> BrowserTab {
  tab = open_tab("/")
  tab.click("Try a sample meeting")
  tab
}

pub fn verdict(tab: BrowserTab) -> Text { tab.texts(css(".gauge .verdict")).join("|") }

pub fn legend(tab: BrowserTab) -> List<Text> { tab.texts(css(".gauge .legend li")) }

// The line under a person's name.
pub fn standing(tab: BrowserTab, name: Str) -> Text {
  position = tab.texts(css(".who strong")).find_where(shown => shown == name)
    else panic("that person isn't listed")
  tab.texts(css(".who small"))[position]
}

pub fn leave(tab: BrowserTab, name: Str) {
  tab.click("Leave: {name}")
  tab.click("Just leave")
}

pub fn hand_over(tab: BrowserTab, leaver: Str, receiver: Str) {
  tab.click("Leave: {leaver}")
  tab.type("Hand the votes to", receiver)
  tab.press("enter")
  tab.click("Hand over and leave")
}

// Ana carries 153 shares, Dev 86, Elena 94, Jonas 50, Liam 64 and Priya 58, which makes 505.
pub fn open_quorate_sample() -> BrowserTab {
  tab = open_sample()
  tab.click("Check in Elena Rossi")
  tab
}

pub fn go_to(tab: BrowserTab, screen: Str) { tab.click(role(:tab, screen)) }

pub fn open_vote(tab: BrowserTab, motion: Str, majority: Str) {
  go_to(tab, "Vote")
  tab.type("Motion", motion)
  tab.click(majority)
  tab.click("Open the vote")
}
