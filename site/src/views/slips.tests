import test_tabs { BrowserTab, css, role }
import ../helpers { legend, open_sample, standing }

with test_tabs

fn fill_slip(tab: BrowserTab, owner: Str, proxy: Str) {
  tab.type("Absent owner", owner)
  tab.type("Proxy", proxy)
  tab.press("tab")
}

test "a slip covers all of its owner's apartments, until it's withdrawn" {
  tab = open_sample()
  tab.click("Proxy slips (4)")
  tab.type("Absent owner", "5b")
  tab.click(role(:option))
  tab.type("Proxy", "liam")
  tab.press("enter")
  tab.click("Record slip")
  expect tab.value("Absent owner") == "" and tab.is_disabled("Record slip")
  expect tab.texts(css(".slips span"))[1] == "Mei Chen → Liam Byrne"
  tab.click("Close")
  expect standing(tab, "Liam Byrne") == "Here, with 140 shares"

  tab.click("Proxy slips (5)")
  tab.click("Withdraw the slip from Mei Chen")
  tab.click("Close")
  expect standing(tab, "Liam Byrne") == "Here, with 64 shares"
}

test "a second slip replaces the first, and a new guest counts once checked in" {
  tab = open_sample()
  tab.click("Proxy slips (4)")
  fill_slip(tab, "Ruth Adler", "Zoe Quinn")
  expect tab.is_visible("This replaces the slip that names Ana Ortega.")
  tab.click("Record slip")
  tab.click("Close")
  expect legend(tab)[1] == "By proxy 30"
  tab.click("Check in Zoe Quinn")
  expect legend(tab)[1] == "By proxy 115"
}

test "a slip that can't be right says why, and isn't taken" {
  tab = open_sample()
  tab.click("Proxy slips (4)")
  for (owner, proxy, reason) in [
    ("Nobody", "Ana Ortega", "Choose an owner from the list."),
    ("Dev Patel", "Ana Ortega", "Dev Patel is in the room, and can hand over on leaving."),
    ("Tariq Rahman", "Ana Ortega", "Tariq Rahman owns no apartment."),
    ("Mei Chen", "mei chen", "Nobody can be their own proxy."),
    ("4b", "5B", "Nobody can be their own proxy."),
    ("Mei Chen", " ", "Another owner, or a guest's full name."),
  ] {
    fill_slip(tab, owner, proxy)
    expect tab.is_visible(reason) and tab.is_disabled("Record slip")
  }
}
