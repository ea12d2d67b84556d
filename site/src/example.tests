// The example in README.md, tap for tap. Change the two together.
import test_tabs { css, open_tab }
import ./helpers { go_to, legend, standing, verdict }

test "the example in README.md runs as it's shown" with test_tabs {
  tab = open_tab("/")
  tab.type("Your building's name", "Elm House")
  for button in ["Set it up", "Import a list"] { tab.click(button) }
  tab.type(
    "Apartment, owner, share",
    """
      1,Ana Ruiz,40
      2,Ben Cole,25
      3,Cy Dorn,20
      4,Dov Stern,15
      """,
  )
  tab.click("Use this list")

  go_to(tab, "Door")
  tab.click("Proxy slips (0)")
  tab.type("Absent owner", "Cy Dorn")
  tab.press("tab")
  tab.type("Proxy", "Ben Cole")
  tab.press("tab")
  for button in ["Record slip", "Close"] { tab.click(button) }

  for name in ["Ana Ruiz", "Ben Cole"] { tab.click("Check in {name}") }
  expect verdict(tab) == "Quorum reached"
  expect legend(tab) == ["In person 65", "By proxy 20", "Not represented 15"]

  go_to(tab, "Vote")
  tab.type("Motion", "Paint the hall")
  expect tab.is_checked("Simple majority")
  tab.click("Open the vote")
  expect standing(tab, "Ben Cole") == "45 shares"

  for button in ["Ana Ruiz: Against", "Ben Cole: For", "Close the vote"] { tab.click(button) }
  expect tab.texts(css(".outcome")) == ["Carried"]
  expect tab.texts(css(".reading p")) == [
    "With 85 of 100 shares represented, the quorum of 51 (more than 1/2) was met.",
    "The motion needed 43 shares in favor, being more than 1/2 of the shares voted for or against (85), and it had 45.",
  ]
  tab.click("Done")

  go_to(tab, "Minutes")
  expect tab.texts(css("tbody td")).chunks(6).map(cells => cells.join("|")) == [
    "1|Ana Ruiz|40|Ana Ruiz|Owner|Against",
    "2|Ben Cole|25|Ben Cole|Owner|For",
    "3|Cy Dorn|20|Ben Cole|Proxy|For",
    "4|Dov Stern|15|Nobody||Not represented",
  ]
}
