import test_tabs { css }
import ../helpers { go_to, open_quorate_sample, open_sample, open_vote }

with test_tabs

test "the same hands are announced under each of the building's majorities" {
  tab = open_quorate_sample()
  for (majority, outcome, needed) in [
    (
      "Simple majority",
      "Carried",
      "221 shares in favor, being more than 1/2 of the shares voted for or against (441)",
    ),
    (
      "Two thirds",
      "Rejected",
      "337 shares in favor, being at least 2/3 of the shares represented (505)",
    ),
    (
      "Absolute majority",
      "Rejected",
      "501 shares in favor, being more than 1/2 of the building's shares (1,000)",
    ),
  ] {
    open_vote(tab, "Roof", majority)
    tab.click("Ana Ortega: Against")
    tab.click("Liam Byrne: Abstain")
    tab.click("Everyone else: For")
    tab.click("Close the vote")
    expect tab.texts(css(".outcome")) == [outcome]
    expect tab.texts(css(".reading p")) == [
      "With 505 of 1,000 shares represented, the quorum of 501 (more than 1/2) was met.",
      "The motion needed {needed}, and it had 288.",
    ]
    tab.click("Done")
  }

  expect tab.texts(css(".results .badge")) == ["Carried", "Rejected", "Rejected"]
  expect tab.texts(css(".results small"))[0] == "288 for, 153 against"
  tab.click("2. Roof")
  expect tab.is_visible("Vote 2 · Two thirds")
}

test "a vote that opens without a quorum isn't valid, even if more owners come in" {
  tab = open_sample()
  go_to(tab, "Vote")
  expect tab.screen().contains("A vote that opens now is recorded, but can't be valid.")
  open_vote(tab, "Roof", "Simple majority")
  go_to(tab, "Door")
  tab.click("Check in Elena Rossi")
  go_to(tab, "Vote")
  tab.click("Everyone else: For")
  tab.click("Close the vote")
  expect tab.texts(css(".outcome")) == ["Not valid"]
  expect tab.texts(css(".reading p")) == [
    "With 411 of 1,000 shares represented, the quorum of 501 (more than 1/2) was not met.",
    "Nothing is decided, whatever the hands showed.",
  ]
}
