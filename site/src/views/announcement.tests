import test_tabs { BrowserTab, css, wait }
import ../helpers { check_in, close_vote, go_to, open_vote }
import ../starts { open_quorate_sample, open_sample, open_with_ben_as_proxy }

with test_tabs

test "the same hands are announced under each of the building's majorities" {
  tab = open_quorate_sample()
  for (majority, outcome, needed) in [
    (
      "Simple majority",
      "Carried",
      "221 shares in favor, being more than 1/2 of the shares voted for or against (441)",
    ),
    (
      "Two thirds",
      "Rejected",
      "337 shares in favor, being at least 2/3 of the shares represented (505)",
    ),
    (
      "Absolute majority",
      "Rejected",
      "501 shares in favor, being more than 1/2 of the building's shares (1,000)",
    ),
  ] {
    open_vote(tab, "Roof", majority)
    tab.click("Ana Ortega: Against")
    tab.click("Liam Byrne: Abstain")
    tab.click("Everyone else: For")
    tab.click("Close the vote")
    expect tab.texts(css(".outcome")) == [outcome]
    expect tab.texts(css(".reading p")) == [
      "With 505 of 1,000 shares represented, the quorum of 501 (more than 1/2) was met.",
      "The motion needed {needed}, and it had 288.",
    ]
    tab.click("Done")
  }

  expect tab.texts(css(".results .badge")) == ["Carried", "Rejected", "Rejected"]
  expect tab.texts(css(".results small"))[0] == "288 for, 153 against"
  tab.click("2. Roof")
  expect tab.is_visible("Vote 2 · Two thirds")
}

test "a vote that opens without a quorum isn't valid, even if more owners come in" {
  tab = open_sample()
  go_to(tab, "Vote")
  expect tab.screen().contains("A vote that opens now is recorded, but can't be valid.")
  open_vote(tab, "Roof", "Simple majority")
  check_in(tab, "Elena Rossi")
  go_to(tab, "Vote")
  tab.click("Everyone else: For")
  tab.click("Close the vote")
  expect tab.texts(css(".outcome")) == ["Not valid"]
  expect tab.texts(css(".reading p")) == [
    "With 411 of 1,000 shares represented, the quorum of 501 (more than 1/2) was not met.",
    "Nothing is decided, whatever the hands showed.",
  ]
}

// Whether all of it is in the part of the announcement that shows without scrolling.
fn is_in_view(tab: BrowserTab, target: Str, screen_height: Int) -> Bool {
  (part, frame) = (tab.bounding_box(target), tab.bounding_box(css(".announcement")))
  part.y >= max(frame.y, 0.0)
    and part.y + part.height <= min(frame.y + frame.height, F64(screen_height))
}

fn announce_on(width: Int, height: Int, motion: Str, hand: Str) -> BrowserTab {
  tab = open_with_ben_as_proxy()
  tab.resize(width, height)
  open_vote(tab, motion, "Simple majority")
  for button in ["Everyone else: {hand}", "Close the vote"] { tab.click(button) }
  wait(1s)
  tab
}

test "on a phone held sideways, the announcement opens on the motion and its result" {
  set_time_limit(120s)
  tab = announce_on(844, 390, "Paint the hall", "For")
  expect is_in_view(tab, css(".announcement h2", text: "Paint the hall"), 390)
  expect is_in_view(tab, css(".outcome", text: "Carried"), 390)
  tab.scroll_by(css(".announcement"), 0.0, 1000.0)
  wait(1s)
  expect is_in_view(tab, "Done", 390)
  tab.click("Done")
  expect not tab.is_visible(css(".announcement"))
}

test "a motion of 300 characters doesn't push the result out of view" {
  set_time_limit(120s)
  tab = announce_on(667, 375, "Paint the hall.".repeat(20), "Against")
  expect is_in_view(tab, css(".outcome", text: "Rejected"), 375)
}

test "every announcement opens with its result in view, on any screen, and Enter ends it" {
  set_time_limit(120s)
  tab = open_sample()
  motion = "Paint the hall.".repeat(each(1, 8, 20, 200))
  open_vote(tab, motion, "Simple majority")
  tab.click("Everyone else: For")
  close_vote(tab)
  for (width, height) in [(568, 260), (667, 375), (844, 390), (360, 740), (1280, 800)] {
    tab.resize(width, height)
    tab.press_in(css(".results button"), "enter")
    wait(1s)
    expect is_in_view(tab, css(".outcome"), height)
    tab.press("enter")
    expect not tab.is_visible(css(".announcement"))
  }
}
