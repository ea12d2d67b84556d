import test_tabs { css, open_tab }
import ./helpers { go_to, open_quorate_sample, open_sample, open_vote }

with test_tabs

test "a meeting outlasts a reload, and two tabs work on the same one" {
  tab = open_sample()
  second = open_tab("/")
  tab.click("Check in Mei Chen")
  second.click("Check in Hiro Tanaka")
  tab.reload()
  expect tab.texts(css(".figure")) == ["547 of 1,000 shares, 54.7%"]
  expect second.texts(css(".figure")) == ["547 of 1,000 shares, 54.7%"]
}

test "every screen fits a phone" {
  set_time_limit(120s)
  tab = open_quorate_sample()
  tab.resize(360, 740)
  open_vote(tab, "Roof", "Simple majority")
  tab.click("Everyone else: For")
  expect not tab.overflows_horizontally(css("html"))
  tab.click("Close the vote")
  tab.click("Done")
  for screen in ["Door", "Vote", "Minutes", "Building"] {
    go_to(tab, screen)
    expect not tab.overflows_horizontally(css("html"))
  }
}
