import test_tabs { css, open_tab }
import ./helpers { open_sample }

with test_tabs

test "a meeting outlasts a reload, and two tabs work on the same one" {
  tab = open_sample()
  second = open_tab("/")
  tab.click("Check in Mei Chen")
  second.click("Check in Hiro Tanaka")
  tab.reload()
  expect tab.texts(css(".figure")) == ["547 of 1,000 shares, 54.7%"]
  expect second.texts(css(".figure")) == ["547 of 1,000 shares, 54.7%"]
}
