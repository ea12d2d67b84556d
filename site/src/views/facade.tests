import test_tabs { css }
import ../starts { open_sample }

with test_tabs

test "a window is lit for each apartment that's represented" {
  tab = open_sample()
  tab.click("Check in Ruth Adler")
  expect tab.texts(css(".window.tone-owner")) == ["1A", "1D", "3B", "3C", "4A", "5C", "6A"]
  expect tab.texts(css(".window.tone-proxy")) == ["2C"]
  expect tab.count(css(".window.tone-absent")) == 12
  expect tab.attribute(css(".window.tone-proxy"), "style") == "flex-grow: 30;"
  expect tab.attribute(css(".window.tone-proxy"), "data-tip")
    == "2C: Greta Lindqvist, 30 shares, represented by Ana Ortega"
}

test "pointing at a person outlines the windows that she carries" {
  tab = open_sample()
  tab.hover(css(".who strong", text: "Ana Ortega"))
  expect tab.texts(css(".window.is-carried")) == ["1A", "2C", "6A"]
}
