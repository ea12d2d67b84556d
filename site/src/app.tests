import test_tabs { css, open_tab }
import ./helpers { add_items, close_vote, go_to, in_correction, open_item, open_slips, open_vote }
import ./starts { open_quorate_sample, open_sample, open_with_instructed_slips }

with test_tabs

test "a meeting outlasts a reload, and two tabs work on the same one" {
  tab = open_sample()
  second = open_tab("/")
  tab.click("Check in Mei Chen")
  second.click("Check in Hiro Tanaka")
  tab.reload()
  expect tab.texts(css(".figure")) == ["547 of 1,000 shares, 54.7%"]
  expect second.texts(css(".figure")) == ["547 of 1,000 shares, 54.7%"]
}

test "every screen fits a phone" {
  set_time_limit(120s)
  tab = open_quorate_sample()
  tab.resize(360, 740)
  open_vote(tab, "Roof", "Simple majority")
  tab.click("Everyone else: For")
  expect not tab.overflows_horizontally(css("html, [role=tablist]"))
  close_vote(tab)
  for screen in ["Door", "Vote", "Minutes", "Agenda", "Building"] {
    go_to(tab, screen)
    expect not tab.overflows_horizontally(css("html"))
  }
}

test "fifteen items fit a phone, with buttons that a finger can hit" {
  set_time_limit(120s)
  tab = open_with_instructed_slips()
  long_word = "Grundstücksverwaltungsgesellschaftsvertrag"
  add_items(tab, List.filled_by(12, number => "{long_word} {number}").join("\n"), "Unanimity")
  tab.resize(360, 740)
  expect not tab.overflows_horizontally(css("html"))

  open_slips(tab)
  tab.click("Instructions from Dov Stern")
  expect not tab.overflows_horizontally(css("dialog, .instruction button"))
  expect tab.bounding_boxes(css(".instruction button"))
    .all(box => min(box.width, box.height) >= 44.0)
  save = tab.bounding_box("Save")
  expect save.y + save.height <= 740.0
  for button in [in_correction("Item 15: For"), "Save", "Close"] { tab.click(button) }

  open_item(tab, 15)
  expect not tab.overflows_horizontally(css("html"))
  tab.click("Everyone else: For")
  close_vote(tab)
  for screen in ["Vote", "Minutes", "Agenda"] {
    go_to(tab, screen)
    expect not tab.overflows_horizontally(css("html"))
  }
}

test "the meeting goes on when the browser can't save it, and the manager is told" {
  tab = open_sample()
  tab.set_storage_full(true)
  tab.click("Check in Mei Chen")
  tab.click("Check in Hiro Tanaka")
  expect tab.texts(css(".figure")) == ["547 of 1,000 shares, 54.7%"]
  expect tab.screen().contains("This browser isn't saving the meeting.")
  tab.set_storage_full(false)
  tab.click("Check in Sam Whitfield")
  expect not tab.screen().contains("This browser isn't saving the meeting.")
  tab.reload()
  expect tab.texts(css(".figure")) == ["607 of 1,000 shares, 60.7%"]
}

test "the browser asks before a reload, just while there are taps that it hasn't saved" {
  is_full = each(false, true)
  tab = open_sample()
  tab.set_storage_full(true)
  tab.click("Check in Mei Chen")
  tab.set_storage_full(is_full)
  tab.click("Check in Hiro Tanaka")
  tab.reload()
  expect tab.browser_messages().has("Leave site?") == is_full
}

test "random tapping never breaks the page" {
  set_time_limit(300s)
  tab = open_quorate_sample()
  if each(false, true) { open_vote(tab, "Roof", "Simple majority") }
  go_to(tab, each("Door", "Vote", "Building"))
  tab.run_random_steps(80)
}

test "random tapping never breaks a page that has an agenda and instructions" {
  set_time_limit(300s)
  tab = open_with_instructed_slips()
  match each("Agenda", "Vote", "slips") {
    "slips" => open_slips(tab)
    screen => go_to(tab, screen)
  }

  tab.run_random_steps(80)
}
