// Two tabs at one desk.
import test_tabs { BrowserTab, css, open_tab }
import ./helpers {
  add_items, behind_the_back_of, change_item, check_in, close_vote, correct, fill_apartment,
  fill_slip, go_to, import_list, leave, legend, lower_quorum, mark_apartment, notices, open_item,
  open_slips, open_vote, paste_list, rename_building, respell, standing, type_and_press,
}
import ./starts {
  open_during_floor_vote, open_quorate_sample, open_with_agenda, open_with_ben_as_proxy,
  open_with_instructed_slips, seven_apartments,
}

with test_tabs

fn move_on_to_lift(tab: BrowserTab) {
  tab.click("Everyone else: Against")
  close_vote(tab)
  open_vote(tab, "Lift", "Simple majority")
  tab.click("Dev Patel: For")
}

fn respell_ruth(tab: BrowserTab) { respell(tab, "6A", "Ruth Alder") }

test "a yes to closing one vote doesn't close the next" {
  tab = open_quorate_sample()
  open_vote(tab, "Roof", "Simple majority")
  tab.click("Close the vote")
  move_on_to_lift(open_tab("/"))
  tab.click("Close anyway")
  expect tab.texts(css(".outcome")) == [] and tab.texts(css("h2")) == ["Lift"]
}

test "a hand that's tapped for one motion isn't counted for the next" {
  tab = open_quorate_sample()
  open_vote(tab, "Roof", "Simple majority")
  behind_the_back_of(tab, move_on_to_lift)
  tab.click("Ana Ortega: Against")
  expect tab.texts(css("h2")) == ["Lift"] and legend(tab)[..2] == ["For 86", "Against 0"]
}

test "an edit that was left open doesn't bring back an owner's old name, and drop her slip" {
  tab = open_quorate_sample()
  go_to(tab, "Building")
  tab.click("Change 6A")
  tab.click("Edit the apartment")
  tab.type("Number or label", "Loft")
  other = open_tab("/")
  respell_ruth(other)
  tab.click("Save")
  go_to(other, "Door")
  expect standing(other, "Ana Ortega") == "Here, with 153 shares"
  expect tab.value("Number or label") == "Loft"
}

test "the switch for substitutes doesn't bring back an old quorum" {
  tab = open_quorate_sample()
  go_to(tab, "Building")
  behind_the_back_of(tab, lower_quorum)
  tab.click("A proxy who leaves may pass slips on")
  expect tab.texts(css(".rules small"))[0] == "more than 1/4 of the building's shares: 251 shares"
}

// Each question and form that can be left waiting, and the button that ends it.
const left_waiting: List<(List<Text>, Text)> = [
  (["Close the vote"], "Close anyway"),
  (["Ana Ortega: For", "Cancel the vote"], "Discard"),
  (["Change 6A", "Edit the apartment"], "Save"),
  (["Change 6A", "Correct the owner's name"], "Save"),
  (["Edit Quorum"], "Save"),
  (["Edit Two thirds"], "Save"),
  (["Edit Two thirds"], "Remove"),
]

test "every question and form is refused, with a reason, once another tab has overtaken it" {
  (openers, button) = left_waiting[each(0..left_waiting.size)]
  is_about_vote = button is "Close anyway" | "Discard"
  tab = open_quorate_sample()
  if is_about_vote { open_vote(tab, "Roof", "Simple majority") } else { go_to(tab, "Building") }
  for opener in openers { tab.click(opener) }
  if tab.is_visible("Correct a name") { tab.type("Name", "Ruth Addler") }

  other = open_tab("/")
  if is_about_vote { move_on_to_lift(other) } else { respell_ruth(other) }
  overtaken = other.stored(:unsent, "meeting")
  tab.click(button)
  expect tab.stored(:unsent, "meeting") == overtaken and tab.is_visible(refusals.outdated)
}

test "check-ins and hands from two tabs all count, though neither has heard of the other's" {
  tab = open_quorate_sample()
  behind_the_back_of(tab, other => other.click("Check in Mei Chen"))
  tab.click("Check in Hiro Tanaka")
  open_vote(tab, "Roof", "Simple majority")
  behind_the_back_of(tab, other => other.click("Mei Chen: For"))
  tab.click("Hiro Tanaka: Against")
  expect legend(tab)[..2] == ["For 76", "Against 60"]
}

test "marks from two tabs all count, whether they cross with a hand or with another mark" {
  tab = open_during_floor_vote()
  behind_the_back_of(tab, other => other.click("Ben Cole: For"))
  mark_apartment(tab, "4", "Against")
  behind_the_back_of(tab, other => mark_apartment(other, "G1", "Abstain"))
  mark_apartment(tab, "3", "Against")
  behind_the_back_of(tab, other => mark_apartment(other, "1", "For"))
  tab.click("Ana Ruiz: Against")
  expect legend(tab)[..4] == ["For 25", "Against 39", "Abstained 6", "No hand 18"]
}

test "a mark that's chosen for one motion isn't counted for the next" {
  tab = open_quorate_sample()
  open_vote(tab, "Roof", "Simple majority")
  tab.click("Mark apartment 2C")
  if each(false, true) {
    move_on_to_lift(open_tab("/"))
    expect not tab.is_visible(css("[role=menu]"))
  } else {
    behind_the_back_of(tab, move_on_to_lift)
    tab.click(css("[role=menu] button", text: "Against"))
    expect tab.is_visible(refusals.outdated)
  }

  expect tab.texts(css("h2")) == ["Lift"] and legend(tab)[..2] == ["For 86", "Against 0"]
}

test "a mark is refused if another tab has just checked its voter out" {
  tab = open_during_floor_vote()
  behind_the_back_of(tab, other => {
    go_to(other, "Door")
    leave(other, "Ben Cole")
  })

  mark_apartment(tab, "4", "For")
  expect tab.is_visible("Ben Cole has left the room.") and legend(tab)[0] == "For 0"
}

test "a vote isn't filled in, closed or canceled past a mark that this tab hasn't seen" {
  button = each("Everyone else: For", "Close the vote", "Cancel the vote")
  tab = open_during_floor_vote()
  if button == "Close the vote" { tab.click("Everyone else: Abstain") }
  behind_the_back_of(tab, other => mark_apartment(other, "4", "Against"))
  tab.click(button)
  expect tab.is_visible(refusals.outdated) and legend(tab)[..2] == ["For 0", "Against 25"]
}

test "a tap on one item doesn't open another that has taken its number" {
  tab = open_with_agenda()
  check_in(tab, "Ana Ruiz")
  go_to(tab, "Vote")
  behind_the_back_of(tab, other => change_item(other, 1, "Move down"))
  tab.click("Open item 1")
  expect tab.is_visible(refusals.outdated) and tab.is_visible("1. Repair the roof")
}

test "an item isn't put or started again with instructions on it that this tab hasn't seen" {
  (button, corrected) = (each("Open item 1", "Start this vote again"), each(1, 2))
  tab = open_with_instructed_slips()
  if button != "Open item 1" { open_item(tab, 1) }
  check_in(tab, "Finn Ward")
  go_to(tab, "Vote")
  behind_the_back_of(tab, other => correct(other, "Dov Stern", "Item {corrected}: For"))
  tab.click(button)
  expect tab.is_visible(refusals.outdated) == (corrected == 1)
  expect tab.is_visible("Finn Ward: For") == (corrected == 2)
}

test "a check-in isn't held up by another tab's change to the agenda" {
  tab = open_with_instructed_slips()
  behind_the_back_of(tab, other => change_item(other, 1, "Move down"))
  tab.click("Check in Finn Ward")
  expect standing(tab, "Finn Ward") == "Here, with 18 shares"
}

test "an import that was left open doesn't bring back an owner's old name, and drop his slip" {
  list = seven_apartments.replace("Holm,12", "Holm,13")
  tab = open_with_ben_as_proxy()
  paste_list(tab, list)
  other = open_tab("/")
  respell(other, "4", "Dov Stein")
  tab.click("Use this list")
  expect tab.is_visible(refusals.outdated) and other.texts(css("tbody .wrap"))[3] == "Dov Stein"
  go_to(other, "Door")
  expect legend(other) == ["In person 43", "By proxy 45", "Not represented 12"]

  tab.click("Cancel")
  import_list(tab, list.replace("Stern", "Stein"))
  expect tab.is_visible("7 apartments with 101 shares") and legend(other)[1] == "By proxy 45"
}

test "a half-filled slip doesn't bring back its proxy's old name as a guest" {
  tab = open_with_ben_as_proxy()
  open_slips(tab)
  fill_slip(tab, "5", "Ben Cole", key: "enter")
  other = open_tab("/")
  respell(other, "2", "Ben Kohl")
  tab.click("Record slip")
  go_to(other, "Door")
  expect tab.is_visible(refusals.outdated) and other.is_visible("Proxy slips (2)")
  expect not other.texts(css(".who strong")).has("Ben Cole")
}

test "a half-filled slip is recorded if another tab has only let someone leave" {
  tab = open_with_ben_as_proxy()
  open_slips(tab)
  fill_slip(tab, "5", "Ben Cole", key: "enter")
  other = open_tab("/")
  leave(other, "Finn Ward")
  tab.click("Record slip")
  expect legend(other)[..2] == ["In person 25", "By proxy 57"]
}

fn start_apartment(tab: BrowserTab) {
  go_to(tab, "Building")
  tab.click("Add apartments")
  fill_apartment(tab, "G2", "Ben Cole", "5")
}

test "a half-filled apartment doesn't bring back its owner's old name as another owner" {
  tab = open_with_ben_as_proxy()
  start_apartment(tab)
  other = open_tab("/")
  respell(other, "2", "Ben Kohl")
  tab.click("Save")
  expect tab.is_visible(refusals.outdated) and other.is_visible("7 apartments with 100 shares")
}

// The forms that start empty, and so only get names and labels from what's typed into them.
table Form  | button: Str {
  list      | "Use this list"
  slip      | "Record slip"
  apartment | "Save"
}

fn start_any_form(tab: BrowserTab) -> Form {
  form = Form.all[each(0..Form.all.size)]
  match form {
    :list => paste_list(tab, seven_apartments.replace("Holm,12", "Holm,13"))
    :slip => {
      open_slips(tab)
      fill_slip(tab, "5", "Ben Cole", key: "enter")
    }
    :apartment => start_apartment(tab)
  }

  form
}

fn change_building_somehow(tab: BrowserTab) {
  go_to(tab, "Building")
  match each("owner's name", "new apartment", "removal", "rules", "building's name") {
    "owner's name" => respell(tab, "2", "Ben Kohl")
    "new apartment" => {
      tab.click("Add apartments")
      fill_apartment(tab, "G3", "Ben Cole", "5")
      tab.click("Save")
    }
    "removal" => for button in ["Change G1", "Remove"] { tab.click(button) }
    "rules" => lower_quorum(tab)
    else => rename_building(tab, "Oak House")
  }
}

test "a form that was left open saves nothing over any change to the building, however often it's tried" {
  set_time_limit(120s)
  tab = open_with_ben_as_proxy()
  form = start_any_form(tab)
  behind_the_back_of(tab, change_building_somehow)
  changed = tab.stored(:unsent, "meeting")

  // By the second tap, this tab has heard of the change.
  for _ in 0..2 {
    tab.click(form.button)
    expect tab.stored(:unsent, "meeting") == changed and tab.is_visible(refusals.outdated)
  }
}

test "another tab's check-ins refuse no form" {
  set_time_limit(120s)
  tab = open_with_ben_as_proxy()
  form = start_any_form(tab)
  check_in(open_tab("/"), "Cy Dorn")
  behind_the_back_of(tab, other => check_in(other, "Dov Stern"))
  before = tab.stored(:unsent, "meeting")
  tab.click(form.button)
  expect tab.stored(:unsent, "meeting") != before and not tab.is_visible(refusals.outdated)
}

test "a tab's own changes refuse none of its forms, whether they came before one opened or since" {
  tab = open_with_ben_as_proxy()
  start_apartment(tab)
  tab.click("Save")
  fill_apartment(tab, "G3", "Ben Cole", "5")
  for button in ["Save", "Close"] { tab.click(button) }
  expect tab.is_visible("9 apartments with 110 shares")

  open_slips(tab)
  fill_slip(tab, "5", "Ben Cole", key: "enter")
  tab.click("Record slip")
  fill_slip(tab, "Eva Holm", "Ana Ruiz", key: "enter")
  for button in ["Withdraw the slip from Eva Holm", "Record slip"] { tab.click(button) }
  expect tab.texts(css(".slips span"))[2] == "Eva Holm → Ana Ruiz"
}

test "a slip or an apartment that's begun after another tab's correction is taken" {
  tab = open_with_ben_as_proxy()
  other = open_tab("/")
  open_slips(tab)
  respell(other, "1", "Ana Ruis")
  fill_slip(tab, "5", "Ana Ruis", key: "enter")
  for button in ["Record slip", "Close"] { tab.click(button) }
  expect legend(tab)[1] == "By proxy 57"

  go_to(tab, "Building")
  tab.click("Add apartments")
  respell(other, "1", "Ana Ruiz")
  fill_apartment(tab, "G2", "Ben Cole", "5")
  tab.click("Save")
  expect other.is_visible("8 apartments with 105 shares")
}

test "a refused slip stays refused under its proxy's new name, until the form has been emptied" {
  tab = open_with_ben_as_proxy()
  open_slips(tab)
  fill_slip(tab, "5", "Ben Cole", key: "enter")
  respell(open_tab("/"), "2", "Ben Kohl")
  type_and_press(tab, "Proxy", "Ben Kohl", "tab")
  tab.click("Record slip")
  expect tab.is_visible(refusals.outdated) and legend(tab)[1] == "By proxy 45"

  for field in ["Absent owner", "Proxy"] { tab.type(field, "") }
  type_and_press(tab, "Absent owner", "5", "enter")
  type_and_press(tab, "Proxy", "Ben Kohl", "tab")
  tab.click("Record slip")
  expect legend(tab)[1] == "By proxy 57"
}

test "a refused apartment is taken once its form has been emptied and filled in again" {
  tab = open_with_ben_as_proxy()
  go_to(tab, "Building")
  tab.click("Add apartments")
  fill_apartment(tab, "G2", "Dov Stern", "3")
  respell(open_tab("/"), "4", "Dov Stein")
  tab.click("Save")
  expect tab.is_visible(refusals.outdated) and tab.is_visible("7 apartments with 100 shares")

  fill_apartment(tab, "", "", "")
  fill_apartment(tab, "G2", "dov stein", "3")
  expect tab.is_visible("Dov Stein owns another apartment. One hand will carry both.")
  tab.click("Save")
  expect tab.is_visible("8 apartments with 103 shares")
}

fn items_on_slip(tab: BrowserTab) -> List<Text> { tab.texts(css(".instruction > span")) }

test "a slip's form keeps the agenda that its instructions were entered on, until they're cleared" {
  tab = open_with_ben_as_proxy()
  add_items(tab, "Repair the roof\nPaint the hall", "Simple majority")
  open_slips(tab)
  fill_slip(tab, "5", "Ben Cole", key: "enter")
  tab.click("Item 1: Against")
  change_item(open_tab("/"), 1, "Move down")
  tab.click("Record slip")
  expect tab.is_visible(refusals.outdated)
  expect items_on_slip(tab) == ["1. Repair the roof", "2. Paint the hall"]

  tab.click("Every item: Up to proxy")
  expect items_on_slip(tab) == ["1. Paint the hall", "2. Repair the roof"]
  for button in ["Item 2: Against", "Record slip", "Close"] { tab.click(button) }
  open_item(tab, 2)
  expect tab.texts(css("h2")) == ["Repair the roof"]
  expect legend(tab)[..4] == ["For 0", "Against 12", "Abstained 0", "No hand 88"]
}

test "a slip's form goes back to how it was begun, for just as long as the building is changed" {
  tab = open_with_ben_as_proxy()
  add_items(tab, "Repair the roof\nPaint the hall", "Simple majority")
  open_slips(tab)
  fill_slip(tab, "5", "Ben Cole", key: "enter")
  other = open_tab("/")
  change_item(other, 1, "Move down")
  tab.click("Item 1: Against")
  respell(other, "4", "Dov Stein")
  expect items_on_slip(tab) == ["1. Repair the roof", "2. Paint the hall"]

  other.click("Undo")
  expect items_on_slip(tab) == ["1. Paint the hall", "2. Repair the roof"]
  tab.click("Record slip")
  expect tab.texts(css(".slips .says"))[2] == "Against on item 1"
}

test "a handover follows another tab's corrected name, and a slip that it passed on can be withdrawn" {
  tab = open_with_ben_as_proxy()
  tab.click("Leave: Ben Cole")
  type_and_press(tab, "Hand the votes to", "6", "enter")
  expect tab.is_visible("Finn Ward will vote for 2, 3, 4, G1.")
  respell(open_tab("/"), "4", "Dov Stein")
  tab.click("Hand over and leave")
  expect notices(tab) == [] and legend(tab)[..2] == ["In person 28", "By proxy 60"]

  open_slips(tab)
  expect tab.texts(css(".slips small"))[1] == "3, G1, passed on to Finn Ward"
  tab.click("Withdraw the slip from Cy Dorn")
  expect notices(tab) == ["The proxy slip from Cy Dorn was withdrawn"]
  expect legend(tab)[1] == "By proxy 40"
}

test "a slip's form goes back to how it was begun, even if its instructions were overtaken first" {
  tab = open_with_ben_as_proxy()
  add_items(tab, "Repair the roof\nPaint the hall", "Simple majority")
  open_slips(tab)
  fill_slip(tab, "5", "Ben Cole", key: "enter")
  other = open_tab("/")
  change_item(other, 1, "Move down")
  tab.click("Item 1: Against")
  add_items(other, "Fix the lift", "Simple majority")
  expect items_on_slip(tab) == ["1. Paint the hall", "2. Repair the roof"]
  respell(other, "4", "Dov Stein")
  expect items_on_slip(tab) == ["1. Repair the roof", "2. Paint the hall"]
}
