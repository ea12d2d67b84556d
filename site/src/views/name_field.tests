import test_tabs { BrowserTab, css, open_tab, role }
import unicode
import ../helpers { leave, open_building, open_lookalikes, type_and_press }

with test_tabs

// Each name and label is inside one above it, and "Lée" is both a name and a label.
const nested = """
  112a,Anne-Mary Lée,1
  Lée,Anne-Mary Lée,2
  12a,Mary Lée,4
  2a,Lée,8
  2,Ry,16
  """

table Owner | called: Str     | apartment: Str {
  anne      | "Anne-Mary Lée" | "112a"
  mary      | "Mary Lée"      | "12a"
  lee       | "Lée"           | "2a"
  ry        | "Ry"            | "2"
}

// A way to type the whole of someone's name or label.
data Typing { meant: Owner, is_label: Bool, in_capitals: Bool, has_stray_spaces: Bool }

fn Typing.text(self) -> Text {
  var text: Text = if @is_label { @meant.apartment } else { @meant.called }
  if @in_capitals { text = unicode.upper(text) }
  if @has_stray_spaces { " {text.replace(" ", "  ")}\u{a0}" } else { text }
}

// Where it's typed, with the other person in that form.
type Field = search | slip_owner(proxy: Owner) | slip_proxy(owner: Owner) | receiver(leaver: Owner)

type Finish = enter | tab | button

fn fill_and_send(tab: BrowserTab, field: Str, text: Str, finish: Finish, button: Str) {
  tab.type(field, text)
  if finish != :button { tab.press(finish.name) }
  if not tab.is_disabled(button) { tab.press_in(button, "enter") }
}

test "a whole name or label gives that person or nobody, in every field and by every key" (
  present: Set<Owner>,
  field: Field,
  typing: Typing,
  finish: Finish,
) {
  set_time_limit(300s)
  tab = open_building(nested)
  for owner in present { tab.click("Check in {owner.called}") }
  if field is :receiver(leaver) and not present.has(leaver) {
    tab.click("Check in {leaver.called}")
  }

  meant = typing.meant
  before = tab.texts(css(".last-change"))
  (is_allowed, change) = match field {
    :search => {
      type_and_press(tab, "Find a name or an apartment", typing.text(), "enter")
      (not present.has(meant), "{meant.called} arrived")
    }
    :slip_owner(proxy) => {
      tab.click("Proxy slips (0)")
      tab.type("Proxy", proxy.called)
      fill_and_send(tab, "Absent owner", typing.text(), finish, "Record slip")
      (not present.has(meant) and meant != proxy, "{meant.called} named {proxy.called} as proxy")
    }
    :slip_proxy(owner) => {
      tab.click("Proxy slips (0)")
      tab.type("Absent owner", owner.called)
      fill_and_send(tab, "Proxy", typing.text(), finish, "Record slip")
      (not present.has(owner) and meant != owner, "{owner.called} named {meant.called} as proxy")
    }
    :receiver(leaver) => {
      tab.click("Leave: {leaver.called}")
      fill_and_send(tab, "Hand the votes to", typing.text(), finish, "Hand over and leave")
      (
        present.has(meant) and meant != leaver,
        "{leaver.called} left, handing over to {meant.called}",
      )
    }
  }

  expect tab.texts(css(".last-change")) == if is_allowed { [change] } else { before }
}

fn highlighted(tab: BrowserTab) -> List<Text> {
  tab.texts(css("[role=option][aria-selected=true]"))
}

test "the arrow keys reach another suggestion, whether or not the one meant can be chosen" {
  tab = open_lookalikes()
  tab.click("Proxy slips (0)")
  tab.type("Absent owner", "2")
  expect tab.texts(role(:option)) == ["Yuri Pak 2", "Dov Stern 12"]
  expect highlighted(tab) == ["Yuri Pak 2"]
  tab.press("down")
  tab.press("enter")
  expect tab.value("Absent owner") == "Dov Stern"

  tab.type("Absent owner", "3")
  expect tab.texts(role(:option)) == ["Eva Holm 13"] and highlighted(tab).is_empty()
  tab.press("down")
  tab.press("enter")
  expect tab.value("Absent owner") == "Eva Holm"
}

test "a highlight doesn't outlast more typing" {
  tab = open_lookalikes()
  tab.click("Check in Mary Lee")
  tab.click("Proxy slips (0)")
  type_and_press(tab, "Absent owner", "Mary Le", "down")
  expect highlighted(tab) == ["Anne-Mary Lee 14"]
  type_and_press(tab, "Absent owner", "Mary Lee", "enter")
  expect tab.value("Absent owner") == "Mary Lee"
}

test "the highlight doesn't pass to someone else when another tab checks her out" {
  tab = open_lookalikes()
  tab.click("Check in Yuri Pak")
  tab.click("Check in Dov Stern")
  second = open_tab("/")
  tab.click("Leave: Ben Cole")
  tab.type("Hand the votes to", "2")
  if each(false, true) {
    tab.press("down")
    tab.press("up")
  }

  expect highlighted(tab) == ["Yuri Pak 2"]
  leave(second, "Yuri Pak")
  tab.press("enter")
  expect tab.value("Hand the votes to") == "2" and tab.is_visible("Yuri Pak isn't in the room.")
}
