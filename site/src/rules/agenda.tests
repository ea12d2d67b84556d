import json
import ./meeting { Meeting, MeetingRefusal }
import ./register { Register }
import ./step { Step }

const simple = bylaws.usual().majorities[0]
const two_thirds = bylaws.usual().majorities[1]

fn perform(edit meeting: Meeting, step: Step) { meeting.apply(step, Moment.epoch()) }

fn three_items() -> Meeting {
  var meeting = Meeting("Elm House", Register(), bylaws.usual())
  perform(edit meeting, :plan(:add_items(["Accounts", "Roof", "Hall"], simple)))
  meeting
}

fn motions(meeting: Meeting) -> List<Text> { meeting.agenda.items.map(item => item.motion) }

test "an item keeps its id when it's moved or reworded, and a removed one's isn't used again" {
  var meeting = three_items()
  perform(edit meeting, :plan(:move_item(1, 3)))
  perform(edit meeting, :plan(:edit_item(1, "Roof in May", two_thirds)))
  perform(edit meeting, :plan(:remove_item(2)))
  perform(edit meeting, :plan(:add_items(["Lift"], simple)))
  expect motions(meeting) == ["Roof in May", "Accounts", "Lift"]
  expect meeting.agenda.items.map(item => item.id) == [2, 1, 4]
  expect json.try_decode<Meeting>(json.encode(meeting)) == meeting
}

test "a number that's no item's is refused" {
  number = each(0, 4)
  var meeting = three_items()
  step: Step = :plan(
    each(
      :edit_item(number, "Lift", simple),
      :move_item(number, 1),
      :move_item(1, number),
      :remove_item(number),
    )
  )
  expect perform(edit meeting, step) fails AgendaRefusal.no_such_item
}

test "an item follows its majority, which can't be removed" {
  var meeting = three_items()
  half = Majority { ..simple, name: "Half", base: :building }
  perform(edit meeting, :plan(:edit_item(2, "Roof", two_thirds)))
  perform(edit meeting, :amend(:change_majority(simple, half)))
  expect meeting.agenda.items.map(item => item.majority) == [half, two_thirds, half]
  expect perform(
    edit meeting,
    :amend(:set_bylaws(bylaws.usual())),
  ) fails AgendaRefusal.majority_in_use(_)
  expect perform(
    edit meeting,
    :plan(:add_items(["Lift"], simple)),
  ) fails AgendaRefusal.not_a_majority(_)
}

test "the agenda can't change during a vote, and the journal notes each change after one" {
  var meeting = three_items()
  perform(edit meeting, :floor(:open_vote("Chair", simple)))
  expect perform(edit meeting, :plan(:remove_item(1))) fails MeetingRefusal.vote_is_open
  steps: List<Step> = [
    :floor(:close_vote),
    :plan(:move_item(3, 1)),
    :plan(:move_item(2, 2)),
    :plan(:edit_item(3, "Roof", simple)),
    :plan(:edit_item(3, "Roof in May", two_thirds)),
    :plan(:remove_item(2)),
    :plan(:add_items(["Lift", "Bikes"], simple)),
  ]
  for step in steps { perform(edit meeting, step) }

  expect meeting.journal.map(entry => entry.text) == [
    "A vote opened on “Chair”",
    "The vote closed",
    "Item 3 became item 1: “Hall”",
    "Item 3 was edited: “Roof” (Simple majority) became “Roof in May” (Two thirds)",
    "Item 2 was removed: “Accounts”",
    "The agenda gained 2 items: “Lift”, “Bikes” (Simple majority)",
  ]
}

test "once an item has a closed vote, nothing can change what its number means" {
  var meeting = three_items()
  perform(edit meeting, :floor(:open_item(2)))
  perform(edit meeting, :floor(:close_vote))
  expect perform(
    edit meeting,
    :plan(:edit_item(2, "Lift", simple)),
  ) fails AgendaRefusal.already_voted_on(2)
  expect perform(
    edit meeting,
    :plan(each(:move_item(3, 1), :remove_item(3))),
  ) fails AgendaRefusal.numbering_is_fixed
  expect perform(
    edit meeting,
    :floor(:open_vote("ROOF", simple)),
  ) fails AgendaRefusal.on_the_agenda(2)
  expect meeting.journal[0].text == "A vote opened on item 2: “Roof”"
}
