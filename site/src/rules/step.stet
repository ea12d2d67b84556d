// Everything that the manager can do to a meeting.
import ./agenda { Agenda }
import ./bylaws { Bylaws, Majority }
import ./register { Apartment, Name, Register }
import ./room { Instructions, Slip }
import ./vote { Hand }

pub type Step =
  | door(DoorStep)
  | floor(FloorStep)
  | amend(Amendment)
  | plan(AgendaStep)
  | instruct(owner: Name, instructions: Instructions)

pub type DoorStep =
  | arrive(Name)
  | leave(Name)
  | hand_over(leaver: Name, receiver: Name)
  | give_proxy(owner: Name, proxy: Name, instructions: Instructions)
  | withdraw_proxy(owner: Name)

pub type FloorStep =
  | open_vote(motion: Text, majority: Majority)
  | open_item(number: Int)
  | set_hand(name: Name, hand: Hand?)
  | set_remaining_hands(Hand)
  | set_mark(label: Text, mark: Hand?)
  | restart_vote
  | cancel_vote
  | close_vote

pub type Amendment =
  | name_building(Text)
  | add_apartment(Apartment)
  | correct_apartment(label: Text, corrected: Apartment)
  | remove_apartment(label: Text)
  | replace_register(Register)
  | respell(name: Name, corrected: Name)
  | set_bylaws(Bylaws)
  | change_majority(was: Majority, changed: Majority)

pub type AgendaStep =
  | add_items(motions: List<Text>, majority: Majority)
  | edit_item(number: Int, motion: Text, majority: Majority)
  | move_item(number: Int, to: Int)
  | remove_item(number: Int)

// The step as the Undo button puts it.
pub fn Step.words(self) -> Text {
  match self {
    :door(:arrive(name)) => "{name} arrived"
    :door(:leave(name)) => "{name} left"
    :door(:hand_over(leaver, receiver)) => "{leaver} left, handing over to {receiver}"
    :door(:give_proxy(owner, proxy, _)) => "{owner} named {proxy} as proxy"
    :door(:withdraw_proxy(owner)) => "The proxy slip from {owner} was withdrawn"
    :floor(:open_vote(motion, _)) => "A vote opened on “{motion}”"
    :floor(:open_item(number)) => "A vote opened on item {number}"
    :floor(:set_hand(name, some(hand))) => "{name} was marked “{hand.label}”"
    :floor(:set_hand(name, none)) => "The hand of {name} was cleared"
    :floor(:set_remaining_hands(hand)) => "Everyone else was marked “{hand.label}”"
    :floor(:set_mark(label, some(hand))) => "Apartment {label} was marked “{hand.label}”"
    :floor(:set_mark(label, none)) => "The mark on apartment {label} was taken off"
    :floor(:restart_vote) => "The vote was abandoned, and opened afresh"
    :floor(:cancel_vote) => "The vote was canceled"
    :floor(:close_vote) => "The vote closed"
    :amend(:name_building(name)) => "The building was named {name}"
    :amend(:add_apartment(added)) => "Apartment {added.words()} was added"
    :amend(:correct_apartment(label, corrected)) => "Apartment {label} became {corrected.words()}"
    :amend(:remove_apartment(label)) => "Apartment {label} was removed"
    :amend(:replace_register(_)) => "A new list of apartments was imported"
    :amend(:respell(name, corrected)) => "The name {name} was corrected to {corrected}"
    :amend(:set_bylaws(_) | :change_majority(_, _)) => "The building's rules were changed"
    :plan(:add_items(motions, _)) => "The agenda gained {motions.size.with_noun("item", "items")}"
    :plan(:edit_item(number, _, _)) => "Item {number} was edited"
    :plan(:move_item(number, to)) => "Item {number} became item {to}"
    :plan(:remove_item(number)) => "Item {number} was removed"
    :instruct(owner, _) => "The instructions from {owner} were corrected"
  }
}

// The journal also spells out items and instructions, given how things stood before the step.
pub fn Step.full_words(self, before: Agenda, slips: Map<Name, Slip>) -> Text {
  match self {
    :door(:give_proxy(_, _, instructions)) if not instructions.is_empty() =>
      "{@words()}, with instructions: {instruction_words(before, instructions)}"
    :instruct(owner, corrected) if slips.get(owner) is some(slip) =>
      "{@words()}: {correction_words(before, slip.instructions, corrected)}"
    :plan(:add_items(motions, majority)) =>
      "{@words()}: {motions.map(motion => "“{motion}”").join(", ")} ({majority.name})"
    :plan(:edit_item(number, motion, majority)) if before.item(number) is some(was) =>
      "{@words()}: “{was.motion}” ({was.majority.name}) became “{motion}” ({majority.name})"
    :plan(:move_item(number, _) | :remove_item(number)) | :floor(:open_item(number))
      if before.item(number) is some(item) => "{@words()}: “{item.motion}”"
    else => @words()
  }
}

fn instruction_words(listed: Agenda, instructions: Instructions) -> Text {
  var parts = List<Text>()
  for position, item in listed.items {
    hand = instructions.get(item.id) else continue
    parts.push("{hand.label} on {listed.mention(item, position + 1)}")
  }

  parts.join("; ")
}

fn correction_words(listed: Agenda, was: Instructions, corrected: Instructions) -> Text {
  var parts = List<Text>()
  for position, item in listed.items {
    (from, to) = (was.get(item.id), corrected.get(item.id))
    if from == to { continue }
    parts.push(
      "{listed.mention(item, position + 1)} from {choice_words(from)} to {choice_words(to)}"
    )
  }

  parts.join("; ")
}

fn choice_words(instruction: Hand?) -> Text { instruction?.label else "the proxy's choice" }
