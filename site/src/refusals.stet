// What the manager is told when the rules refuse a step.
import ./rules/agenda { AgendaRefusal }
import ./rules/comparing { has_digit, tidy }
import ./rules/meeting { MeetingRefusal }
import ./rules/register { ListedTwice }
import ./rules/room { DoorRefusal }
import ./rules/vote { HandRefusal }

pub table at_door(refusal: DoorRefusal) -> Text {
  :not_here(name)      => "{name} isn't in the room."
  :owner_is_here(name) => "{name} is in the room, and can hand over on leaving."
  :own_proxy           => "Nobody can be their own proxy."
  :name_taken(name)    => "Someone else is already called {name}."
  :no_slip(name)       => "There's no slip from {name}."
}

pub table of_hand(refusal: HandRefusal) -> Text {
  :carries_nothing(name)  => "{name} carries no shares in this vote."
  :only_instructed(name)  => "All that {name} carries is counted by instruction."
  :has_left(name)         => "{name} has left the room."
  :not_represented(label) => "Nobody speaks for apartment {label} in this vote."
  :instructed(label)      => "Apartment {label} is counted by instruction."
}

pub table of_agenda(refusal: AgendaRefusal) -> Text {
  :no_such_item             => "That item isn't on the agenda."
  :not_a_majority(name)     => "“{name}” isn't one of the building's rules."
  :majority_in_use(item)    => "{item.majority.name} can't be removed, since the item “{item.motion}” uses it."
  :already_decided(number)  => "Item {number} has been decided."
  :already_voted_on(number) => "Item {number} has a closed vote, so it can't be edited."
  :numbering_is_fixed       => "An item has a closed vote, so none can be moved or removed."
  :on_the_agenda(number)    => "That's item {number} on the agenda. Open its vote from there."
}

pub table of_step(refusal: MeetingRefusal) -> Text {
  :already_here(name)       => "{name} is already in the room."
  :no_such_apartment(label) => "There's no such apartment as “{label}”."
  :vote_is_open             => "Close or cancel the open vote first."
  :no_open_vote             => "No vote is open."
}

// For text that's nobody's whole name or label. With a digit, it's taken for a mistyped apartment.
pub fn of_unknown(typed: Str) -> Text? {
  if has_digit(typed) { of_step(:no_such_apartment(tidy(typed))) } else { none }
}

pub fn of_repeat(repeat: ListedTwice) -> Text { "Apartment {repeat.label} is already listed." }

pub const outdated = "Nothing was done, since another tab has changed the meeting. Start again."
