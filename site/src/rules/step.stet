// Everything that the manager can do to a meeting.
import ./bylaws { Bylaws, Majority }
import ./register { Apartment, Name, Register }
import ./vote { Hand }

pub type Step = door(DoorStep) | floor(FloorStep) | amend(Amendment)

pub type DoorStep =
  | arrive(Name)
  | leave(Name)
  | hand_over(leaver: Name, receiver: Name)
  | give_proxy(owner: Name, proxy: Name)
  | withdraw_proxy(owner: Name)

pub type FloorStep =
  | open_vote(motion: Text, majority: Majority)
  | set_hand(name: Name, hand: Hand?)
  | set_remaining_hands(Hand)
  | restart_vote
  | cancel_vote
  | close_vote

pub type Amendment =
  | name_building(Text)
  | add_apartment(Apartment)
  | correct_apartment(label: Text, corrected: Apartment)
  | remove_apartment(label: Text)
  | replace_register(Register)
  | respell(name: Name, corrected: Name)
  | set_bylaws(Bylaws)

// The step as the journal and the Undo button put it.
pub fn Step.words(self) -> Text {
  match self {
    :door(:arrive(name)) => "{name} arrived"
    :door(:leave(name)) => "{name} left"
    :door(:hand_over(leaver, receiver)) => "{leaver} left, handing over to {receiver}"
    :door(:give_proxy(owner, proxy)) => "{owner} named {proxy} as proxy"
    :door(:withdraw_proxy(owner)) => "The proxy slip from {owner} was withdrawn"
    :floor(:open_vote(motion, _)) => "A vote opened on “{motion}”"
    :floor(:set_hand(name, some(hand))) => "{name} was marked “{hand.label}”"
    :floor(:set_hand(name, none)) => "The hand of {name} was cleared"
    :floor(:set_remaining_hands(hand)) => "Everyone else was marked “{hand.label}”"
    :floor(:restart_vote) => "The vote was abandoned, and opened afresh"
    :floor(:cancel_vote) => "The vote was canceled"
    :floor(:close_vote) => "The vote closed"
    :amend(:name_building(name)) => "The building was named {name}"
    :amend(:add_apartment(added)) => "Apartment {added.words()} was added"
    :amend(:correct_apartment(label, corrected)) => "Apartment {label} became {corrected.words()}"
    :amend(:remove_apartment(label)) => "Apartment {label} was removed"
    :amend(:replace_register(_)) => "A new list of apartments was imported"
    :amend(:respell(name, corrected)) => "The name {name} was corrected to {corrected}"
    :amend(:set_bylaws(_)) => "The building's rules were changed"
  }
}
