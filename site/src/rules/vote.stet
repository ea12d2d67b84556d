// One vote: who speaks for each apartment, and the hands that were raised.
import json { Json }
import ./bylaws { Majority }
import ./register { Apartment, Name, Register }
import ./room { Room, Voter }
import ./threshold { Threshold }

pub table Hand | label: Str {
  in_favor     | "For"
  against      | "Against"
  abstain      | "Abstain"
}

// Where an apartment's share is counted. A silent apartment is represented, but has no hand.
pub table Stance | label: Str {
  in_favor       | "For"
  against        | "Against"
  abstain        | "Abstained"
  silent         | "No hand"
  absent         | "Not represented"
}

pub table stance_of(hand: Hand) -> Stance {
  :in_favor => :in_favor
  :against  => :against
  :abstain  => :abstain
}

// An apartment, and whoever spoke for it when the vote opened.
pub data Seat { apartment: Apartment, voter: Voter? }

pub type HandRefusal = carries_nothing(Name) | has_left(Name)

// A vote has its own copy of the roll and of the thresholds, so nothing that happens later at the
// door or to the building can change whose shares a hand carries.
pub type Vote {
  // The item's number on the agenda, or none for a motion from the floor.
  pub readonly item_number: Int? = none,
  pub readonly motion: Text,
  pub readonly majority: Majority,
  pub readonly quorum: Threshold,
  pub readonly opened_at: Moment,
  pub readonly roll: List<Seat>,
  pub readonly hands: Map<Name, Hand>,
  // The people who left while the vote was open, and haven't come back.
  pub readonly gone: Set<Name>,
}
  // No apartment has two seats.
  // allow(slow-guard): a building has hundreds of apartments, and not millions.
  claim every later in 0..@roll.size {
    every earlier in 0..later {
      @roll[earlier].apartment.label != @roll[later].apartment.label
    }
  }

pub Vote is Json

// What a vote is about.
pub data Question { item_number: Int? = none, motion: Text, majority: Majority }

pub fn Vote.new(
  question: Question,
  quorum: Threshold,
  register: Register,
  room: Room,
  now: Moment,
) -> Vote {
  claim result.roll.size == register.apartments.size
  claim every position, apartment in register.apartments {
    result.roll[position] == Seat { apartment, voter: room.voter_for(apartment.owner) }
  }

  claim result.motion == question.motion and result.majority == question.majority
  claim result.item_number == question.item_number and result.quorum == quorum
  claim result.hands.is_empty() and result.gone.is_empty()

  roll =
    register.apartments.map(apartment => Seat { apartment, voter: room.voter_for(apartment.owner) })
  Question { item_number, motion, majority } = question
  Vote { item_number, motion, majority, quorum, opened_at: now, roll, hands: Map(), gone: Set() }
}

pub fn Vote.question(self) -> Question {
  Question { item_number: @item_number, motion: @motion, majority: @majority }
}

pub fn Seat.is_voted_by(self, name: Str) -> Bool { @voter is some(voter) and voter.name == name }

// Records a person's hand in place of any earlier one, or with none, takes it down.
pub fn Vote.set_hand(edit self, name: Str, hand: Hand?) {
  claim succeeds == (@roll.any(seat => seat.voter?.name == name) and not @gone.has(name))
  claim if fails { identical(self, old self) } else { @hands.get(name) == hand }
  claim identical(self, Vote { ..old self, hands: @hands })
  claim every other: Name { other == name or @hands.get(other) == old @hands.get(other) }

  if not @roll.any(seat => seat.is_voted_by(name)) { fail HandRefusal.carries_nothing(name) }
  if @gone.has(name) { fail HandRefusal.has_left(name) }
  if hand is some(raised) { @hands[name] = raised } else { _ = @hands.swap_remove(name) }
}

// Gives this hand to every voter who is still in the room and has none yet.
pub fn Vote.set_remaining_hands(edit self, hand: Hand) {
  claim identical(self, Vote { ..old self, hands: @hands })
  claim every name, raised in old @hands { @hands.get(name) == raised }
  claim every name: Name {
    is_waiting = not @gone.has(name) and any seat in @roll { seat.voter?.name == name }
    (old @hands).has(name) or @hands.get(name) == if is_waiting { some(hand) } else { none }
  }

  for seat in @roll {
    voter = seat.voter else continue
    if not @hands.has(voter.name) and not @gone.has(voter.name) { @hands[voter.name] = hand }
  }
}

pub fn Vote.note_departure(edit self, name: Str) { _ = @gone.add(name) }

pub fn Vote.note_arrival(edit self, name: Str) { _ = @gone.swap_remove(name) }

// A hand stands once it's raised, but someone who walks out without voting represents nobody.
pub fn Vote.stance(self, seat: Seat) -> Stance {
  claim if seat.voter is none { result == :absent }
  claim if seat.voter is some(voter) {
    (result == :in_favor) == (@hands.get(voter.name) == Hand.in_favor)
      and (result == :against) == (@hands.get(voter.name) == Hand.against)
      and (result == :abstain) == (@hands.get(voter.name) == Hand.abstain)
      and (result == :absent) == (@gone.has(voter.name) and not @hands.has(voter.name))
  }

  voter = seat.voter else return :absent
  if @hands.get(voter.name) is some(hand) { return stance_of(hand) }
  if @gone.has(voter.name) { :absent } else { :silent }
}
