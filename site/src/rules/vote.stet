// One vote: who speaks for each apartment, the hands that were raised, and any apartments that were
// marked by themselves.
import json { Json }
import ./agenda { ItemId }
import ./bylaws { Majority }
import ./expected
import ./register { Apartment, Name, Register }
import ./room { Room, Voter }
import ./threshold { Threshold }

pub table Hand | label: Str {
  in_favor     | "For"
  against      | "Against"
  abstain      | "Abstain"
}

// Where an apartment's share is counted. A silent apartment is represented, but has no hand.
pub table Stance | label: Str {
  in_favor       | "For"
  against        | "Against"
  abstain        | "Abstained"
  silent         | "No hand"
  absent         | "Not represented"
}

pub table stance_of(hand: Hand) -> Stance {
  :in_favor => :in_favor
  :against  => :against
  :abstain  => :abstain
}

// An apartment, whoever spoke for it when the vote opened, and what its slip then told her to do.
pub data Seat { apartment: Apartment, voter: Voter?, instruction: Hand? = none }

pub type HandRefusal =
  | carries_nothing(Name)
  | only_instructed(Name)
  | has_left(Name)
  | not_represented(label: Text)
  | instructed(label: Text)

// A vote has its own copy of the roll and of the thresholds, so nothing that happens later at the
// door or to the building can change whose shares a hand carries.
pub type Vote {
  // The item's number on the agenda, or none for a motion from the floor.
  pub readonly item_number: Int? = none,
  pub readonly motion: Text,
  pub readonly majority: Majority,
  pub readonly quorum: Threshold,
  pub readonly opened_at: Moment,
  pub readonly roll: List<Seat>,
  pub readonly hands: Map<Name, Hand>,
  // The apartments that vote apart from their voter's hand, by label.
  pub readonly marks: Map<Text, Hand> = Map(),
  // The people who left while the vote was open, and haven't come back.
  pub readonly gone: Set<Name>,
}
  // Rule 1: no apartment has two seats.
  // allow(slow-guard): a building has hundreds of apartments, and not millions.
  claim every later in 0..@roll.size {
    every earlier in 0..later {
      @roll[earlier].apartment.label != @roll[later].apartment.label
    }
  }
  // Rule 5: an instruction is no postal vote, and none applies to a motion from the floor.
  claim every seat in @roll {
    seat.instruction is none or (seat.voter is not none and @item_number is not none)
  }
  // A mark is on an apartment that has a voter, and never on one that's instructed.
  // allow(slow-guard): few apartments are marked.
  claim every label, _ in @marks {
    any seat in @roll {
      seat.apartment.label == label and seat.voter is not none and seat.instruction is none
    }
  }

pub Vote is Json

// What a vote is about.
pub data Question { item_number: Int? = none, motion: Text, majority: Majority }

pub fn Vote.new(
  question: Question,
  item: ItemId?,
  quorum: Threshold,
  register: Register,
  room: Room,
  now: Moment,
) -> Vote {
  proved require item is none or question.item_number is not none
  claim result.roll.size == register.apartments.size
  claim every position, apartment in register.apartments {
    result.roll[position] == expected.seat_of(room, apartment, item)
  }

  claim result.motion == question.motion and result.majority == question.majority
  claim result.item_number == question.item_number and result.quorum == quorum
  claim result.hands.is_empty() and result.marks.is_empty() and result.gone.is_empty()

  roll = register.apartments.map(apartment => seat_for(room, apartment, item))
  Question { item_number, motion, majority } = question
  Vote { item_number, motion, majority, quorum, opened_at: now, roll, hands: Map(), gone: Set() }
}

// The seat that an apartment gets if a vote opens now, on this item or from the floor.
pub fn seat_for(room: Room, apartment: Apartment, item: ItemId?) -> Seat {
  claim result == expected.seat_of(room, apartment, item)

  voter = room.voter_for(apartment.owner)
  if voter is not none and item is some(id) {
    return Seat { apartment, voter, instruction: room.instruction(apartment.owner, id) }
  }

  Seat { apartment, voter }
}

pub fn Vote.question(self) -> Question {
  Question { item_number: @item_number, motion: @motion, majority: @majority }
}

pub fn Seat.is_voted_by(self, name: Str) -> Bool { @voter is some(voter) and voter.name == name }

pub fn Vote.follows_hand(self, seat: Seat) -> Bool {
  seat.instruction is none and not @marks.has(seat.apartment.label)
}

// Records a person's hand in place of any earlier one, or with none, takes it down. She has one
// even if marks leave it nothing to carry, since they may come off.
pub fn Vote.set_hand(edit self, name: Str, hand: Hand?) {
  claim succeeds == (expected.has_hand(self, name) and not @gone.has(name))
  claim if fails { identical(self, old self) } else { @hands.get(name) == hand }
  claim identical(self, Vote { ..old self, hands: @hands })
  claim every other: Name { other == name or @hands.get(other) == old @hands.get(other) }

  if not @roll.any(seat => seat.is_voted_by(name)) { fail HandRefusal.carries_nothing(name) }
  if not @roll.any(seat => seat.is_voted_by(name) and seat.instruction is none) {
    fail HandRefusal.only_instructed(name)
  }

  if @gone.has(name) { fail HandRefusal.has_left(name) }
  if hand is some(raised) { @hands[name] = raised } else { _ = @hands.swap_remove(name) }
}

// Gives this hand to every voter who is still in the room, has shares for it and has none yet.
pub fn Vote.set_remaining_hands(edit self, hand: Hand) {
  claim identical(self, Vote { ..old self, hands: @hands })
  claim every name, raised in old @hands { @hands.get(name) == raised }
  claim every name: Name {
    is_waiting = not @gone.has(name) and expected.hand_carries_shares(self, name)
    (old @hands).has(name) or @hands.get(name) == if is_waiting { some(hand) } else { none }
  }

  for done, seat in @roll {
    invariant every name: Name {
      is_waiting = not @gone.has(name)
        and any earlier in @roll[..done] { earlier.voter?.name == name and @follows_hand(earlier) }

      (old @hands).has(name) or @hands.get(name) == if is_waiting { some(hand) } else { none }
    }

    voter = seat.voter else continue
    if not @follows_hand(seat) { continue }
    if not @hands.has(voter.name) and not @gone.has(voter.name) { @hands[voter.name] = hand }
  }
}

// Records an apartment's mark in place of any earlier one, or with none, takes it off.
pub fn Vote.set_mark(edit self, label: Str, mark: Hand?) {
  claim succeeds == any seat in @roll {
    seat.apartment.label == label
      and seat.instruction is none
      and seat.voter is some(voter)
      and not @gone.has(voter.name)
  }

  claim if fails { identical(self, old self) } else { @marks.get(label) == mark }
  claim identical(self, Vote { ..old self, marks: @marks })
  claim every other: Text { other == label or @marks.get(other) == old @marks.get(other) }

  seat = @roll.first_where(it => it.apartment.label == label)
    else fail HandRefusal.not_represented(label)
  voter = seat.voter else fail HandRefusal.not_represented(label)
  if seat.instruction is not none { fail HandRefusal.instructed(label) }
  if @gone.has(voter.name) { fail HandRefusal.has_left(voter.name) }
  if mark is some(hand) { @marks[label] = hand } else { _ = @marks.swap_remove(label) }
}

pub fn Vote.note_departure(edit self, name: Str) { _ = @gone.add(name) }

pub fn Vote.note_arrival(edit self, name: Str) { _ = @gone.swap_remove(name) }

// An instruction stands from the opening, and a mark or a hand once it's recorded. Any other share
// drops out if its voter walks out.
pub fn Vote.stance(self, seat: Seat) -> Stance {
  // Rule 1: a share goes where its instruction says, or else its mark, or else its voter's hand.
  claim if seat.voter is none { result == :absent }

  // Rule 4: an instructed share counts as instructed.
  claim if seat.voter is not none and seat.instruction is some(hand) {
    (result == :in_favor) == (hand == :in_favor)
      and (result == :against) == (hand == :against)
      and (result == :abstain) == (hand == :abstain)
  }

  // Rule 6: a marked apartment counts as marked.
  spec mark = @marks.get(seat.apartment.label)
  claim if @roll.has(seat) and mark is some(hand) {
    (result == :in_favor) == (hand == :in_favor)
      and (result == :against) == (hand == :against)
      and (result == :abstain) == (hand == :abstain)
  }

  // Rule 8: any other counts by its voter's hand, and drops out if she has left without one.
  claim if seat.voter is some(voter) and seat.instruction is none and mark is none {
    (result == :in_favor) == (@hands.get(voter.name) == Hand.in_favor)
      and (result == :against) == (@hands.get(voter.name) == Hand.against)
      and (result == :abstain) == (@hands.get(voter.name) == Hand.abstain)
      and (result == :absent) == (@gone.has(voter.name) and not @hands.has(voter.name))
  }

  voter = seat.voter else return :absent
  if seat.instruction is some(hand) { return stance_of(hand) }
  if @marks.get(seat.apartment.label) is some(hand) { return stance_of(hand) }
  if @hands.get(voter.name) is some(hand) { return stance_of(hand) }
  if @gone.has(voter.name) { :absent } else { :silent }
}
