// What each step has to do to a meeting, one person at a time. `Meeting.apply` is proved to agree.
// This calls none of the code that takes the steps, or a mistake there would be a mistake here too.
import ./agenda { Agenda, Item, ItemId }
import ./bylaws { Bylaws, Majority }
import ./comparing { has_digit, is_same_text }
import ./meeting { Meeting }
import ./register { Apartment, Name }
import ./room { Instructions, Room, Slip }
import ./step { AgendaStep, Amendment, DoorStep, FloorStep, Step }
import ./tally
import ./vote { Hand, Seat, Vote }

pub spec fn owns_apartment(meeting: Meeting, name: Name) -> Bool {
  any apartment in meeting.register.apartments { apartment.owner == name }
}

pub spec fn instruction(room: Room, owner: Name, item: ItemId) -> Hand? {
  (try room.slips.get(owner)).instructions.get(item)
}

pub spec fn last_entered(before: Room, step: Step, owner: Name, item: ItemId) -> Hand? {
  match step {
    :door(:give_proxy(giver, _, entered)) | :instruct(giver, entered) if giver == owner =>
      entered.get(item)
    else => instruction(before, owner, item)
  }
}

pub spec fn is_about(listed: Agenda, instructions: Instructions) -> Bool {
  every id, _ in instructions {
    any item in listed.items { item.id == id }
  }
}

pub spec fn is_fair_at_door(meeting: Meeting, step: DoorStep) -> Bool {
  present = meeting.room.present
  match step {
    :arrive(comer) => not present.has(comer)
    :leave(leaver) => present.has(leaver)
    :hand_over(leaver, receiver) =>
      leaver != receiver and present.has(leaver) and present.has(receiver)
    // An absent owner's slip may name anyone else, except a stranger whose name has a digit.
    :give_proxy(owner, proxy, instructions) => owner != proxy
      and is_about(meeting.agenda, instructions)
      and not present.has(owner)
      and (is_known(meeting, proxy) or not has_digit(proxy))
    :withdraw_proxy(_) => true
  }
}

pub spec fn is_present_after(before: Meeting, step: DoorStep, name: Name) -> Bool {
  was_present = before.room.present.has(name)
  match step {
    :arrive(comer) => was_present or name == comer
    :leave(leaver) | :hand_over(leaver, _) => was_present and name != leaver
    :give_proxy(_, _, _) | :withdraw_proxy(_) => was_present
  }
}

pub spec fn slip_after(before: Meeting, step: DoorStep, owner: Name) -> Slip? {
  on_file = before.room.slips.get(owner)
  match step {
    :arrive(comer) if comer == owner => none
    :arrive(comer) if on_file is some(slip) and slip.proxy == comer => Slip {
      ..slip,
      substitute: none,
    }
    :hand_over(leaver, receiver) if leaver == owner => if owns_apartment(before, owner) {
      Slip { proxy: receiver }
    } else {
      none
    }
    :hand_over(leaver, receiver) if before.bylaws.allows_substitutes => {
      slip = try on_file
      is_hers = slip.proxy == leaver or slip.substitute == leaver
      if is_hers { Slip { ..slip, substitute: receiver } } else { slip }
    }
    :give_proxy(giver, proxy, instructions) if giver == owner => Slip { proxy, instructions }
    :withdraw_proxy(giver) if giver == owner => none
    else => on_file
  }
}

// An instruction counts only on its own item, and only if someone in the room carries the slip.
pub spec fn seat_of(room: Room, apartment: Apartment, item: ItemId?) -> Seat {
  voter = room.voter_for(apartment.owner)
  id = item else return Seat { apartment, voter, instruction: none }
  if voter is none { return Seat { apartment, voter, instruction: none } }
  Seat { apartment, voter, instruction: instruction(room, apartment.owner, id) }
}

pub spec fn has_hand(vote: Vote, name: Name) -> Bool {
  any seat in vote.roll { seat.voter?.name == name and seat.instruction is none }
}

pub spec fn hand_carries_shares(vote: Vote, name: Name) -> Bool {
  any seat in vote.roll {
    seat.voter?.name == name
      and seat.instruction is none
      and not vote.marks.has(seat.apartment.label)
  }
}

// These two ask the room itself who is here, and not the vote's own note of who has left.
pub spec fn can_raise_hand(meeting: Meeting, vote: Vote, name: Name) -> Bool {
  meeting.room.present.has(name) and has_hand(vote, name)
}

pub spec fn can_be_marked(meeting: Meeting, vote: Vote, label: Text) -> Bool {
  any seat in vote.roll {
    seat.apartment.label == label
      and seat.instruction is none
      and seat.voter is some(voter)
      and meeting.room.present.has(voter.name)
  }
}

pub spec fn is_decided(meeting: Meeting, number: Int) -> Bool {
  any vote in meeting.closed_votes { vote.item_number == number and tally.is_valid(vote) }
}

pub spec fn is_off_agenda(meeting: Meeting, motion: Str) -> Bool {
  every position, item in meeting.agenda.items {
    is_decided(meeting, position + 1) or not is_same_text(item.motion, motion)
  }
}

pub spec fn is_fair_on_floor(meeting: Meeting, step: FloorStep) -> Bool {
  vote = meeting.open_vote else return match step {
    :open_vote(motion, _) => is_off_agenda(meeting, motion)
    :open_item(number) =>
      1 <= number <= meeting.agenda.items.size and not is_decided(meeting, number)
    else => false
  }

  match step {
    :open_vote(_, _) | :open_item(_) => false
    :set_hand(name, _) => can_raise_hand(meeting, vote, name)
    :set_mark(label, _) => can_be_marked(meeting, vote, label)
    :set_remaining_hands(_) | :restart_vote | :cancel_vote | :close_vote => true
  }
}

// For a step that leaves this vote open.
pub spec fn hand_after(before: Meeting, vote: Vote, step: Step, name: Name) -> Hand? {
  raised = vote.hands.get(name)
  match step {
    :floor(:set_hand(tapped, hand)) if tapped == name => hand
    :floor(:set_remaining_hands(hand))
      if raised is none and before.room.present.has(name) and hand_carries_shares(vote, name) =>
        hand
    :floor(:restart_vote) => none
    else => raised
  }
}

// The same for an apartment's mark.
pub spec fn mark_after(vote: Vote, step: Step, label: Text) -> Hand? {
  match step {
    :floor(:set_mark(tapped, mark)) if tapped == label => mark
    :floor(:restart_vote) => none
    else => vote.marks.get(label)
  }
}

// An owner, or anyone who is in the room, is named on a slip or is on the open vote's roll.
pub spec fn is_known(meeting: Meeting, name: Name) -> Bool {
  owns_apartment(meeting, name)
    or meeting.room.present.has(name)
    or (any _, slip in meeting.room.slips { slip.proxy == name or slip.substitute == name })
    or (meeting.open_vote is some(vote) and any seat in vote.roll { seat.voter?.name == name })
}

pub spec fn is_fair_amendment(meeting: Meeting, amendment: Amendment) -> Bool {
  listed = meeting.register.apartments
  meeting.open_vote is none and match amendment {
    :add_apartment(added) => every other in listed { not is_same_text(other.label, added.label) }
    :correct_apartment(label, corrected) => (every other in listed { other.label != label })
      or every other in listed {
        other.label == label or not is_same_text(other.label, corrected.label)
      }
    // Even a slip from someone who owns nothing mustn't become another person's.
    :respell(name, corrected) => not meeting.room.slips.has(corrected) and every other: Name {
      other == name or not is_known(meeting, other) or not is_same_text(other, corrected)
    }
    :set_bylaws(changed) => every item in meeting.agenda.items {
      changed.majorities.has(item.majority)
    }
    :name_building(_) | :remove_apartment(_) | :replace_register(_) | :change_majority(_, _) => true
  }
}

pub spec fn is_bylaws_after(before: Bylaws, amendment: Amendment, after: Bylaws) -> Bool {
  match amendment {
    :set_bylaws(changed) => after == changed
    :change_majority(was, changed) => after.quorum == before.quorum
      and after.allows_substitutes == before.allows_substitutes
      and after.majorities == before.majorities.map(it => if it == was { changed } else { it })
    else => after == before
  }
}

pub spec fn is_amended(before: [Apartment], amendment: Amendment, after: [Apartment]) -> Bool {
  match amendment {
    :name_building(_) | :set_bylaws(_) | :change_majority(_, _) => after == before
    :add_apartment(added) => after == before + [added]
    :correct_apartment(label, corrected) =>
      after == before.map(was => if was.label == label { corrected } else { was })
    :remove_apartment(label) => every apartment: Apartment {
      after.has(apartment) == (apartment.label != label and before.has(apartment))
    }
    :replace_register(imported) => after == imported.apartments
    :respell(name, corrected) => after.size == before.size and every position, was in before {
      after[position] == Apartment { ..was, owner: respelled(was.owner, name, corrected) }
    }
  }
}

// An owner's slip, once the building has been amended.
pub spec fn kept_slip(before: Meeting, amended: Meeting, owner: Name) -> Slip? {
  slip = try before.room.slips.get(owner)
  if not owns_apartment(amended, owner) { return none }
  if amended.bylaws.allows_substitutes { slip } else { Slip { ..slip, substitute: none } }
}

// What someone is called once `name` has been corrected.
pub spec fn respelled(someone: Name, name: Name, corrected: Name) -> Name {
  if someone == name { corrected } else { someone }
}

pub spec fn respelled_slip(on_file: Slip?, name: Name, corrected: Name) -> Slip? {
  slip = try on_file
  Slip {
    proxy: if slip.proxy == name { corrected } else { slip.proxy },
    substitute: if slip.substitute == name { some(corrected) } else { slip.substitute },
    instructions: slip.instructions,
  }
}

pub spec fn is_fair_plan(meeting: Meeting, change: AgendaStep) -> Bool {
  last = meeting.agenda.items.size
  may_renumber = every vote in meeting.closed_votes { vote.item_number is none }
  meeting.open_vote is none and match change {
    :add_items(_, majority) => meeting.bylaws.majorities.has(majority)
    :edit_item(number, _, majority) => 1 <= number <= last
      and meeting.bylaws.majorities.has(majority)
      and every vote in meeting.closed_votes { vote.item_number != number }
    :move_item(number, to) => may_renumber and 1 <= number <= last and 1 <= to <= last
    :remove_item(number) => may_renumber and 1 <= number <= last
  }
}

pub spec fn is_agenda_after(before: [Item], step: Step, after: [Item]) -> Bool {
  match step {
    :plan(:add_items(motions, majority)) => is_added(before, motions, majority, after)
    :plan(:edit_item(number, motion, majority)) => after.size == before.size
      and every at, item in before {
        after[at] == if at + 1 == number { Item { id: item.id, motion, majority } } else { item }
      }
    :plan(:move_item(number, to)) => after.size == before.size
      and every at, item in before { after.get(number_after_move(at + 1, number, to) - 1) == item }
    :plan(:remove_item(number)) => after.size == before.size - 1 and every at, item in after {
      item == before[if at + 1 < number { at } else { at + 1 }]
    }
    :amend(:change_majority(was, changed)) => after.size == before.size
      and every at, item in before {
        after[at] == if item.majority == was { Item { ..item, majority: changed } } else { item }
      }
    else => after == before
  }
}

pub spec fn is_added(before: [Item], motions: [Text], majority: Majority, after: [Item]) -> Bool {
  after.size == before.size + motions.size and every at, item in after {
    if at < before.size {
      item == before[at]
    } else {
      item.motion == motions[at - before.size] and item.majority == majority
    }
  }
}

spec fn number_after_move(number: Int, moved: Int, to: Int) -> Int {
  if number == moved { return to }
  if moved < number <= to { return number - 1 }
  if to <= number < moved { number + 1 } else { number }
}
