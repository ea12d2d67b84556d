// The longer claims of `Meeting.apply`, spelled out under the same headings. Each compares the
// meeting, or its open vote, before a step and after it. `Meeting.apply` says when each holds.
import ./agenda { ItemId }
import ./bylaws { Majority }
import ./comparing { is_same_text }
import ./expected { instruction, respelled }
import ./meeting { Meeting }
import ./register { Name }
import ./room { Instructions, Room, Slip, Voter }
import ./step { DoorStep, Step }
import ./vote { Hand, Vote, stance_of }

// ---- Rule 2: an owner who arrives takes back her proxy for later votes only

pub spec fn speaks_for_herself(after: Room, name: Name) -> Bool {
  after.voter_for(name) == Voter { name, capacity: :owner } and not after.slips.has(name)
}

pub spec fn has_same_terms(before: Vote, after: Vote) -> Bool {
  after.item_number == before.item_number
    and after.motion == before.motion
    and after.roll == before.roll
    and after.quorum == before.quorum
    and after.majority == before.majority
}

// ---- Rule 4: an instructed share counts exactly as instructed

// A share counts as its owner's slip says on that item, if someone carries the slip.
pub spec fn opens_as_instructed(after: Meeting, vote: Vote) -> Bool {
  number = vote.item_number else return true
  every seat in vote.roll {
    owner = seat.apartment.owner
    if after.room.voter_for(owner) is not none
        and instruction(after.room, owner, after.agenda.items[number - 1].id) is some(hand) {
      seat.instruction == hand and vote.stance(seat) == stance_of(hand)
    }
  }
}

pub spec fn stays_as_instructed(before: Vote, after: Vote) -> Bool {
  every seat in before.roll {
    if seat.instruction is some(hand) {
      after.roll.has(seat) and after.stance(seat) == stance_of(hand)
    }
  }
}

// ---- Rule 5: an instruction never counts for another item or owner, or after its slip has gone

// An owner who is in the room when a vote opens, or who has no slip, is bound by no instruction.
pub spec fn binds_only_by_slip(after: Room, vote: Vote) -> Bool {
  every seat in vote.roll {
    owner = seat.apartment.owner
    if after.present.has(owner) or not after.slips.has(owner) { seat.instruction is none }
  }
}

// No slip says anything that wasn't entered on it, for that owner and that item.
pub spec fn says_only_what_was_entered(before: Room, step: Step, after: Room) -> Bool {
  every owner: Name {
    every item: ItemId {
      said = instruction(after, owner, item)
      said is none or said == expected.last_entered(before, step, owner, item)
    }
  }
}

// ---- Rule 6: a marked apartment counts as marked

pub spec fn counts_as_marked(before: Vote, after: Vote, label: Text, mark: Hand) -> Bool {
  every seat in before.roll {
    if seat.apartment.label == label { after.stance(seat) == stance_of(mark) }
  }
}

pub spec fn stays_as_marked(before: Vote, after: Vote) -> Bool {
  every seat in before.roll {
    if before.marks.get(seat.apartment.label) is some(hand) {
      after.roll.has(seat) and after.stance(seat) == stance_of(hand)
    }
  }
}

// ---- Rule 7: marking one apartment changes how no other counts

pub spec fn counts_others_the_same(before: Vote, after: Vote, label: Text) -> Bool {
  every seat in before.roll {
    if seat.apartment.label != label { after.stance(seat) == before.stance(seat) }
  }
}

// ---- The journal

pub spec fn gained_one_line(before: Meeting, after: Meeting, now: Moment) -> Bool {
  after.journal.size == before.journal.size + 1 and after.journal.last()?.at == now
}

pub spec fn has_same_setup(before: Meeting, after: Meeting) -> Bool {
  after.building == before.building
    and after.register == before.register
    and after.bylaws == before.bylaws
    and after.agenda == before.agenda
    and after.room == before.room
}

// ---- The door

pub spec fn moves_just_its_people(before: Meeting, step: DoorStep, after: Room) -> Bool {
  every name: Name {
    after.present.has(name) == expected.is_present_after(before, step, name)
  }
}

pub spec fn moves_just_its_slips(before: Meeting, step: DoorStep, after: Room) -> Bool {
  every owner: Name {
    after.slips.get(owner) == expected.slip_after(before, step, owner)
  }
}

// Nobody gets a proxy that she didn't name herself, so a slip that was taken back stays gone.
pub spec fn has_only_named_proxies(before: Room, step: Step, after: Room) -> Bool {
  every owner, slip in after.slips {
    before.slips.get(owner)?.proxy == slip.proxy
      or step == :door(:give_proxy(owner, slip.proxy, slip.instructions))
      or step == :door(:hand_over(owner, slip.proxy))
  }
}

// The receiver gets all that the leaver may pass on, and nobody else's vote moves.
pub spec fn is_handed_over(before: Room, after: Meeting, leaver: Name, receiver: Name) -> Bool {
  every apartment in after.register.apartments {
    voter_before = before.voter_for(apartment.owner)?.name
    voter_now = after.room.voter_for(apartment.owner)?.name
    if voter_before != leaver {
      voter_now == voter_before
    } else if apartment.owner == leaver or after.bylaws.allows_substitutes {
      voter_now == receiver
    } else {
      voter_now is none
    }
  }
}

// ---- Instructions

pub spec fn corrects_just(before: Room, after: Room, owner: Name, entered: Instructions) -> Bool {
  identical(after.present, before.present) and every other: Name {
    was = before.slips.get(other)
    after.slips.get(other)
      == if other == owner { was.map(slip => Slip { ..slip, instructions: entered }) } else { was }
  }
}

// The slips are as they were, but for what they said on an item that has been removed.
pub spec fn keeps_slips_on_agenda(before: Room, after: Meeting) -> Bool {
  identical(after.room.present, before.present) and every owner: Name {
    after.room.slips.get(owner)?.proxy == before.slips.get(owner)?.proxy
      and after.room.slips.get(owner)?.substitute == before.slips.get(owner)?.substitute
      and every item in after.agenda.items {
        instruction(after.room, owner, item.id) == instruction(before, owner, item.id)
      }
  }
}

// ---- Opening a vote

// It has no hands or marks, and seats every apartment as the room and the slips stand.
pub spec fn opens_afresh(after: Meeting) -> Bool {
  vote = after.open_vote else return false
  item = vote.item_number.map(number => after.agenda.items[number - 1].id)
  vote.hands.is_empty()
    and vote.marks.is_empty()
    and vote.quorum == after.bylaws.quorum
    and vote.roll.size == after.register.apartments.size
    and every position, apartment in after.register.apartments {
      vote.roll[position] == expected.seat_of(after.room, apartment, item)
    }
}

pub spec fn puts(after: Meeting, number: Int?, motion: Text, majority: Majority) -> Bool {
  after.open_vote is some(vote)
    and vote.item_number == number
    and vote.motion == motion
    and vote.majority == majority
}

// A vote is open from the step that opens it until one that closes or cancels it.
pub spec fn is_open_in_turn(before: Meeting, step: Step, after: Meeting, now: Moment) -> Bool {
  after.open_vote?.opened_at == match step {
    :floor(:open_vote(_, _) | :open_item(_) | :restart_vote) => some(now)
    :floor(:cancel_vote | :close_vote) => none
    else => before.open_vote?.opened_at
  }
}

// ---- Hands and marks

// A share that has dropped out of a vote comes back into it only when its voter does.
pub spec fn returns_only_with_voter(before: Vote, step: Step, after: Vote) -> Bool {
  every seat in before.roll {
    if before.stance(seat) == :absent and after.stance(seat) != :absent {
      step is :floor(:restart_vote) or (step is :door(:arrive(name)) and seat.voter?.name == name)
    }
  }
}

// ---- The building

// Nobody moves, and only a former owner's slip or a forbidden substitute is dropped.
pub spec fn keeps_people_and_slips(before: Meeting, after: Meeting) -> Bool {
  identical(after.room.present, before.room.present) and every owner: Name {
    after.room.slips.get(owner) == expected.kept_slip(before, after, owner)
  }
}

// ---- A corrected name

pub spec fn keeps_her_place(before: Room, after: Room, name: Name, corrected: Name) -> Bool {
  after.present.has(corrected) == before.present.has(name) and every other: Name {
    other == corrected or after.present.has(other) == (other != name and before.present.has(other))
  }
}

pub spec fn keeps_every_slip(before: Meeting, after: Room, name: Name, corrected: Name) -> Bool {
  every was in before.register.apartments {
    after.slips.get(respelled(was.owner, name, corrected))
      == expected.respelled_slip(before.room.slips.get(was.owner), name, corrected)
  }
}

pub spec fn keeps_every_voter(before: Meeting, after: Room, name: Name, corrected: Name) -> Bool {
  every was in before.register.apartments {
    after.voter_for(respelled(was.owner, name, corrected))?.name
      == before.room.voter_for(was.owner).map(voter => respelled(voter.name, name, corrected))
  }
}

pub spec fn keeps_people_apart(before: Meeting, name: Name, corrected: Name) -> Bool {
  every other: Name {
    other == name or not expected.is_known(before, other) or not is_same_text(other, corrected)
  }
}
