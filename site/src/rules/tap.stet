// A step, with the meeting that the manager was looking at when she chose it. Another tab may have
// changed the meeting since, while a question was waiting, a form was open or this tab was frozen.
import ./agenda { ItemId }
import ./expected
import ./meeting { Meeting }
import ./register { Name }
import ./room { Room }
import ./step { Step }
import ./vote { Vote }

pub data Tap { step: Step, seen: Meeting }

// Returns false if the step would no longer do what the manager meant by it.
pub fn Tap.apply_to(self, edit newest: Meeting, now: Moment) -> Bool {
  claim if fails or not result { identical(newest, old newest) }
  claim (succeeds and result) == (Meeting.apply(step: @step, now: now) returned _)

  // A tap that's up to date is left to the meeting's own rules, and so is a check-in or a change
  // to the building that only crossed with other kinds of step.
  claim if @seen == old newest { Meeting.apply(step: @step) called }
  claim if @step is :door(:arrive(_)) | :amend(_) and is_same_building(@seen, old newest) {
    Meeting.apply(step: @step) called
  }

  // Nothing is done to a building that she hasn't seen, so no old name or rule can come back.
  claim if succeeds and result { is_same_building(@seen, old newest) }

  // No result is declared, and no hands or marks are discarded, but those that she saw.
  claim if newest.closed_votes != old newest.closed_votes {
    newest.closed_votes.last() == @seen.open_vote
  }

  claim if succeeds and result and @step is :floor(:cancel_vote | :restart_vote) {
    (old newest.open_vote) == @seen.open_vote
  }

  // A hand counts only in the vote that it was tapped for, and with the shares that it showed.
  claim if (old newest.open_vote) is some(before) and newest.open_vote is some(after) {
    every name: Name {
      after.hands.get(name) == before.hands.get(name) or has_open(@seen, before)
    }
  }

  // So does a mark.
  claim if (old newest.open_vote) is some(before) and newest.open_vote is some(after) {
    every label: Text {
      after.marks.get(label) == before.marks.get(label) or has_open(@seen, before)
    }
  }

  // No slip is replaced, withdrawn or corrected but the one that she saw.
  claim if succeeds
      and result
      and @step is :door(:give_proxy(owner, _, _) | :withdraw_proxy(owner)) | :instruct(owner, _) {
    (old newest.room.slips).get(owner) == @seen.room.slips.get(owner)
  }

  // No agenda is changed or put but the one that she saw, so a number never means another item.
  claim if succeeds and result and @step is :plan(_) | :floor(:open_item(_)) {
    (old newest.agenda) == @seen.agenda
  }

  // Instructions are entered only against the agenda that she saw.
  claim if succeeds and result and @step is :door(:give_proxy(_, _, instructions)) {
    instructions.is_empty() or (old newest.agenda) == @seen.agenda
  }

  claim if succeeds and result and @step is :instruct(_, _) { (old newest.agenda) == @seen.agenda }

  // An item is removed, put or started again only with the instructions that she saw on it.
  claim if succeeds
      and result
      and @step is :plan(:remove_item(number)) | :floor(:open_item(number)) {
    has_same_instructions(@seen, old newest, number)
  }

  claim if succeeds
      and result
      and @step is :floor(:restart_vote)
      and @seen.open_vote?.item_number is some(number) {
    has_same_instructions(@seen, old newest, number)
  }

  if @is_outdated_by(newest) { return false }
  newest.apply(@step, now)
  true
}

pub fn has_building_changed(seen: Meeting, newest: Meeting) -> Bool {
  seen.building != newest.building
    or seen.register != newest.register
    or seen.bylaws != newest.bylaws
}

fn Tap.is_outdated_by(self, newest: Meeting) -> Bool {
  if has_building_changed(@seen, newest) { return true }

  match @step {
    // Two tabs may take different people's hands and marks in one vote.
    :floor(:set_hand(_, _) | :set_mark(_, _)) => @seen.open_vote?.motion != newest.open_vote?.motion
      or @seen.open_vote?.item_number != newest.open_vote?.item_number
      or @seen.open_vote?.opened_at != newest.open_vote?.opened_at
      or @seen.open_vote?.roll != newest.open_vote?.roll
    :floor(:open_item(number)) =>
      @seen.open_vote != newest.open_vote or @is_item_outdated(number, newest)
    :floor(:restart_vote) if @seen.open_vote?.item_number is some(number) =>
      @seen.open_vote != newest.open_vote or @is_item_outdated(number, newest)
    :floor(_) => @seen.open_vote != newest.open_vote
    :door(:give_proxy(owner, _, instructions)) => @is_slip_outdated(owner, newest)
      or (not instructions.is_empty() and @seen.agenda != newest.agenda)
    :door(:withdraw_proxy(owner)) => @is_slip_outdated(owner, newest)
    :instruct(owner, _) => @is_slip_outdated(owner, newest) or @seen.agenda != newest.agenda
    :plan(:remove_item(number)) => @is_item_outdated(number, newest)
    :plan(_) => @seen.agenda != newest.agenda
    :door(_) | :amend(_) => false
  }
}

fn Tap.is_slip_outdated(self, owner: Str, newest: Meeting) -> Bool {
  @seen.room.slips.get(owner) != newest.room.slips.get(owner)
}

fn Tap.is_item_outdated(self, number: Int, newest: Meeting) -> Bool {
  if @seen.agenda != newest.agenda { return true }
  item = newest.agenda.item(number) else return false
  not agrees_with(@seen.room, newest.room, item.id)
    or not agrees_with(newest.room, @seen.room, item.id)
}

fn agrees_with(room: Room, other: Room, item: ItemId) -> Bool {
  room.slips.all((owner, slip) => slip.instructions.get(item) == other.instruction(owner, item))
}

spec fn has_open(seen: Meeting, vote: Vote) -> Bool {
  seen.open_vote is some(shown)
    and shown.item_number == vote.item_number
    and shown.motion == vote.motion
    and shown.opened_at == vote.opened_at
    and shown.roll == vote.roll
}

spec fn has_same_instructions(a: Meeting, b: Meeting, number: Int) -> Bool {
  id = b.agenda.items[number - 1].id
  every owner: Name {
    expected.instruction(a.room, owner, id) == expected.instruction(b.room, owner, id)
  }
}

spec fn is_same_building(a: Meeting, b: Meeting) -> Bool {
  a.building == b.building and a.register == b.register and a.bylaws == b.bylaws
}
