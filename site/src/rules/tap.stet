// A step, with the meeting that the manager was looking at when she chose it. Another tab may have
// changed the meeting since, while a question was waiting, a form was open or this tab was frozen.
import ./meeting { Meeting }
import ./register { Name }
import ./step { Step }

pub data Tap { step: Step, seen: Meeting }

// Returns false if the step would no longer do what the manager meant by it.
pub fn Tap.apply_to(self, edit newest: Meeting, now: Moment) -> Bool {
  claim if fails or not result { identical(newest, old newest) }
  claim (succeeds and result) == (Meeting.apply(step: @step, now: now) returned _)

  // A tap that's up to date is left to the meeting's own rules, and so is a check-in that only
  // crossed with other steps at the door or in a vote.
  claim if @seen == old newest { Meeting.apply(step: @step) called }
  claim if @step is :door(:arrive(_)) and is_same_building(@seen, old newest) {
    Meeting.apply(step: @step) called
  }

  // Nothing is done to a building that she hasn't seen, so no old name or rule can come back.
  claim if succeeds and result { is_same_building(@seen, old newest) }

  // No result is declared, and no hands are discarded, but those that she saw.
  claim if newest.closed_votes != old newest.closed_votes {
    newest.closed_votes.last() == @seen.open_vote
  }

  claim if succeeds and result and @step is :floor(:cancel_vote | :restart_vote) {
    (old newest.open_vote) == @seen.open_vote
  }

  // A hand counts only in the vote that it was tapped for, and with the shares that it showed.
  claim if (old newest.open_vote) is some(before) and newest.open_vote is some(after) {
    every name: Name {
      after.hands.get(name) == before.hands.get(name)
        or (@seen.open_vote is some(shown)
          and shown.item_number == before.item_number
          and shown.motion == before.motion
          and shown.opened_at == before.opened_at
          and shown.roll == before.roll)
    }
  }

  // No slip is replaced or withdrawn but the one that she saw.
  claim if succeeds and result and @step is :door(:give_proxy(owner, _) | :withdraw_proxy(owner)) {
    (old newest.room.slips).get(owner) == @seen.room.slips.get(owner)
  }

  // No agenda is changed or put but the one that she saw, so a number never means another item.
  claim if succeeds and result and @step is :plan(_) | :floor(:open_item(_)) { (old newest.agenda) == @seen.agenda }

  if @is_outdated_by(newest) { return false }
  newest.apply(@step, now)
  true
}

fn Tap.is_outdated_by(self, newest: Meeting) -> Bool {
  if @seen.building != newest.building
      or @seen.register != newest.register
      or @seen.bylaws != newest.bylaws {
    return true
  }

  match @step {
    // Two tabs may take different people's hands in one vote.
    :floor(:set_hand(_, _)) => @seen.open_vote?.motion != newest.open_vote?.motion
      or @seen.open_vote?.item_number != newest.open_vote?.item_number
      or @seen.open_vote?.opened_at != newest.open_vote?.opened_at
      or @seen.open_vote?.roll != newest.open_vote?.roll
    :floor(:open_item(_)) => @seen.open_vote != newest.open_vote or @seen.agenda != newest.agenda
    :floor(_) => @seen.open_vote != newest.open_vote
    :door(:give_proxy(owner, _) | :withdraw_proxy(owner)) =>
      @seen.room.slips.get(owner) != newest.room.slips.get(owner)
    :plan(_) => @seen.agenda != newest.agenda
    :door(_) | :amend(_) => false
  }
}

spec fn is_same_building(a: Meeting, b: Meeting) -> Bool {
  a.building == b.building and a.register == b.register and a.bylaws == b.bylaws
}
