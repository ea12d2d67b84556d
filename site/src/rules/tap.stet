// A step, with the meeting that the manager was looking at when she chose it. Another tab may have
// changed the meeting since, while a question was waiting, a form was open or this tab was frozen.
import ./meeting { Meeting }
import ./register { Name }
import ./step { Step }

pub data Tap { step: Step, seen: Meeting }

// Returns false if the step would no longer do what the manager meant by it.
pub fn Tap.apply_to(self, edit newest: Meeting, now: Moment) -> Bool {
  claim if fails or not result { identical(newest, old newest) }

  // A tap that's up to date is left to the meeting's own rules, and so is a check-in that only
  // crossed with other steps at the door or in a vote.
  claim if succeeds and identical(@seen, old newest) { result }
  claim if succeeds and @step is :door(:arrive(_)) and is_same_building(@seen, old newest) {
    result
  }

  // Nothing is done to a building that she hasn't seen, so no old name or rule can come back.
  claim if succeeds and result { is_same_building(@seen, old newest) }

  // No result is declared, and no hands are discarded, but those that she saw.
  claim if newest.closed_votes != old newest.closed_votes {
    newest.closed_votes.last() == @seen.open_vote
  }

  claim if succeeds and result and @step is :floor(:cancel_vote | :restart_vote) {
    (old newest.open_vote) == @seen.open_vote
  }

  // A hand counts only in the vote that it was tapped for, and with the shares that it showed.
  claim if (old newest.open_vote) is some(before) and newest.open_vote is some(after) {
    every name: Name {
      after.hands.get(name) == before.hands.get(name)
        or (@seen.open_vote is some(shown)
          and shown.motion == before.motion
          and shown.opened_at == before.opened_at
          and shown.roll == before.roll)
    }
  }

  // No slip is replaced or withdrawn but the one that she saw.
  claim if succeeds and result and @step is :door(:give_proxy(owner, _) | :withdraw_proxy(owner)) {
    (old newest.room.slips).get(owner) == @seen.room.slips.get(owner)
  }

  newest.apply(@step, now)
  true
}

spec fn is_same_building(a: Meeting, b: Meeting) -> Bool {
  a.building == b.building and a.register == b.register and a.bylaws == b.bylaws
}
