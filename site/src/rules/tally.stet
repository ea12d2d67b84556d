// Adds up a vote's shares, and decides its result.
import ./threshold { meets }
import ./vote { Stance, Vote }

pub table Outcome | label: Str {
  carried         | "Carried"
  rejected        | "Rejected"
  no_quorum       | "Not valid"
}

pub data Tally {
  in_favor: Int,
  against: Int,
  abstain: Int,
  silent: Int,
  absent: Int,
  building: Int,
  represented: Int,
  needed_for_quorum: Int,
  // The shares that the majority is a fraction of.
  base: Int,
  needed_to_carry: Int,
  outcome: Outcome,
}

spec fn building_shares(vote: Vote) -> Int { vote.roll.sum(seat => seat.apartment.share) }

spec fn shares_that_are(vote: Vote, stance: Stance) -> Int {
  vote.roll.sum(seat => if vote.stance(seat) == stance { seat.apartment.share } else { 0 })
}

spec fn represented_shares(vote: Vote) -> Int {
  building_shares(vote) - shares_that_are(vote, :absent)
}

spec fn base_shares(vote: Vote) -> Int {
  match vote.majority.base {
    :cast => shares_that_are(vote, :in_favor) + shares_that_are(vote, :against)
    :represented => represented_shares(vote)
    :building => building_shares(vote)
  }
}

spec fn has_majority(vote: Vote) -> Bool {
  meets(shares_that_are(vote, :in_favor), base_shares(vote), vote.majority.threshold)
}

pub spec fn is_valid(vote: Vote) -> Bool {
  meets(represented_shares(vote), building_shares(vote), vote.quorum)
}

pub fn count(vote: Vote) -> Tally {
  claim every stance: Stance { result.shares(stance) == shares_that_are(vote, stance) }

  // Rule 1: every share is counted exactly once.
  claim result.in_favor + result.against + result.abstain + result.silent + result.absent
    == building_shares(vote)

  // Rule 3: a result is valid just when the shares represented reach the quorum.
  spec is_quorate = is_valid(vote)
  claim (result.outcome != :no_quorum) == is_quorate
  claim (result.outcome == :carried) == (is_quorate and has_majority(vote))

  // The figures that are announced are the ones that decided it.
  claim result.building == building_shares(vote) and result.represented == represented_shares(vote)
  claim (result.represented >= result.needed_for_quorum) == is_quorate
  claim (result.in_favor >= result.needed_to_carry) == has_majority(vote)
  claim result.in_favor == shares_that_are(vote, :in_favor)
  claim result.against == shares_that_are(vote, :against)
  claim result.abstain == shares_that_are(vote, :abstain)
  claim result.silent == shares_that_are(vote, :silent)
  claim result.base == base_shares(vote)

  // Each figure that's announced as needed is the least that would do.
  claim every shares: Int {
    (shares >= result.needed_for_quorum) == meets(shares, building_shares(vote), vote.quorum)
  }

  claim every shares: Int {
    (shares >= result.needed_to_carry) == meets(shares, base_shares(vote), vote.majority.threshold)
  }

  // Whatever the bylaws say, nothing is carried that nobody voted for.
  claim if result.outcome == :carried { result.in_favor > 0 }

  in_favor = add_up(vote, :in_favor)
  against = add_up(vote, :against)
  abstain = add_up(vote, :abstain)
  silent = add_up(vote, :silent)
  absent = add_up(vote, :absent)
  represented = in_favor + against + abstain + silent
  building = represented + absent
  base = match vote.majority.base {
    :cast => in_favor + against
    :represented => represented
    :building => building
  }

  needed_for_quorum = vote.quorum.needed(building)
  needed_to_carry = vote.majority.threshold.needed(base)
  outcome = decide(represented >= needed_for_quorum, in_favor >= needed_to_carry)
  Tally {
    in_favor,
    against,
    abstain,
    silent,
    absent,
    building,
    represented,
    needed_for_quorum,
    base,
    needed_to_carry,
    outcome,
  }
}

table decide(is_quorate: Bool, has_enough_in_favor: Bool) -> Outcome {
  false | _     => :no_quorum
  true  | true  => :carried
  true  | false => :rejected
}

fn add_up(vote: Vote, stance: Stance) -> Int {
  claim result == shares_that_are(vote, stance)

  var shares = 0
  for seat in vote.roll {
    if vote.stance(seat) == stance { shares += seat.apartment.share }
  }

  shares
}

pub fn Tally.shares(self, stance: Stance) -> Int {
  match stance {
    :in_favor => @in_favor
    :against => @against
    :abstain => @abstain
    :silent => @silent
    :absent => @absent
  }
}
