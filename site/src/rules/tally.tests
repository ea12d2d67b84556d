import ./bylaws { Base, Majority }
import ./register { Apartment, Register }
import ./room { Room }
import ./threshold { more_than }
import ./vote { HandRefusal, Question }

// Of 100 shares, Ana has 30 and 10, Ben 25, Cy 20, Dee 10 and Eve 5. Eve has named Ben.
fn vote_among(names: [Str], base: Base = :cast) -> Vote {
  var register = Register(), room = Room()
  register.add(Apartment { label: "1", owner: "Ana", share: 30 })
  register.add(Apartment { label: "2", owner: "Ben", share: 25 })
  register.add(Apartment { label: "3", owner: "Cy", share: 20 })
  register.add(Apartment { label: "4", owner: "Ana", share: 10 })
  register.add(Apartment { label: "5", owner: "Dee", share: 10 })
  register.add(Apartment { label: "6", owner: "Eve", share: 5 })
  room.give_proxy("Eve", "Ben", Map())
  for name in names { room.arrive(name) }
  majority = Majority { name: "Half", threshold: more_than(1, 2), base }
  Vote(
    Question { motion: "Paint the hall", majority },
    none,
    more_than(1, 2),
    register,
    room,
    Moment.epoch(),
  )
}

test "a hand carries all of its person's apartments and proxies, once" {
  var vote = vote_among(["Ana", "Ben", "Cy"])
  vote.set_hand("Ana", :in_favor)
  vote.set_hand("Ana", :in_favor)
  vote.set_hand("Ben", :in_favor)
  vote.set_hand("Ben", :against)
  tally = count(vote)
  expect Stance.all.map(stance => tally.shares(stance)) == [40, 30, 0, 20, 10]
}

test "the same hands carry a motion or not, by what its majority is measured against" {
  var found = List<(Int, Outcome)>()
  for base in Base.all {
    var vote = vote_among(["Ana", "Ben", "Cy"], base: base)
    vote.set_hand("Ana", :in_favor)
    vote.set_hand("Ben", :against)
    vote.set_hand("Cy", :abstain)
    found.push((count(vote).needed_to_carry, count(vote).outcome))
  }

  expect found == [(36, :carried), (46, :rejected), (51, :rejected)]
}

test "a unanimous room that's one share short of the quorum decides nothing" {
  var vote = vote_among(["Ana", "Dee"])
  vote.set_remaining_hands(:in_favor)
  expect count(vote).in_favor == 50 and count(vote).outcome == :no_quorum
}

test "someone who walks out without voting can cost the vote its quorum" {
  var vote = vote_among(["Ana", "Ben"])
  vote.note_departure("Ben")
  vote.set_remaining_hands(:in_favor)
  expect count(vote).represented == 40 and count(vote).outcome == :no_quorum
  expect vote.set_hand("Ben", :in_favor) fails HandRefusal.has_left("Ben")
  vote.note_arrival("Ben")
  expect count(vote).silent == 30 and count(vote).outcome == :carried
}

test "a hand stands when its person leaves afterward" {
  var vote = vote_among(["Ana", "Ben"])
  vote.set_hand("Ana", :against)
  vote.note_departure("Ana")
  vote.set_remaining_hands(:in_favor)
  expect count(vote).against == 40 and count(vote).outcome == :rejected
}

test "a tie is rejected, and so is a motion on which everyone abstains" {
  var tied = vote_among(["Ana", "Ben", "Cy", "Dee"]), shrugged = vote_among(["Ana", "Ben"])
  tied.set_hand("Ana", :in_favor)
  tied.set_hand("Dee", :in_favor)
  tied.set_remaining_hands(:against)
  shrugged.set_remaining_hands(:abstain)
  expect count(tied).against == 50 and count(tied).outcome == :rejected
  expect count(shrugged).outcome == :rejected
}

test "an owner whose proxy is on the roll can't vote as well" {
  var vote = vote_among(["Ben"])
  vote.note_arrival("Eve")
  expect vote.set_hand("Eve", :against) fails HandRefusal.carries_nothing("Eve")
}
