import ./bylaws { Base, Majority }
import ./register { Apartment, Register }
import ./room { Room }
import ./threshold { more_than }
import ./vote { HandRefusal, Question }

// Of 100 shares, Ana has 30 and 10, Ben 25, Cy 20, Dee 10 and Eve 5. Eve has named Ben.
fn vote_among(names: [Str], base: Base = :cast) -> Vote {
  var register = Register(), room = Room()
  register.add(Apartment { label: "1", owner: "Ana", share: 30 })
  register.add(Apartment { label: "2", owner: "Ben", share: 25 })
  register.add(Apartment { label: "3", owner: "Cy", share: 20 })
  register.add(Apartment { label: "4", owner: "Ana", share: 10 })
  register.add(Apartment { label: "5", owner: "Dee", share: 10 })
  register.add(Apartment { label: "6", owner: "Eve", share: 5 })
  room.give_proxy("Eve", "Ben", Map())
  for name in names { room.arrive(name) }
  majority = Majority { name: "Half", threshold: more_than(1, 2), base }
  Vote(
    Question { motion: "Paint the hall", majority },
    none,
    more_than(1, 2),
    register,
    room,
    Moment.epoch(),
  )
}

test "a hand carries all of its person's apartments and proxies, once" {
  var vote = vote_among(["Ana", "Ben", "Cy"])
  vote.set_hand("Ana", :in_favor)
  vote.set_hand("Ana", :in_favor)
  vote.set_hand("Ben", :in_favor)
  vote.set_hand("Ben", :against)
  tally = count(vote)
  expect Stance.all.map(stance => tally.shares(stance)) == [40, 30, 0, 20, 10]
}

test "the same hands carry a motion or not, by what its majority is measured against" {
  var found = List<(Int, Outcome)>()
  for base in Base.all {
    var vote = vote_among(["Ana", "Ben", "Cy"], base: base)
    vote.set_hand("Ana", :in_favor)
    vote.set_hand("Ben", :against)
    vote.set_hand("Cy", :abstain)
    found.push((count(vote).needed_to_carry, count(vote).outcome))
  }

  expect found == [(36, :carried), (46, :rejected), (51, :rejected)]
}

test "a unanimous room that's one share short of the quorum decides nothing" {
  var vote = vote_among(["Ana", "Dee"])
  vote.set_remaining_hands(:in_favor)
  expect count(vote).in_favor == 50 and count(vote).outcome == :no_quorum
}

test "someone who walks out without voting can cost the vote its quorum" {
  var vote = vote_among(["Ana", "Ben"])
  vote.note_departure("Ben")
  vote.set_remaining_hands(:in_favor)
  expect count(vote).represented == 40 and count(vote).outcome == :no_quorum
  expect vote.set_hand("Ben", :in_favor) fails HandRefusal.has_left("Ben")
  vote.note_arrival("Ben")
  expect count(vote).silent == 30 and count(vote).outcome == :carried
}

test "a hand stands when its person leaves afterward" {
  var vote = vote_among(["Ana", "Ben"])
  vote.set_hand("Ana", :against)
  vote.note_departure("Ana")
  vote.set_remaining_hands(:in_favor)
  expect count(vote).against == 40 and count(vote).outcome == :rejected
}

test "a tie is rejected, and so is a motion on which everyone abstains" {
  var tied = vote_among(["Ana", "Ben", "Cy", "Dee"]), shrugged = vote_among(["Ana", "Ben"])
  tied.set_hand("Ana", :in_favor)
  tied.set_hand("Dee", :in_favor)
  tied.set_remaining_hands(:against)
  shrugged.set_remaining_hands(:abstain)
  expect count(tied).against == 50 and count(tied).outcome == :rejected
  expect count(shrugged).outcome == :rejected
}

test "an owner whose proxy is on the roll can't vote as well" {
  var vote = vote_among(["Ben"])
  vote.note_arrival("Eve")
  expect vote.set_hand("Eve", :against) fails HandRefusal.carries_nothing("Eve")
}

fn shares(vote: Vote) -> List<Int> { Stance.all.map(stance => count(vote).shares(stance)) }

test "a marked apartment counts as marked, and its voter's hand carries the rest" {
  var vote = vote_among(["Ana", "Ben"])
  vote.set_mark("6", :against)
  expect shares(vote) == [0, 5, 0, 65, 30]
  vote.set_hand("Ben", :in_favor)
  expect shares(vote) == [25, 5, 0, 40, 30]
  vote.set_mark("6", :abstain)
  vote.set_hand("Ben", none)
  expect shares(vote) == [0, 0, 5, 65, 30]
  vote.set_remaining_hands(:against)
  vote.set_mark("6", none)
  expect shares(vote) == [0, 70, 0, 0, 30]
}

test "everyone else leaves out a voter whose apartments are all marked, but she keeps her hand" {
  var vote = vote_among(["Ana", "Ben"])
  for label in ["1", "4"] { vote.set_mark(label, :against) }
  vote.set_remaining_hands(:in_favor)
  expect vote.hands.keys() == ["Ben"]
  vote.set_hand("Ana", :abstain)
  expect shares(vote) == [30, 40, 0, 0, 30]
  vote.set_mark("4", none)
  expect shares(vote) == [30, 30, 10, 0, 30]
}

test "a mark stands when its voter leaves, and can't be changed until she's back" {
  var vote = vote_among(["Ana", "Ben"])
  vote.set_mark("6", :against)
  vote.note_departure("Ben")
  expect shares(vote) == [0, 5, 0, 40, 55]
  expect vote.set_mark("6", none) fails HandRefusal.has_left("Ben")
  expect vote.set_mark("2", :in_favor) fails HandRefusal.has_left("Ben")
  vote.note_arrival("Ben")
  vote.set_mark("6", none)
  expect shares(vote) == [0, 0, 0, 70, 30]
}

test "an apartment that nobody speaks for can't be marked" {
  label = each("3", "7", "")
  var vote = vote_among(["Ana", "Ben"])
  vote.note_arrival("Cy")
  expect vote.set_mark(label, :in_favor) fails HandRefusal.not_represented(label)
}
