import ./register { Apartment }
import ./tally
import ./vote { Hand }

// Ana has 50 shares, Ben 30 and Cy 20.
fn small_meeting() -> Meeting {
  var register = Register()
  register.add(Apartment { label: "1", owner: "Ana", share: 45 })
  register.add(Apartment { label: "2", owner: "Ben", share: 30 })
  register.add(Apartment { label: "3", owner: "Cy", share: 20 })
  register.add(Apartment { label: "4", owner: "Ana", share: 5 })
  Meeting("Elm House", register, bylaws.usual())
}

fn Meeting.door(edit self, step: DoorStep) { @apply(:door(step), Moment.epoch()) }
fn Meeting.floor(edit self, step: FloorStep) { @apply(:floor(step), Moment.epoch()) }
fn Meeting.open(edit self) { @floor(:open_vote("Roof", bylaws.usual().majorities[0])) }

fn voters(vote: Vote) -> List<Text> { vote.roll.map(seat => seat.voter?.name else "nobody") }

test "an owner who arrives during a vote takes back her proxy for the next one" {
  var meeting = small_meeting()
  meeting.door(:give_proxy("Ana", "Ben", Map()))
  meeting.door(:arrive("Ben"))
  meeting.open()
  meeting.door(:arrive("Ana"))
  expect meeting.floor(:set_hand("Ana", :against)) fails vote.HandRefusal.carries_nothing("Ana")
  meeting.floor(:set_hand("Ben", :in_favor))
  meeting.floor(:close_vote)
  meeting.open()
  meeting.floor(:set_hand("Ben", :in_favor))
  meeting.floor(:close_vote)

  expect voters(meeting.closed_votes[0]) == ["Ben", "Ben", "nobody", "Ben"]
  expect voters(meeting.closed_votes[1]) == ["Ana", "Ben", "nobody", "Ana"]
  expect meeting.closed_votes.map(vote => tally.count(vote).in_favor) == [80, 30]
  expect meeting.journal[3].text == "Ana arrived, and took back the proxy from Ben"
}

test "a restarted vote drops its hands, and seats the latecomers" {
  var meeting = small_meeting()
  meeting.door(:arrive("Ben"))
  meeting.open()
  meeting.floor(:set_hand("Ben", :in_favor))
  meeting.door(:arrive("Cy"))
  meeting.floor(:restart_vote)
  meeting.floor(:close_vote)
  expect voters(meeting.closed_votes[0]) == ["nobody", "Ben", "Cy", "nobody"]
  expect tally.count(meeting.closed_votes[0]).silent == 50
}

test "a step that's taken twice is refused the second time" {
  var meeting = small_meeting()
  meeting.door(:arrive("Ana"))
  expect meeting.door(:arrive("Ana")) fails MeetingRefusal.already_here("Ana")
  meeting.open()
  expect meeting.open() fails MeetingRefusal.vote_is_open
  meeting.floor(:close_vote)
  expect meeting.floor(:close_vote) fails MeetingRefusal.no_open_vote
  meeting.door(:leave("Ana"))
  expect meeting.door(:leave("Ana")) fails DoorRefusal.not_here("Ana")
}

test "the building can't change during a vote, and changing it later leaves the result" {
  var meeting = small_meeting()
  meeting.door(:arrive("Ana"))
  meeting.open()
  meeting.floor(:set_hand("Ana", :in_favor))
  expect meeting.amend(:remove_apartment("2")) fails MeetingRefusal.vote_is_open
  meeting.floor(:close_vote)
  meeting.apply(:amend(:remove_apartment("2")), Moment.epoch())
  expect tally.count(meeting.closed_votes[0]).outcome == :no_quorum
  expect meeting.journal.last()?.text == "Apartment 2 was removed"
}

test "a corrected name keeps its slips, but a new owner doesn't inherit one" {
  var meeting = small_meeting()
  meeting.door(:give_proxy("Cy", "Ana", Map()))
  meeting.door(:arrive("Ana"))
  meeting.amend(:respell("Ana", "Anna"))
  meeting.amend(:respell("Cy", "Sy"))
  expect meeting.register.owners() == ["Anna", "Ben", "Sy"]
  expect meeting.room.voter_for("Sy") == room.Voter { name: "Anna", capacity: :proxy }
  expect meeting.amend(:respell("Sy", "ben")) fails DoorRefusal.name_taken("ben")
  meeting.amend(:correct_apartment("3", Apartment { label: "3", owner: "Dee", share: 20 }))
  expect meeting.room.slips.is_empty()
}

test "a corrected substitute keeps her slips, and nobody can be respelled as her" {
  var meeting = small_meeting()
  meeting.door(:give_proxy("Ana", "Ben", Map()))
  for name in ["Ben", "Gus"] { meeting.door(:arrive(name)) }
  meeting.door(:hand_over("Ben", "Gus"))
  meeting.door(:withdraw_proxy("Ben"))
  meeting.door(:leave("Gus"))
  expect meeting.amend(:respell("Cy", "Gus")) fails DoorRefusal.name_taken("Gus")
  meeting.amend(:respell("Gus", "GUS"))
  expect meeting.room.slips.get("Ana") == room.Slip { proxy: "Ben", substitute: "GUS" }
}

test "a slip can't add a guest whose name has a digit, but can name such an owner" {
  name = each("3M Ltd", "Studio 54")
  var meeting = small_meeting()
  expect meeting.door(:give_proxy("Cy", name, Map())) fails MeetingRefusal.no_such_apartment(name)
  meeting.amend(:respell("Ben", name))
  meeting.door(:give_proxy("Cy", name, Map()))
  expect meeting.room.slips.get("Cy")?.proxy == name
}

test "a handover passes on just the leaver's slips, and a guest leaves no slip of her own" {
  var meeting = small_meeting()
  meeting.door(:give_proxy("Ana", "Gus", Map()))
  meeting.door(:give_proxy("Cy", "Hal", Map()))
  for name in ["Ben", "Gus"] { meeting.door(:arrive(name)) }
  meeting.door(:hand_over("Gus", "Ben"))
  meeting.open()
  meeting.floor(:close_vote)
  expect voters(meeting.closed_votes[0]) == ["Ben", "Ben", "nobody", "Ben"]
  expect meeting.room.slips.keys() == ["Ana", "Cy"]
}

test "a slip that was withdrawn or taken back isn't passed on by its former proxy" {
  var meeting = small_meeting()
  meeting.door(:give_proxy("Ana", "Ben", Map()))
  for name in ["Ben", "Cy"] { meeting.door(:arrive(name)) }
  if each(false, true) {
    meeting.door(:withdraw_proxy("Ana"))
  } else {
    meeting.door(:arrive("Ana"))
    meeting.door(:leave("Ana"))
  }

  meeting.door(:hand_over("Ben", "Cy"))
  expect meeting.room.voter_for("Ana") is none
  meeting.door(:arrive("Ben"))
  expect meeting.room.voter_for("Ana") is none
}

test "forbidding substitutes dismisses them, and allowing them again doesn't bring them back" {
  var meeting = small_meeting()
  meeting.door(:give_proxy("Ana", "Ben", Map()))
  for name in ["Ben", "Cy"] { meeting.door(:arrive(name)) }
  meeting.door(:hand_over("Ben", "Cy"))
  meeting.amend(:set_bylaws(Bylaws { ..bylaws.usual(), allows_substitutes: false }))
  meeting.amend(:set_bylaws(bylaws.usual()))
  expect meeting.room.slips.get("Ana") == room.Slip { proxy: "Ben" }
}

test "the journal says who did what, and leaves out hands, setting up and what changed nothing" {
  var meeting = small_meeting()
  shop = Apartment { label: "5", owner: "Dee", share: 7 }
  steps: List<Step> = [
    :amend(:respell("Cy", "Sy")),
    :door(:give_proxy("Ana", "Ben", Map())),
    :amend(:respell("Ana", "Anna")),
    :amend(:name_building("Oak House")),
    :door(:withdraw_proxy("Anna")),
    :door(:arrive("Ben")),
    :floor(:open_vote("Roof", bylaws.usual().majorities[0])),
    :floor(:set_hand("Ben", :against)),
    :floor(:set_mark("2", :in_favor)),
    :floor(:restart_vote),
    :floor(:cancel_vote),
    :floor(:open_vote("Lift", bylaws.usual().majorities[0])),
    :floor(:set_remaining_hands(:in_favor)),
    :floor(:close_vote),
    :door(:leave("Ben")),
    :amend(:add_apartment(shop)),
    :amend(:correct_apartment("5", Apartment { ..shop, label: "6" })),
    :amend(:set_bylaws(bylaws.usual())),
    :amend(:set_bylaws(Bylaws { ..bylaws.usual(), allows_substitutes: false })),
    :amend(:correct_apartment("5", shop)),
    :amend(:replace_register(Register())),
    :amend(:name_building("Ash House")),
  ]
  for step in steps { meeting.apply(step, Moment.epoch()) }

  expect meeting.journal.map(entry => entry.text) == [
    "Ana named Ben as proxy",
    "The name Ana was corrected to Anna",
    "The proxy slip from Anna was withdrawn",
    "Ben arrived",
    "A vote opened on “Roof”",
    "The vote was abandoned, and opened afresh",
    "The vote was canceled",
    "A vote opened on “Lift”",
    "The vote closed",
    "Ben left",
    "Apartment 5 (Dee, share 7) was added",
    "Apartment 5 became 6 (Dee, share 7)",
    "The building's rules were changed",
    "A new list of apartments was imported",
    "The building was named Ash House",
  ]
}

// Ana's slip names Ben, who is here with Cy, and is against the second of two items.
fn instructed_meeting() -> Meeting {
  var meeting = small_meeting()
  meeting.plan(:add_items(["Accounts", "Lift"], bylaws.usual().majorities[0]))
  meeting.door(:give_proxy("Ana", "Ben", Map.of([2], id => (id, Hand.against))))
  for name in ["Ben", "Cy"] { meeting.door(:arrive(name)) }
  meeting
}

test "instructions stay on a slip that's passed on, taken back by its proxy or respelled" {
  var meeting = instructed_meeting()
  steps: List<Step> = [
    :door(:hand_over("Ben", "Cy")),
    :door(:arrive("Ben")),
    :door(:hand_over("Ben", "Cy")),
    :amend(:set_bylaws(Bylaws { ..bylaws.usual(), allows_substitutes: false })),
    :amend(:respell("Ana", "Anna")),
    :plan(:move_item(2, 1)),
    :plan(:edit_item(1, "New lift", bylaws.usual().majorities[1])),
    :plan(:remove_item(2)),
  ]
  for step in steps {
    meeting.apply(step, Moment.epoch())
    expect meeting.room.instruction(meeting.register.apartments[0].owner, 2) == Hand.against
  }

  expect json.try_decode<Meeting>(json.encode(meeting)) == meeting
}

test "instructions go with their slip or their item" {
  var meeting = instructed_meeting()
  match each("arrives", "withdrawn", "replaced", "removed") {
    "arrives" => for step in [DoorStep.arrive("Ana"), :hand_over("Ana", "Ben")] {
      meeting.door(step)
    }
    "withdrawn" => meeting.door(:withdraw_proxy("Ana"))
    "replaced" => meeting.door(:give_proxy("Ana", "Ben", Map()))
    else => meeting.plan(:remove_item(2))
  }

  expect meeting.room.slips.all((_, slip) => slip.instructions.is_empty())
}

test "an instruction needs a slip on file and an item on the agenda" {
  var meeting = instructed_meeting()
  stray = Map.of([3], id => (id, Hand.against))
  expect meeting.apply(:instruct("Cy", Map()), Moment.epoch()) fails DoorRefusal.no_slip("Cy")
  expect meeting.apply(:instruct("Ana", stray), Moment.epoch()) fails AgendaRefusal.no_such_item
  expect meeting.door(:give_proxy("Ana", "Cy", stray)) fails AgendaRefusal.no_such_item
}

test "an instructed apartment can't be marked, even once its slip has been corrected" {
  var meeting = instructed_meeting()
  meeting.floor(:open_item(2))
  if each(false, true) { meeting.apply(:instruct("Ana", Map()), Moment.epoch()) }
  expect meeting.floor(:set_mark("1", :in_favor)) fails vote.HandRefusal.instructed("1")
}

// An earlier version of the page saved this, so don't regenerate it. Gus voted for Ana, and handed
// over to Ben. In the second vote, Ben is against and Cy has walked out.
const mid_vote: Str = embed "golden/mid_vote.json"

test "a meeting that an earlier version saved goes on with the same votes" {
  var meeting = json.decode<Meeting>(mid_vote)
  expect meeting.agenda.items.is_empty()
  meeting.floor(:set_remaining_hands(:in_favor))
  meeting.floor(:close_vote)
  [roof, bikes] = meeting.closed_votes else panic("two votes have closed")
  expect voters(roof) == ["Gus", "Ben", "Cy", "Gus"]
  expect voters(bikes) == ["Ben", "Ben", "Cy", "Ben"]
  expect vote.Stance.all.map(stance => tally.count(roof).shares(stance)) == [50, 30, 20, 0, 0]
  expect vote.Stance.all.map(stance => tally.count(bikes).shares(stance)) == [0, 80, 0, 0, 20]
}

table Damage              | sound: Str                   | damaged: Str {
  forbidden_substitute    | `"allows_substitutes": true` | `"allows_substitutes": false`
  apartment_twice         | `"label": "4"`               | `"label": "1"`
  share_of_zero           | `"share": 5}`                | `"share": 0}`
  share_unlike_the_roll   | "\"share\": 45},\n"          | "\"share\": 46},\n"
  owner_here_with_a_proxy | `"present": ["Ben"]`         | `"present": ["Ben", "Ana"]`
  leaver_still_counted    | `"gone": ["Cy"]`             | `"gone": []`
  quorum_out_of_reach     | `"denominator": 2`           | `"denominator": 0`
}

test "a saved meeting that breaks a rule can't be read" {
  damage = each(Damage.all)
  expect json.try_decode<Meeting>(mid_vote.replace(damage.sound, damage.damaged)) is none
}

table AgendaDamage       | sound: Str                      | damaged: Str {
  id_to_be_reused        | `"next_id":3`                   | `"next_id":2`
  id_twice               | `"id":1`                        | `"id":2`
  unlisted_majority      | `"majorities":[{"name":"Simple` | `"majorities":[{"name":"Plain`
  instruction_on_no_item | `[[2,"against"]]`               | `[[3,"against"]]`
  vote_on_another_item   | `"item_number":2`               | `"item_number":1`
  vote_on_no_item        | `"item_number":2`               | `"item_number":3`
  instructed_floor_vote  | `"item_number":2,`              | ""
}

test "a saved meeting can't be read if its agenda disagrees with its rules, slips or votes" {
  damage = each(AgendaDamage.all)
  var meeting = instructed_meeting()
  meeting.floor(:open_item(2))
  if each(false, true) { meeting.floor(:close_vote) }
  saved = json.encode(meeting)
  expect json.try_decode<Meeting>(saved) == meeting
  expect json.try_decode<Meeting>(saved.replace(damage.sound, damage.damaged)) is none
}

test "a saved meeting can't be read if it marks an instructed, unrepresented or unlisted apartment" {
  var meeting = instructed_meeting()
  meeting.door(:leave("Cy"))
  meeting.floor(:open_item(2))
  meeting.floor(:set_mark("2", :abstain))
  if each(false, true) { meeting.floor(:close_vote) }
  saved = json.encode(meeting)
  expect json.try_decode<Meeting>(saved) == meeting
  damaged = saved.replace(`"2":"abstain"`, "\"{each(1, 3, 9)}\":\"abstain\"")
  expect json.try_decode<Meeting>(damaged) is none
}

// With only four people, random steps often meet. Gus is a guest.
table Someone | called: Str {
  ana         | "Ana"
  ben         | "Ben"
  cy          | "Cy"
  gus         | "Gus"
}

type Move =
  | arrive(Someone)
  | leave(Someone)
  | hand_over(Someone, Someone)
  | slip(Someone, Someone)
  | raise(Someone, Hand)
  | next_vote

fn Meeting.make(edit self, move: Move) {
  match move {
    :arrive(who) => @door(:arrive(who.called))
    :leave(who) => @door(:leave(who.called))
    :hand_over(who, to) => @door(:hand_over(who.called, to.called))
    :slip(who, to) => @door(:give_proxy(who.called, to.called, Map()))
    :raise(who, hand) => @floor(:set_hand(who.called, hand))
    :next_vote => {
      @floor(:close_vote)
      @open()
    }
  }
}

test "a vote is valid just when most shares have voted or have their voter in the room" (
  moves: List<Move>,
) {
  var meeting = small_meeting()
  for name in ["Ana", "Ben", "Gus"] { meeting.door(:arrive(name)) }
  meeting.open()
  for move in moves {
    before = copy meeting
    meeting.make(move) catch _ { expect meeting == before }

    vote = meeting.open_vote else panic("a vote is always open here")
    var represented = 0
    for seat in vote.roll {
      name = seat.voter?.name else continue
      if meeting.room.present.has(name) or vote.hands.has(name) {
        represented += seat.apartment.share
      }
    }

    expect tally.count(vote).represented == represented
    expect (tally.count(vote).outcome == :no_quorum) == (represented <= 50)
  }

  expect json.try_decode<Meeting>(json.encode(meeting)) == meeting
}

test "the shares that the door shows are those that a new vote would count" (moves: List<Move>) {
  var meeting = small_meeting()
  meeting.door(:give_proxy("Ana", "Gus", Map()))
  for name in ["Ben", "Cy", "Gus"] { meeting.door(:arrive(name)) }
  meeting.open()
  for move in [Move.hand_over(:gus, :ben)] + moves {
    meeting.make(move) catch _ { continue }
    meeting.floor(:restart_vote)
    vote = meeting.open_vote else panic("a vote is always open here")
    expect people.attendance(meeting).represented() == tally.count(vote).represented
    for person in people.everyone(meeting) {
      carried = vote.roll.filter(seat => seat.voter?.name == person.name)
      expect carried.sum(seat => seat.apartment.share)
        == if person.is_here { person.shares() } else { 0 }
    }
  }
}
