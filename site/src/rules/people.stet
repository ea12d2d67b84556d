// A meeting person by person: whose shares each hand carries, and how they add up to a quorum.
import ./comparing { closest, has_digit, is_same_text, tidy }
import ./expected
import ./meeting { Meeting }
import ./register { Apartment, Name, distinct }
import ./room { Slip, Voter }
import ./threshold { meets }
import ./vote { Hand, Seat, Vote }

// The roll that a vote from the floor would have if it opened now.
pub fn roll_now(meeting: Meeting) -> List<Seat> {
  claim result.size == meeting.register.apartments.size
  claim every position, apartment in meeting.register.apartments {
    result[position] == Seat { apartment, voter: meeting.room.voter_for(apartment.owner) }
  }

  meeting.register.apartments.map(apartment => Seat {
    apartment,
    voter: meeting.room.voter_for(apartment.owner),
  })
}

// The seats that one person speaks for, with the shares that her hand carries and those it doesn't.
pub data Load {
  key name: Name,
  seats: List<Seat>,
  hand_shares: Int,
  marked_shares: Int,
  instructed_shares: Int,
}

pub fn Load.has_hand(self) -> Bool { @seats.any(seat => seat.instruction is none) }

// Whether shares of hers are waiting for her hand, even if she has left.
pub fn Load.owes_hand(self, vote: Vote) -> Bool { @hand_shares > 0 and not vote.hands.has(@name) }

type Means = hand | mark | instruction

spec fn means_of(seat: Seat, marks: Map<Text, Hand>) -> Means {
  if seat.instruction is not none { return :instruction }
  if marks.has(seat.apartment.label) { :mark } else { :hand }
}

spec fn carried_by(roll: [Seat], marks: Map<Text, Hand>, name: Str, means: Means) -> Int {
  roll.sum(seat => if seat.voter?.name == name and means_of(seat, marks) == means {
    seat.apartment.share
  } else {
    0
  })
}

pub fn load_of(roll: [Seat], marks: Map<Text, Hand>, name: Str) -> Load {
  claim result.name == name
  claim every seat in roll { result.seats.has(seat) == (seat.voter?.name == name) }
  claim result.hand_shares == carried_by(roll, marks, name, :hand)
  claim result.marked_shares == carried_by(roll, marks, name, :mark)
  claim result.instructed_shares == carried_by(roll, marks, name, :instruction)

  var seats = List<Seat>(), hand_shares = 0, marked_shares = 0, instructed_shares = 0
  for seat in roll {
    if seat.is_voted_by(name) {
      seats.push(seat)
      if seat.instruction is not none {
        instructed_shares += seat.apartment.share
      } else if marks.has(seat.apartment.label) {
        marked_shares += seat.apartment.share
      } else {
        hand_shares += seat.apartment.share
      }
    }
  }

  Load { name, seats, hand_shares, marked_shares, instructed_shares }
}

// A load for each person who is on the roll.
pub fn loads(roll: [Seat], marks: Map<Text, Hand>) -> List<Load> {
  // Every voter has a row, and nobody has two.
  claim every seat in roll {
    if seat.voter is some(voter) {
      any load in result { load.name == voter.name and load.seats.has(seat) }
    }
  }

  claim every later in 0..result.size {
    every earlier in 0..later { result[earlier].name != result[later].name }
  }

  // Each hand shows the shares that it will count for, apart from those marked or instructed.
  claim every load in result {
    load.hand_shares == carried_by(roll, marks, load.name, :hand)
      and load.marked_shares == carried_by(roll, marks, load.name, :mark)
      and load.instructed_shares == carried_by(roll, marks, load.name, :instruction)
  }

  voters = voters_on(roll)
  found = voters.map(name => load_of(roll, marks, name))
  prove every position, name in voters { found[position].name == name }
  found
}

fn voters_on(roll: [Seat]) -> List<Name> {
  claim every name: Name {
    result.has(name) == any seat in roll { seat.voter?.name == name }
  }

  distinct(roll.filter_map(seat => seat.voter?.name))
}

pub data Attendance { in_person: Int, by_proxy: Int, building: Int, needed: Int }

pub fn Attendance.represented(self) -> Int { @in_person + @by_proxy }

pub fn Attendance.is_quorate(self) -> Bool { @represented() >= @needed }

pub fn attendance(meeting: Meeting) -> Attendance {
  spec apartments = meeting.register.apartments
  claim result.building == apartments.sum(apartment => apartment.share)
  claim result.represented()
    == apartments.sum(apartment => if meeting.room.voter_for(apartment.owner) is none {
      0
    } else {
      apartment.share
    })

  claim result.in_person
    == apartments.sum(it => if meeting.room.present.has(it.owner) { it.share } else { 0 })
  claim every shares: Int {
    (shares >= result.needed) == meets(shares, result.building, meeting.bylaws.quorum)
  }

  claim result.is_quorate() == meets(result.represented(), result.building, meeting.bylaws.quorum)

  var in_person = 0, by_proxy = 0
  for apartment in meeting.register.apartments {
    voter = meeting.room.voter_for(apartment.owner) else continue
    if voter.capacity is :owner {
      in_person += apartment.share
    } else {
      by_proxy += apartment.share
    }
  }

  building = meeting.register.total()
  Attendance { in_person, by_proxy, building, needed: meeting.bylaws.quorum.needed(building) }
}

// The owners, and any guest who is in the room, is named on a slip or is on the open vote's roll.
pub fn names(meeting: Meeting) -> List<Name> {
  claim every name: Name { result.has(name) == expected.is_known(meeting, name) }

  var found = meeting.register.owners()
  for name in meeting.room.present { found.push(name) }
  found.append(named_on(meeting.room.slips.values()))
  if meeting.open_vote is some(vote) { found.append(voters_on(vote.roll)) }
  distinct(found)
}

fn named_on(slips: [Slip]) -> List<Name> {
  claim every name: Name {
    result.has(name) == any slip in slips { slip.proxy == name or slip.substitute == name }
  }

  var found = List<Name>()
  for slip in slips {
    found.push(slip.proxy)
    if slip.substitute is some(substitute) { found.push(substitute) }
  }

  found
}

// The name as the meeting already spells it, so that "ana ortega" doesn't become a second person.
pub fn spelling(meeting: Meeting, typed: Str) -> Name {
  claim if names(meeting).has(typed) { result == typed }

  // It never makes a second person who looks like a known one.
  claim names(meeting).has(result)
    or every known in names(meeting) { not is_same_text(known, result) }

  if names(meeting).has(typed) { return typed }
  name = tidy(typed)
  closest(names(meeting), name) else name
}

// A new guest's name can't have a digit. Anyone who is already known by such a name keeps it.
pub fn is_mistyped_apartment(meeting: Meeting, name: Str) -> Bool {
  has_digit(name) and not names(meeting).has(name)
}

pub data Person {
  key name: Name,
  is_here: Bool,
  owns: List<Apartment>,
  // The slip that she gave, and whoever votes for her own apartments now.
  slip: Slip?,
  voter: Voter?,
  // Other owners' apartments that she carries, or would carry if she came in.
  holds: List<Apartment>,
}

// All that she speaks for once she's in the room, however a vote may come to count it.
pub fn Person.shares(self) -> Int { (@owns + @holds).sum(apartment => apartment.share) }

pub fn everyone(meeting: Meeting) -> List<Person> {
  claim result.map(person => person.name) == names(meeting)
  claim every person in result { person.is_here == meeting.room.present.has(person.name) }
  claim every person in result {
    person.owns == meeting.register.apartments.filter(apartment => apartment.owner == person.name)
  }

  var owned = Map<Name, List<Apartment>>(), held = Map<Name, List<Apartment>>()
  for done, apartment in meeting.register.apartments {
    invariant every name: Name {
      (owned.get(name) else [])
        == meeting.register.apartments[..done].filter(other => other.owner == name)
    }

    owned.get_or_insert(apartment.owner, []).push(apartment)
    slip = meeting.room.slips.get(apartment.owner) else continue
    held.get_or_insert(slip.proxy, []).push(apartment)
    if slip.substitute is some(substitute) { held.get_or_insert(substitute, []).push(apartment) }
  }

  names(meeting).map(name => Person {
    name,
    is_here: meeting.room.present.has(name),
    owns: owned.get(name) else [],
    slip: meeting.room.slips.get(name),
    voter: meeting.room.voter_for(name),
    holds: held.get(name) else [],
  })
}
