// A whole meeting, and the one function that changes it.
import json { Json }
import ./agenda { Agenda, AgendaRefusal, ItemId }
import ./bylaws { Bylaws, Majority }
import ./expected
import ./people
import ./register { Name, Register, is_same_text }
import ./room { DoorRefusal, Instructions, Room, Slip, Voter }
import ./step { AgendaStep, Amendment, DoorStep, FloorStep, Step }
import ./tally
import ./vote { Question, Vote, stance_of }

pub data Entry { at: Moment, text: Text }

pub type MeetingRefusal = already_here(Name) | no_such_apartment(Text) | vote_is_open | no_open_vote

pub type Meeting {
  pub readonly building: Text,
  pub readonly register: Register,
  pub readonly bylaws: Bylaws,
  pub readonly agenda: Agenda = Agenda(),
  pub readonly room: Room,
  pub readonly open_vote: Vote?,
  pub readonly closed_votes: List<Vote>,
  pub readonly journal: List<Entry>,
}
  // The open vote always knows which of its voters have left the room.
  claim if @open_vote is some(vote) {
    every seat in vote.roll {
      if seat.voter is some(voter) { vote.gone.has(voter.name) != @room.present.has(voter.name) }
    }
  }
  // The open vote is about the building as it stands.
  claim if @open_vote is some(vote) {
    vote.quorum == @bylaws.quorum
      and vote.roll.size == @register.apartments.size
      and every position, seat in vote.roll { seat.apartment == @register.apartments[position] }
  }
  // There are no substitutes where the building forbids them, in the room or in the open vote.
  claim @bylaws.allows_substitutes or every _, slip in @room.slips { slip.substitute is none }
  claim if not @bylaws.allows_substitutes and @open_vote is some(vote) {
    every seat in vote.roll { seat.voter?.capacity is not some(:substitute(_)) }
  }
  // Every item has one of the building's majorities, as it stands now.
  // allow(slow-guard): a building has only a few majorities.
  claim every item in @agenda.items { @bylaws.majorities.has(item.majority) }
  // Every instruction is on an item of the agenda, so none lies in wait for a later one.
  // allow(slow-guard): an agenda has tens of items, and not millions.
  claim every _, slip in @room.slips { expected.is_about(@agenda, slip.instructions) }
  // A vote's number always leads to the item that was put, in the words that were put.
  claim if @open_vote is some(vote) { is_on_agenda(vote, @agenda) }
  claim every vote in @closed_votes { is_on_agenda(vote, @agenda) }
  // The minutes only ever grow, whatever methods are added later.
  claim every pub method {
    @closed_votes.starts_with(old @closed_votes) and @journal.starts_with(old @journal)
  }

pub Meeting is Json

spec fn is_on_agenda(vote: Vote, listed: Agenda) -> Bool {
  number = vote.item_number else return true
  1 <= number <= listed.items.size and listed.items[number - 1].motion == vote.motion
}

pub fn Meeting.new(building: Str, register: Register, bylaws: Bylaws) -> Meeting {
  claim result.building == building and result.register == register and result.bylaws == bylaws
  claim result.room.present.is_empty() and result.room.slips.is_empty()
  claim result.agenda.items.is_empty()
  claim result.open_vote is none and result.closed_votes.is_empty() and result.journal.is_empty()

  Meeting {
    building,
    register,
    bylaws,
    agenda: Agenda(),
    room: Room(),
    open_vote: none,
    closed_votes: [],
    journal: [],
  }
}

pub fn Meeting.apply(edit self, step: Step, now: Moment) {
  // Every fair step is taken, and no other.
  claim if step is :door(door_step) { succeeds == expected.is_fair_at_door(old self, door_step) }
  claim if step is :floor(floor_step) {
    succeeds == expected.is_fair_on_floor(old self, floor_step)
  }

  // The page never asks to correct a name to itself, so that may go either way.
  claim if step is :amend(amendment) {
    (amendment is :respell(name, corrected) and name == corrected)
      or succeeds == expected.is_fair_amendment(old self, amendment)
  }

  claim if step is :plan(change) { succeeds == expected.is_fair_plan(old self, change) }
  claim if step is :instruct(owner, instructions) {
    succeeds == (old @room.slips.has(owner) and expected.is_about(old @agenda, instructions))
  }

  claim if fails { identical(self, old self) }

  // Closing a vote files it as it stands, and no step changes one that has been filed.
  claim if succeeds and step is :floor(:close_vote) {
    (old @open_vote) is some(vote) and identical(@closed_votes, old @closed_votes + [vote])
  } else {
    identical(@closed_votes, old @closed_votes)
  }

  // While a vote is open, no step changes its motion, its roll or what it takes to pass.
  claim if (old @open_vote) is some(before) and @open_vote is some(after) {
    step is :floor(:restart_vote) or has_same_terms(before, after)
  }

  // A new vote has no hands or marks, and seats every apartment as the room stands.
  claim if succeeds and step is :floor(:open_vote(_, _) | :open_item(_) | :restart_vote) {
    @open_vote is some(vote)
      and vote.hands.is_empty()
      and vote.marks.is_empty()
      and @is_seated_in(vote)
  }

  claim if succeeds and step is :floor(:open_vote(motion, majority)) {
    @open_vote?.motion == motion
      and @open_vote?.majority == majority
      and @open_vote?.item_number is none
  }

  // An item is put in its own words, under its own majority.
  claim if succeeds and step is :floor(:open_item(number)) {
    @open_vote is some(vote)
      and vote.item_number == number
      and vote.motion == @agenda.items[number - 1].motion
      and vote.majority == @agenda.items[number - 1].majority
  }

  // From its opening, a share counts as its owner's slip says on that item, if that's carried.
  claim if succeeds
      and step is :floor(:open_item(_) | :restart_vote)
      and @open_vote is some(vote)
      and vote.item_number is some(number) {
    every seat in vote.roll {
      owner = seat.apartment.owner
      if @room.voter_for(owner) is not none
          and expected.instruction(@room, owner, @agenda.items[number - 1].id) is some(hand) {
        seat.instruction == hand and vote.stance(seat) == stance_of(hand)
      }
    }
  }

  // It goes on doing so, whatever is tapped in that vote and whoever comes or goes.
  claim if (old @open_vote) is some(before)
      and @open_vote is some(after)
      and step is not :floor(:restart_vote) {
    every seat in before.roll {
      if seat.instruction is some(hand) {
        after.roll.has(seat) and after.stance(seat) == stance_of(hand)
      }
    }
  }

  // An owner who is in the room when a vote opens, or who has no slip, is bound by no instruction.
  claim if succeeds and step is :floor(:open_item(_) | :restart_vote) and @open_vote is some(vote) {
    every seat in vote.roll {
      owner = seat.apartment.owner
      if @room.present.has(owner) or not @room.slips.has(owner) { seat.instruction is none }
    }
  }

  // A vote that's started again puts the same question.
  claim if step is :floor(:restart_vote) and (old @open_vote) is some(before) {
    @open_vote?.motion == before.motion
      and @open_vote?.majority == before.majority
      and @open_vote?.item_number == before.item_number
  }

  // The journal notes every step at the door, and every vote that opens, ends or starts again.
  claim if succeeds
      and step is :door(_)
        | :floor(:open_vote(_, _) | :open_item(_) | :restart_vote | :cancel_vote | :close_vote) {
    gained_one_line(old @journal, @journal, now)
  }

  // It never tells of an amendment that changed nothing. Once a vote has closed, it has all others.
  claim if step is :amend(_) and has_same_setup(old self, self) { @journal == old @journal }
  claim if step is :amend(_) and not has_same_setup(old self, self) and @closed_votes.size > 0 {
    gained_one_line(old @journal, @journal, now)
  }

  // The same goes for changes to the agenda.
  claim if step is :plan(_) and @agenda == old @agenda { @journal == old @journal }
  claim if step is :plan(_) and @agenda != old @agenda and @closed_votes.size > 0 {
    gained_one_line(old @journal, @journal, now)
  }

  // It has each correction of a slip's instructions, from the start.
  claim if step is :instruct(_, _) {
    if @room == old @room {
      @journal == old @journal
    } else {
      gained_one_line(old @journal, @journal, now)
    }
  }

  // A vote is open from the step that opens it until one that closes or cancels it.
  claim if succeeds {
    @open_vote?.opened_at == match step {
      :floor(:open_vote(_, _) | :open_item(_) | :restart_vote) => some(now)
      :floor(:cancel_vote | :close_vote) => none
      else => (old @open_vote)?.opened_at
    }
  }

  // A hand is recorded as it was tapped, and nothing at the door raises, changes or lowers one.
  claim if succeeds and (old @open_vote) is some(before) and @open_vote is some(after) {
    every name: Name {
      after.hands.get(name) == expected.hand_after(old self, before, step, name)
    }
  }

  // So is a mark, and no hand, other mark or step at the door touches it.
  claim if succeeds and (old @open_vote) is some(before) and @open_vote is some(after) {
    every label: Text {
      after.marks.get(label) == expected.mark_after(before, step, label)
    }
  }

  // An apartment counts as it's marked from that tap, and no other apartment's count moves.
  claim if succeeds and step is :floor(:set_mark(label, mark)) {
    (old @open_vote) is some(before) and @open_vote is some(after) and every seat in before.roll {
      if seat.apartment.label != label {
        after.stance(seat) == before.stance(seat)
      } else if mark is some(hand) {
        after.stance(seat) == stance_of(hand)
      }
    }
  }

  // It goes on counting so, whatever happens to its voter's hand and whoever comes or goes.
  claim if (old @open_vote) is some(before)
      and @open_vote is some(after)
      and step is not :floor(:restart_vote | :set_mark(_, _)) {
    every seat in before.roll {
      if before.marks.get(seat.apartment.label) is some(hand) {
        after.roll.has(seat) and after.stance(seat) == stance_of(hand)
      }
    }
  }

  // A share that has dropped out of a vote comes back into it only when its voter does.
  claim if (old @open_vote) is some(before) and @open_vote is some(after) {
    every seat in before.roll {
      if before.stance(seat) == :absent and after.stance(seat) != :absent {
        step is :floor(:restart_vote) or (step is :door(:arrive(name)) and seat.voter?.name == name)
      }
    }
  }

  // Nobody is ever turned away at the door.
  claim if step is :door(:arrive(name)) { @room.present.has(name) }

  // An owner who arrives speaks for herself from now on, and leaves every raised hand as it was.
  claim if succeeds and step is :door(:arrive(name)) {
    @room.voter_for(name) == Voter { name, capacity: :owner }
      and not @room.slips.has(name)
      and @open_vote?.hands == (old @open_vote)?.hands
  }

  // A step at the door moves just the people and the slips that it's about.
  claim if succeeds and step is :door(door_step) {
    every name: Name {
      @room.present.has(name) == expected.is_present_after(old self, door_step, name)
    }
  }

  claim if succeeds and step is :door(door_step) {
    every owner: Name {
      @room.slips.get(owner) == expected.slip_after(old self, door_step, owner)
    }
  }

  claim if step is :floor(_) { identical(@room, old @room) }

  // Nobody gets a proxy that she didn't name herself, so a slip that was taken back stays gone.
  claim if step is not :amend(:respell(_, _)) {
    every owner, slip in @room.slips {
      (old @room.slips).get(owner)?.proxy == slip.proxy
        or step == :door(:give_proxy(owner, slip.proxy, slip.instructions))
        or step == :door(:hand_over(owner, slip.proxy))
    }
  }

  // Nor does a slip say anything that wasn't entered on it, for that owner and that item.
  claim if succeeds and step is not :amend(:respell(_, _)) {
    every owner: Name {
      every item: ItemId {
        said = expected.instruction(@room, owner, item)
        said is none or said == expected.last_entered(old @room, step, owner, item)
      }
    }
  }

  // A correction changes just that slip's instructions.
  claim if succeeds and step is :instruct(corrected, instructions) {
    identical(@room.present, old @room.present) and every owner: Name {
      was = (old @room.slips).get(owner)
      @room.slips.get(owner)
        == if owner == corrected { was.map(slip => Slip { ..slip, instructions }) } else { was }
    }
  }

  // A change to the agenda leaves the slips as they were, but for what they said on a removed item.
  claim if step is :plan(_) {
    identical(@room.present, old @room.present) and every owner: Name {
      @room.slips.get(owner)?.proxy == (old @room.slips).get(owner)?.proxy
        and @room.slips.get(owner)?.substitute == (old @room.slips).get(owner)?.substitute
        and every item in @agenda.items {
          expected.instruction(@room, owner, item.id)
            == expected.instruction(old @room, owner, item.id)
        }
    }
  }

  // A handover gives the receiver all that the leaver may pass on, and moves nobody else's vote.
  claim if succeeds and step is :door(:hand_over(leaver, receiver)) {
    every apartment in @register.apartments {
      voter_before = (old @room).voter_for(apartment.owner)?.name
      voter_now = @room.voter_for(apartment.owner)?.name
      if voter_before != leaver {
        voter_now == voter_before
      } else if apartment.owner == leaver or @bylaws.allows_substitutes {
        voter_now == receiver
      } else {
        voter_now is none
      }
    }
  }

  // Only an amendment changes the building, and never during a vote.
  claim if step is not :amend(_) or (old @open_vote) is not none {
    @building == old @building and @register == old @register and @bylaws == old @bylaws
  }

  // An amendment changes what it names, and no other part of the building.
  claim if succeeds and step is :amend(amendment) {
    @building == (if amendment is :name_building(name) { name } else { old @building })
      and expected.is_bylaws_after(old @bylaws, amendment, @bylaws)
  }

  claim if succeeds and step is :amend(amendment) {
    expected.is_amended(old @register.apartments, amendment, @register.apartments)
  }

  // It moves nobody, and drops only a former owner's slip or a forbidden substitute.
  claim if succeeds and step is :amend(amendment) and amendment is not :respell(_, _) {
    identical(@room.present, old @room.present) and every owner: Name {
      @room.slips.get(owner) == expected.kept_slip(old self, self, owner)
    }
  }

  // A corrected name keeps its place in the room and its slips.
  claim if succeeds and step is :amend(:respell(name, corrected)) {
    @room.present.has(corrected) == old @room.present.has(name) and every other: Name {
      other == corrected
        or @room.present.has(other) == (other != name and old @room.present.has(other))
    }
  }

  claim if succeeds and step is :amend(:respell(name, corrected)) {
    every was in old @register.apartments {
      @room.slips.get(expected.respelled(was.owner, name, corrected))
        == expected.respelled_slip((old @room.slips).get(was.owner), name, corrected)
    }
  }

  // It never makes two people one, and every apartment keeps the voter that it had.
  claim if succeeds and step is :amend(:respell(name, corrected)) {
    every other: Name {
      other == name or not expected.is_known(old self, other) or not is_same_text(other, corrected)
    }
  }

  claim if succeeds and step is :amend(:respell(name, corrected)) {
    every was in old @register.apartments {
      @room.voter_for(expected.respelled(was.owner, name, corrected))?.name
        == (old @room).voter_for(was.owner)
          .map(voter => expected.respelled(voter.name, name, corrected))
    }
  }

  // The agenda changes just as a step says, and never during a vote.
  claim if succeeds {
    expected.is_agenda_after(old @agenda.items, step, @agenda.items)
  }

  claim if (old @open_vote) is not none { @agenda == old @agenda }

  line = @journal_line(step)
  match step {
    :door(door_step) => @apply_at_door(door_step)
    :floor(floor_step) => @apply_on_floor(floor_step, now)
    :amend(amendment) => {
      unamended = copy self
      @amend(amendment)
      if self == unamended { return }
    }
    :plan(change) => {
      unchanged = copy @agenda
      @plan(change)
      if @agenda == unchanged { return }
    }
    :instruct(owner, instructions) => {
      @check_items(instructions)
      if @room.slips.get(owner)?.instructions == instructions { return }
      @room.instruct(owner, instructions)
    }
  }

  if line is some(text) { @journal.push(Entry { at: now, text }) }
}

spec fn gained_one_line(before: [Entry], after: [Entry], now: Moment) -> Bool {
  after.size == before.size + 1 and after.last()?.at == now
}

spec fn has_same_terms(before: Vote, after: Vote) -> Bool {
  after.item_number == before.item_number
    and after.motion == before.motion
    and after.roll == before.roll
    and after.quorum == before.quorum
    and after.majority == before.majority
}

spec fn has_same_setup(before: Meeting, after: Meeting) -> Bool {
  after.building == before.building
    and after.register == before.register
    and after.bylaws == before.bylaws
    and after.agenda == before.agenda
    and after.room == before.room
}

spec fn Meeting.is_seated_in(self, vote: Vote) -> Bool {
  item = vote.item_number.map(number => @agenda.items[number - 1].id)
  vote.quorum == @bylaws.quorum
    and vote.roll.size == @register.apartments.size
    and every position, apartment in @register.apartments {
      vote.roll[position] == expected.seat_of(@room, apartment, item)
    }
}

fn Meeting.apply_at_door(edit self, step: DoorStep) {
  claim if succeeds {
    every owner: Name {
      identical(@room.slips.get(owner), expected.slip_after(old self, step, owner))
    }
  }

  match step {
    :arrive(name) => {
      if @room.present.has(name) { fail MeetingRefusal.already_here(name) }
      @room.arrive(name)
      if edit @open_vote is some(vote) { vote.note_arrival(name) }
    }
    :leave(name) => {
      if not @room.present.has(name) { fail DoorRefusal.not_here(name) }
      @room.leave(name)
      if edit @open_vote is some(vote) { vote.note_departure(name) }
    }
    :hand_over(leaver, receiver) => {
      @room.hand_over(leaver, receiver, @bylaws.allows_substitutes)

      // A guest has no apartment of her own to write a slip for.
      if not @register.is_owner(leaver) { @room.withdraw_proxy(leaver) }
      if edit @open_vote is some(vote) { vote.note_departure(leaver) }
    }
    :give_proxy(owner, proxy, instructions) => {
      if people.is_mistyped_apartment(self, proxy) { fail MeetingRefusal.no_such_apartment(proxy) }
      @check_items(instructions)
      @room.give_proxy(owner, proxy, instructions)
    }
    :withdraw_proxy(owner) => @room.withdraw_proxy(owner)
  }
}

fn Meeting.check_items(self, instructions: Instructions) {
  if instructions.any((id, _) => not @agenda.has(id)) { fail AgendaRefusal.no_such_item }
}

fn Meeting.apply_on_floor(edit self, step: FloorStep, now: Moment) {
  if step is :open_vote(motion, majority) and @open_vote is none {
    if @undecided_number(motion) is some(number) { fail AgendaRefusal.on_the_agenda(number) }
    @open_vote = Vote(Question { motion, majority }, none, @bylaws.quorum, @register, @room, now)
    return
  }

  if step is :open_item(number) and @open_vote is none {
    item = @agenda.item(number) else fail AgendaRefusal.no_such_item
    if @is_decided(number) { fail AgendaRefusal.already_decided(number) }
    question = Question { item_number: number, motion: item.motion, majority: item.majority }
    @open_vote = Vote(question, item.id, @bylaws.quorum, @register, @room, now)
    return
  }

  edit vote = @open_vote else fail MeetingRefusal.no_open_vote
  match step {
    :open_vote(_, _) | :open_item(_) => fail MeetingRefusal.vote_is_open
    :set_hand(name, hand) => vote.set_hand(name, hand)
    :set_remaining_hands(hand) => vote.set_remaining_hands(hand)
    :set_mark(label, mark) => vote.set_mark(label, mark)
    :restart_vote => {
      item = @agenda.id_of(vote.item_number)
      vote = Vote(vote.question(), item, @bylaws.quorum, @register, @room, now)
    }
    :cancel_vote => @open_vote = none
    :close_vote => {
      @closed_votes.push(vote)
      @open_vote = none
    }
  }
}

fn Meeting.amend(edit self, amendment: Amendment) {
  claim (amendment is :respell(name, corrected) and name == corrected)
    or succeeds == expected.is_fair_amendment(old self, amendment)

  claim if succeeds and amendment is not :respell(_, _) {
    every owner: Name {
      identical(@room.slips.get(owner), expected.kept_slip(old self, self, owner))
    }
  }

  claim if succeeds and amendment is :respell(name, corrected) {
    every was in old @register.apartments {
      identical(
        @room.slips.get(expected.respelled(was.owner, name, corrected)),
        expected.respelled_slip((old @room.slips).get(was.owner), name, corrected),
      )
    }
  }

  if @open_vote is not none { fail MeetingRefusal.vote_is_open }

  match amendment {
    :name_building(name) => @building = name
    :add_apartment(apartment) => @register.add(apartment)
    :correct_apartment(label, corrected) => @register.correct(label, corrected)
    :remove_apartment(label) => @register.remove(label)
    :replace_register(imported) => @register = imported
    :respell(name, corrected) => {
      if people.names(self).any(other => other != name and is_same_text(other, corrected)) {
        fail DoorRefusal.name_taken(corrected)
      }

      prove name == corrected or not expected.is_known(self, corrected)
      @room.respell(name, corrected)
      @register.respell(name, corrected)
    }
    :set_bylaws(changed) => {
      if @agenda.items.first_where(it => not changed.majorities.has(it.majority)) is some(item) {
        fail AgendaRefusal.majority_in_use(item)
      }

      @bylaws = changed
    }
    :change_majority(was, changed) => {
      majorities = @bylaws.majorities.map(it => if it == was { changed } else { it })
      prove every position, it in @bylaws.majorities {
        majorities[position] == if it == was { changed } else { it }
      }

      prove every item in @agenda.items {
        majorities.has(if item.majority == was { changed } else { item.majority })
      }

      @bylaws = Bylaws { ..@bylaws, majorities }
      @agenda.change_majority(was, changed)
      prove every item in @agenda.items { @bylaws.majorities.has(item.majority) }
    }
  }

  @room.keep_slips_from(@register.owners())
  if not @bylaws.allows_substitutes { @room.dismiss_substitutes() }
}

fn Meeting.plan(edit self, change: AgendaStep) {
  if @open_vote is not none { fail MeetingRefusal.vote_is_open }
  if change is :add_items(_, majority) | :edit_item(_, _, majority)
      and not @bylaws.majorities.has(majority) {
    fail AgendaRefusal.not_a_majority(majority.name)
  }

  if change is :edit_item(number, _, _) and @has_closed_vote(number) {
    fail AgendaRefusal.already_voted_on(number)
  }

  if change is :move_item(_, _) | :remove_item(_) and @is_numbering_fixed() {
    fail AgendaRefusal.numbering_is_fixed
  }

  match change {
    :add_items(motions, majority) => @agenda.add(motions, majority)
    :edit_item(number, motion, majority) => @agenda.revise(number, motion, majority)
    :move_item(number, to) => @agenda.move(number, to)
    :remove_item(number) => @room.drop_instructions_on(@agenda.remove(number).id)
  }
}

pub fn Meeting.has_closed_vote(self, number: Int) -> Bool {
  @closed_votes.any(vote => vote.item_number == number)
}

pub fn Meeting.is_numbering_fixed(self) -> Bool {
  @closed_votes.any(vote => vote.item_number is not none)
}

pub fn Meeting.is_decided(self, number: Int) -> Bool {
  claim result == expected.is_decided(self, number)

  for vote in @closed_votes {
    if vote.item_number == number and tally.count(vote).outcome != :no_quorum { return true }
  }

  false
}

// The first undecided item that has these words.
fn Meeting.undecided_number(self, motion: Str) -> Int? {
  claim (result is none) == expected.is_off_agenda(self, motion)

  for position, item in @agenda.items {
    if is_same_text(item.motion, motion) and not @is_decided(position + 1) { return position + 1 }
  }

  none
}

// Hands and marks are left out of the journal, since each vote's own record has them. So is setting
// up the building and the agenda, until there's a vote from which a later one could differ.
fn Meeting.journal_line(self, step: Step) -> Text? {
  match step {
    :floor(:set_hand(_, _) | :set_remaining_hands(_) | :set_mark(_, _)) => none
    :amend(:respell(_, _)) if not @journal.is_empty() => step.words()
    :amend(_) | :plan(_) if @closed_votes.is_empty() => none
    :door(:arrive(name)) if @room.slips.get(name) is some(slip) =>
      "{step.words()}, and took back the proxy from {slip.proxy}"
    else => step.full_words(@agenda, @room.slips)
  }
}

// The browser's storage and a saved copy both hold this text.
pub proof fn saved_copy_reads_back(meeting: Meeting) {
  claim json.try_decode<Meeting>(json.encode(meeting)) == meeting
}
