// A whole meeting, and the one function that changes it.
import json { Json }
import ./agenda { Agenda, AgendaRefusal }
import ./bylaws { Bylaws }
import ./comparing { is_same_text }
import ./expected
import ./people
import ./promises { gained_one_line, has_same_setup }
import ./register { Name, Register }
import ./room { DoorRefusal, Instructions, Room }
import ./step { AgendaStep, Amendment, DoorStep, FloorStep, Step }
import ./tally
import ./vote { Question, Vote }

pub data Entry { at: Moment, text: Text }

pub type MeetingRefusal = already_here(Name) | no_such_apartment(Text) | vote_is_open | no_open_vote

pub type Meeting {
  pub readonly building: Text,
  pub readonly register: Register,
  pub readonly bylaws: Bylaws,
  pub readonly agenda: Agenda = Agenda(),
  pub readonly room: Room,
  pub readonly open_vote: Vote?,
  pub readonly closed_votes: List<Vote>,
  pub readonly journal: List<Entry>,
}
  // The open vote always knows which of its voters have left the room.
  claim if @open_vote is some(vote) {
    every seat in vote.roll {
      if seat.voter is some(voter) { vote.gone.has(voter.name) != @room.present.has(voter.name) }
    }
  }
  // The open vote is about the building as it stands.
  claim if @open_vote is some(vote) {
    vote.quorum == @bylaws.quorum
      and vote.roll.size == @register.apartments.size
      and every position, seat in vote.roll { seat.apartment == @register.apartments[position] }
  }
  // There are no substitutes where the building forbids them, in the room or in the open vote.
  claim @bylaws.allows_substitutes or every _, slip in @room.slips { slip.substitute is none }
  claim if not @bylaws.allows_substitutes and @open_vote is some(vote) {
    every seat in vote.roll { seat.voter?.capacity is not some(:substitute(_)) }
  }
  // Every item has one of the building's majorities, as it stands now.
  // allow(slow-guard): a building has only a few majorities.
  claim every item in @agenda.items { @bylaws.majorities.has(item.majority) }
  // Rule 5: every instruction is on an item of the agenda, so none lies in wait for a later one.
  // allow(slow-guard): an agenda has tens of items, and not millions.
  claim every _, slip in @room.slips { expected.is_about(@agenda, slip.instructions) }
  // A vote's number always leads to the item that was put, in the words that were put.
  claim if @open_vote is some(vote) { is_on_agenda(vote, @agenda) }
  claim every vote in @closed_votes { is_on_agenda(vote, @agenda) }
  // The minutes only ever grow, whatever methods are added later.
  claim every pub method {
    @closed_votes.starts_with(old @closed_votes) and @journal.starts_with(old @journal)
  }

pub Meeting is Json

spec fn is_on_agenda(vote: Vote, listed: Agenda) -> Bool {
  number = vote.item_number else return true
  1 <= number <= listed.items.size and listed.items[number - 1].motion == vote.motion
}

pub fn Meeting.new(building: Str, register: Register, bylaws: Bylaws) -> Meeting {
  claim result.building == building and result.register == register and result.bylaws == bylaws
  claim result.room.present.is_empty() and result.room.slips.is_empty()
  claim result.agenda.items.is_empty()
  claim result.open_vote is none and result.closed_votes.is_empty() and result.journal.is_empty()

  Meeting {
    building,
    register,
    bylaws,
    agenda: Agenda(),
    room: Room(),
    open_vote: none,
    closed_votes: [],
    journal: [],
  }
}

// The claims for README.md's numbered rules come first. promises.stet spells out the longer claims.
// Rules 1, 3 and 8 are about a vote by itself, so theirs are in vote.stet and tally.stet.
pub fn Meeting.apply(edit self, step: Step, now: Moment) {
  spec before = old self
  spec is_restart = step is :floor(:restart_vote)
  spec opens_vote = step is :floor(:open_vote(_, _) | :open_item(_) | :restart_vote)
  spec may_open_item = step is :floor(:open_item(_) | :restart_vote)

  // ---- Rule 2: an owner who arrives takes back her proxy for later votes only
  claim if succeeds and step is :door(:arrive(name)) {
    promises.speaks_for_herself(@room, name) and @open_vote?.hands == before.open_vote?.hands
  }

  claim if before.open_vote is some(was) and @open_vote is some(vote) {
    is_restart or promises.has_same_terms(was, vote)
  }

  // Closing a vote files it as it stands, and no step changes one that has been filed.
  claim if succeeds and step is :floor(:close_vote) {
    before.open_vote is some(vote) and identical(@closed_votes, before.closed_votes + [vote])
  } else {
    identical(@closed_votes, before.closed_votes)
  }

  // ---- Rule 4: an instructed share counts exactly as instructed
  claim if succeeds and may_open_item and @open_vote is some(vote) {
    promises.opens_as_instructed(self, vote)
  }

  claim if before.open_vote is some(was) and @open_vote is some(vote) and not is_restart {
    promises.stays_as_instructed(was, vote)
  }

  // ---- Rule 5: an instruction never counts for another item or owner, or after its slip has gone
  claim if succeeds and may_open_item and @open_vote is some(vote) {
    promises.binds_only_by_slip(@room, vote)
  }

  claim if succeeds and step is not :amend(:respell(_, _)) {
    promises.says_only_what_was_entered(before.room, step, @room)
  }

  // ---- Rule 6: a marked apartment counts as marked
  claim if succeeds and step is :floor(:set_mark(label, some(mark))) {
    before.open_vote is some(was)
      and @open_vote is some(vote)
      and promises.counts_as_marked(was, vote, label, mark)
  }

  claim if before.open_vote is some(was) and @open_vote is some(vote) {
    step is :floor(:restart_vote | :set_mark(_, _)) or promises.stays_as_marked(was, vote)
  }

  // ---- Rule 7: marking one apartment changes how no other counts
  claim if succeeds and step is :floor(:set_mark(label, _)) {
    before.open_vote is some(was)
      and @open_vote is some(vote)
      and promises.counts_others_the_same(was, vote, label)
  }

  // ---- Steps: every fair one is taken, and no other
  claim if fails { identical(self, before) }
  claim if step is :door(door_step) { succeeds == expected.is_fair_at_door(before, door_step) }
  claim if step is :floor(floor_step) { succeeds == expected.is_fair_on_floor(before, floor_step) }
  claim if step is :plan(change) { succeeds == expected.is_fair_plan(before, change) }
  claim if step is :instruct(owner, instructions) {
    succeeds == (before.room.slips.has(owner) and expected.is_about(before.agenda, instructions))
  }

  // The page never asks to correct a name to itself, so that may go either way.
  claim if step is :amend(amendment) {
    (amendment is :respell(name, corrected) and name == corrected)
      or succeeds == expected.is_fair_amendment(before, amendment)
  }

  // ---- The journal
  claim if succeeds and (opens_vote or step is :door(_) | :floor(:cancel_vote | :close_vote)) {
    gained_one_line(before, self, now)
  }

  // It never tells of an edit that changed nothing. It has every other correction of instructions,
  // and once a vote has closed, every other change to the building or the agenda.
  claim if step is :instruct(_, _) {
    if @room == before.room {
      @journal == before.journal
    } else {
      gained_one_line(before, self, now)
    }
  }

  claim if step is :amend(_) and has_same_setup(before, self) { @journal == before.journal }
  claim if step is :amend(_) and not has_same_setup(before, self) and @closed_votes.size > 0 {
    gained_one_line(before, self, now)
  }

  claim if step is :plan(_) and @agenda == before.agenda { @journal == before.journal }
  claim if step is :plan(_) and @agenda != before.agenda and @closed_votes.size > 0 {
    gained_one_line(before, self, now)
  }

  // ---- The door, where nobody is ever turned away
  claim if step is :door(:arrive(name)) { @room.present.has(name) }
  claim if succeeds and step is :door(move) { promises.moves_just_its_people(before, move, @room) }
  claim if succeeds and step is :door(move) { promises.moves_just_its_slips(before, move, @room) }
  claim if step is :floor(_) { identical(@room, before.room) }
  claim step is :amend(:respell(_, _)) or promises.has_only_named_proxies(before.room, step, @room)
  claim if succeeds and step is :door(:hand_over(leaver, receiver)) {
    promises.is_handed_over(before.room, self, leaver, receiver)
  }

  // ---- The agenda, which changes just as a step says, and never during a vote
  claim if succeeds {
    expected.is_agenda_after(before.agenda.items, step, @agenda.items)
  }

  claim if before.open_vote is not none { @agenda == before.agenda }

  // ---- Instructions
  claim if step is :plan(_) { promises.keeps_slips_on_agenda(before.room, self) }
  claim if succeeds and step is :instruct(owner, instructions) {
    promises.corrects_just(before.room, @room, owner, instructions)
  }

  // ---- Opening a vote. Rules 2 and 5 also rest on the first of these.
  claim if succeeds and opens_vote { promises.opens_afresh(self) }
  claim if succeeds { promises.is_open_in_turn(before, step, self, now) }
  claim if succeeds and step is :floor(:open_vote(motion, majority)) {
    promises.puts(self, none, motion, majority)
  }

  claim if succeeds and step is :floor(:open_item(number)) {
    item = @agenda.items[number - 1]
    promises.puts(self, number, item.motion, item.majority)
  }

  claim if is_restart and before.open_vote is some(was) {
    promises.puts(self, was.item_number, was.motion, was.majority)
  }

  // ---- Hands and marks, which only their own taps change. Rules 2 and 7 also rest on that.
  claim if succeeds and before.open_vote is some(was) and @open_vote is some(vote) {
    every name: Name {
      vote.hands.get(name) == expected.hand_after(before, was, step, name)
    }
  }

  claim if succeeds and before.open_vote is some(was) and @open_vote is some(vote) {
    every label: Text {
      vote.marks.get(label) == expected.mark_after(was, step, label)
    }
  }

  claim if before.open_vote is some(was) and @open_vote is some(vote) {
    promises.returns_only_with_voter(was, step, vote)
  }

  // ---- The building, which changes just as an amendment says, and never during a vote
  claim if step is not :amend(_) or before.open_vote is not none {
    @building == before.building and @register == before.register and @bylaws == before.bylaws
  }

  claim if succeeds and step is :amend(amendment) {
    @building == (if amendment is :name_building(name) { name } else { before.building })
      and expected.is_bylaws_after(before.bylaws, amendment, @bylaws)
  }

  claim if succeeds and step is :amend(amendment) {
    expected.is_amended(before.register.apartments, amendment, @register.apartments)
  }

  claim if succeeds and step is :amend(amendment) and amendment is not :respell(_, _) {
    promises.keeps_people_and_slips(before, self)
  }

  // ---- A corrected name
  claim if succeeds and step is :amend(:respell(name, corrected)) {
    promises.keeps_her_place(before.room, @room, name, corrected)
  }

  claim if succeeds and step is :amend(:respell(name, corrected)) {
    promises.keeps_every_slip(before, @room, name, corrected)
  }

  claim if succeeds and step is :amend(:respell(name, corrected)) {
    promises.keeps_every_voter(before, @room, name, corrected)
  }

  claim if succeeds and step is :amend(:respell(name, corrected)) {
    promises.keeps_people_apart(before, name, corrected)
  }

  line = @journal_line(step)
  match step {
    :door(door_step) => @apply_at_door(door_step)
    :floor(floor_step) => @apply_on_floor(floor_step, now)
    :amend(amendment) => {
      unamended = copy self
      @amend(amendment)
      if self == unamended { return }
    }
    :plan(change) => {
      unchanged = copy @agenda
      @plan(change)
      if @agenda == unchanged { return }
    }
    :instruct(owner, instructions) => {
      @check_items(instructions)
      if @room.slips.get(owner)?.instructions == instructions { return }
      @room.instruct(owner, instructions)
    }
  }

  if line is some(text) { @journal.push(Entry { at: now, text }) }
}

fn Meeting.apply_at_door(edit self, step: DoorStep) {
  claim if succeeds {
    every owner: Name {
      identical(@room.slips.get(owner), expected.slip_after(old self, step, owner))
    }
  }

  match step {
    :arrive(name) => {
      if @room.present.has(name) { fail MeetingRefusal.already_here(name) }
      @room.arrive(name)
      if edit @open_vote is some(vote) { vote.note_arrival(name) }
    }
    :leave(name) => {
      if not @room.present.has(name) { fail DoorRefusal.not_here(name) }
      @room.leave(name)
      if edit @open_vote is some(vote) { vote.note_departure(name) }
    }
    :hand_over(leaver, receiver) => {
      @room.hand_over(leaver, receiver, @bylaws.allows_substitutes)

      // A guest has no apartment of her own to write a slip for.
      if not @register.is_owner(leaver) { @room.withdraw_proxy(leaver) }
      if edit @open_vote is some(vote) { vote.note_departure(leaver) }
    }
    :give_proxy(owner, proxy, instructions) => {
      if people.is_mistyped_apartment(self, proxy) { fail MeetingRefusal.no_such_apartment(proxy) }
      @check_items(instructions)
      @room.give_proxy(owner, proxy, instructions)
    }
    :withdraw_proxy(owner) => @room.withdraw_proxy(owner)
  }
}

fn Meeting.check_items(self, instructions: Instructions) {
  if instructions.any((id, _) => not @agenda.has(id)) { fail AgendaRefusal.no_such_item }
}

fn Meeting.apply_on_floor(edit self, step: FloorStep, now: Moment) {
  if step is :open_vote(motion, majority) and @open_vote is none {
    if @undecided_number(motion) is some(number) { fail AgendaRefusal.on_the_agenda(number) }
    @open_vote = Vote(Question { motion, majority }, none, @bylaws.quorum, @register, @room, now)
    return
  }

  if step is :open_item(number) and @open_vote is none {
    item = @agenda.item(number) else fail AgendaRefusal.no_such_item
    if @is_decided(number) { fail AgendaRefusal.already_decided(number) }
    question = Question { item_number: number, motion: item.motion, majority: item.majority }
    @open_vote = Vote(question, item.id, @bylaws.quorum, @register, @room, now)
    return
  }

  edit vote = @open_vote else fail MeetingRefusal.no_open_vote
  match step {
    :open_vote(_, _) | :open_item(_) => fail MeetingRefusal.vote_is_open
    :set_hand(name, hand) => vote.set_hand(name, hand)
    :set_remaining_hands(hand) => vote.set_remaining_hands(hand)
    :set_mark(label, mark) => vote.set_mark(label, mark)
    :restart_vote => {
      item = @agenda.id_of(vote.item_number)
      vote = Vote(vote.question(), item, @bylaws.quorum, @register, @room, now)
    }
    :cancel_vote => @open_vote = none
    :close_vote => {
      @closed_votes.push(vote)
      @open_vote = none
    }
  }
}

fn Meeting.amend(edit self, amendment: Amendment) {
  claim (amendment is :respell(name, corrected) and name == corrected)
    or succeeds == expected.is_fair_amendment(old self, amendment)

  claim if succeeds and amendment is not :respell(_, _) {
    every owner: Name {
      identical(@room.slips.get(owner), expected.kept_slip(old self, self, owner))
    }
  }

  claim if succeeds and amendment is :respell(name, corrected) {
    every was in old @register.apartments {
      identical(
        @room.slips.get(expected.respelled(was.owner, name, corrected)),
        expected.respelled_slip((old @room.slips).get(was.owner), name, corrected),
      )
    }
  }

  claim if succeeds and amendment is :respell(name, corrected) {
    promises.keeps_people_apart(old self, name, corrected)
  }

  if @open_vote is not none { fail MeetingRefusal.vote_is_open }

  match amendment {
    :name_building(name) => @building = name
    :add_apartment(apartment) => @register.add(apartment)
    :correct_apartment(label, corrected) => @register.correct(label, corrected)
    :remove_apartment(label) => @register.remove(label)
    :replace_register(imported) => @register = imported
    :respell(name, corrected) => {
      if people.names(self).any(other => other != name and is_same_text(other, corrected)) {
        fail DoorRefusal.name_taken(corrected)
      }

      prove name == corrected or not expected.is_known(self, corrected)
      @room.respell(name, corrected)
      @register.respell(name, corrected)
    }
    :set_bylaws(changed) => {
      if @agenda.items.first_where(it => not changed.majorities.has(it.majority)) is some(item) {
        fail AgendaRefusal.majority_in_use(item)
      }

      @bylaws = changed
    }
    :change_majority(was, changed) => {
      majorities = @bylaws.majorities.map(it => if it == was { changed } else { it })
      prove every position, it in @bylaws.majorities {
        majorities[position] == if it == was { changed } else { it }
      }

      prove every item in @agenda.items {
        majorities.has(if item.majority == was { changed } else { item.majority })
      }

      @bylaws = Bylaws { ..@bylaws, majorities }
      @agenda.change_majority(was, changed)
      prove every item in @agenda.items { @bylaws.majorities.has(item.majority) }
    }
  }

  @room.keep_slips_from(@register.owners())
  if not @bylaws.allows_substitutes { @room.dismiss_substitutes() }
}

fn Meeting.plan(edit self, change: AgendaStep) {
  if @open_vote is not none { fail MeetingRefusal.vote_is_open }
  if change is :add_items(_, majority) | :edit_item(_, _, majority)
      and not @bylaws.majorities.has(majority) {
    fail AgendaRefusal.not_a_majority(majority.name)
  }

  if change is :edit_item(number, _, _) and @has_closed_vote(number) {
    fail AgendaRefusal.already_voted_on(number)
  }

  if change is :move_item(_, _) | :remove_item(_) and @is_numbering_fixed() {
    fail AgendaRefusal.numbering_is_fixed
  }

  match change {
    :add_items(motions, majority) => @agenda.add(motions, majority)
    :edit_item(number, motion, majority) => @agenda.revise(number, motion, majority)
    :move_item(number, to) => @agenda.move(number, to)
    :remove_item(number) => @room.drop_instructions_on(@agenda.remove(number).id)
  }
}

pub fn Meeting.has_closed_vote(self, number: Int) -> Bool {
  @closed_votes.any(vote => vote.item_number == number)
}

pub fn Meeting.is_numbering_fixed(self) -> Bool {
  @closed_votes.any(vote => vote.item_number is not none)
}

pub fn Meeting.is_decided(self, number: Int) -> Bool {
  claim result == expected.is_decided(self, number)

  for vote in @closed_votes {
    if vote.item_number == number and tally.count(vote).outcome != :no_quorum { return true }
  }

  false
}

// The first undecided item that has these words.
fn Meeting.undecided_number(self, motion: Str) -> Int? {
  claim (result is none) == expected.is_off_agenda(self, motion)

  for position, item in @agenda.items {
    if is_same_text(item.motion, motion) and not @is_decided(position + 1) { return position + 1 }
  }

  none
}

// Hands and marks are left out of the journal, since each vote's own record has them. So is setting
// up the building and the agenda, until there's a vote from which a later one could differ.
fn Meeting.journal_line(self, step: Step) -> Text? {
  match step {
    :floor(:set_hand(_, _) | :set_remaining_hands(_) | :set_mark(_, _)) => none
    :amend(:respell(_, _)) if not @journal.is_empty() => step.words()
    :amend(_) | :plan(_) if @closed_votes.is_empty() => none
    :door(:arrive(name)) if @room.slips.get(name) is some(slip) =>
      "{step.words()}, and took back the proxy from {slip.proxy}"
    else => step.full_words(@agenda, @room.slips)
  }
}

// The browser's storage and a saved copy both hold this text.
pub proof fn saved_copy_reads_back(meeting: Meeting) {
  claim json.try_decode<Meeting>(json.encode(meeting)) == meeting
}
