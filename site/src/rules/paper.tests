// A meeting that's kept on paper, from the rules for the agenda and for marks alone. It files each
// instruction under its item, where the desk files it on the slip, and shares no code with the
// desk.
import json
import ./bylaws
import ./meeting { Meeting }
import ./register { Apartment, Register }
import ./step { Step }
import ./tally
import ./vote { Hand, Stance }

table Someone | called: Str | shares: Int {
  ana         | "Ana"       | 8
  ben         | "Ben"       | 4
  cy          | "Cy"        | 2
  dee         | "Dee"       | 1
}

type Number = Int where 1 <= it <= 3

type Move =
  | arrive(Someone)
  | leave(Someone)
  | hand_over(Someone, Someone)
  | slip(Someone, Someone, every_item: Hand?)
  | withdraw(Someone)
  | correct(Someone, Number, Hand?)
  | add_item
  | move_item(Number, Number)
  | remove_item(Number)
  | open(Number?)
  | raise(Someone, Hand)
  | everyone_else(Hand)
  | mark(owner: Someone, Hand?)
  | restart
  | cancel
  | close

data PaperItem {
  instructions: Map<Someone, Hand> = Map(),
  is_voted_on: Bool = false,
  is_decided: Bool = false,
}

data PaperVote {
  number: Int?,
  voters: Map<Someone, Someone> = Map(),
  instructed: Map<Someone, Hand> = Map(),
  marks: Map<Someone, Hand> = Map(),
  hands: Map<Someone, Hand> = Map(),
}

data Paper {
  here: Set<Someone> = Set(),
  // Each slip's proxy, and then its substitute if it has one.
  slips: Map<Someone, List<Someone>> = Map(),
  items: List<PaperItem> = [],
  vote: PaperVote? = none,
}

fn Paper.tear_up(edit self, owner: Someone) {
  _ = @slips.swap_remove(owner)
  for edit item in @items { _ = item.instructions.swap_remove(owner) }
}

fn Paper.open(edit self, number: Int?) {
  var opened = PaperVote { number }
  for owner in Someone.all {
    named: List<Someone> = [owner] + (@slips.get(owner) else [])
    opened.voters[owner] = named.first_where(person => @here.has(person)) else continue
    if number is some(put) and @items[put - 1].instructions.get(owner) is some(hand) {
      opened.instructed[owner] = hand
    }
  }

  @vote = opened
}

fn Paper.can_raise(self, put: PaperVote, person: Someone) -> Bool {
  @here.has(person)
    and put.voters.any((owner, voter) => voter == person and not put.instructed.has(owner))
}

fn Paper.can_mark(self, put: PaperVote, owner: Someone) -> Bool {
  put.voters.get(owner) is some(voter) and @here.has(voter) and not put.instructed.has(owner)
}

// For, against, abstained, no hand and not represented.
fn Paper.count(self) -> List<Int>? {
  put = try @vote
  var totals = List.filled(5, 0)
  for owner in Someone.all {
    var column = 4
    if put.voters.get(owner) is some(voter) {
      if @here.has(voter) { column = 3 }
      if put.hands.get(voter) is some(hand) { column = Int(hand) }
      if put.marks.get(owner) is some(hand) { column = Int(hand) }
      if put.instructed.get(owner) is some(hand) { column = Int(hand) }
    }

    totals[column] += owner.shares
  }

  totals
}

// Returns false if the move isn't allowed.
fn Paper.make(edit self, move: Move) -> Bool {
  may_renumber = @vote is none and not @items.any(item => item.is_voted_on)
  match move {
    :arrive(who) if not @here.has(who) => {
      _ = @here.add(who)
      @tear_up(who)
      for _, edit named in @slips {
        if named[0] == who { named.truncate(1) }
      }
    }
    :leave(who) if @here.has(who) => _ = @here.swap_remove(who)
    :hand_over(who, to) if who != to and @here.has(who) and @here.has(to) => {
      _ = @here.swap_remove(who)
      for _, edit named in @slips {
        if named.has(who) { named = [named[0], to] }
      }

      @slips[who] = [to]
    }
    :slip(who, to, instruction) if who != to and not @here.has(who) => {
      @tear_up(who)
      @slips[who] = [to]
      for edit item in @items { item.instructions[who] = instruction else break }
    }
    :withdraw(who) => @tear_up(who)
    :correct(who, number, instruction) if @slips.has(who) and number <= @items.size => {
      edit instructions = @items[number - 1].instructions
      if instruction is some(hand) {
        instructions[who] = hand
      } else {
        _ = instructions.swap_remove(who)
      }
    }
    :add_item if @vote is none => @items.push(PaperItem {})
    :move_item(number, to) if may_renumber and max(number, to) <= @items.size => {
      moved = @items.remove(number - 1)
      @items.insert(to - 1, moved)
    }
    :remove_item(number) if may_renumber and number <= @items.size => _ = @items.remove(number - 1)
    :open(none) if @vote is none => @open(none)
    :open(some(number)) if @vote is none and @items.get(number - 1)?.is_decided == false =>
      @open(number)
    else => return @make_in_vote(move)
  }

  true
}

fn Paper.make_in_vote(edit self, move: Move) -> Bool {
  var put = @vote else return false
  match move {
    :raise(who, hand) if @can_raise(put, who) => {
      put.hands[who] = hand
      @vote = put
    }
    :everyone_else(hand) => {
      for who in Someone.all {
        left = put.voters.count((owner, voter) => {
          voter == who and not put.instructed.has(owner) and not put.marks.has(owner)
        })

        if @here.has(who) and left > 0 and not put.hands.has(who) { put.hands[who] = hand }
      }

      @vote = put
    }
    :mark(owner, mark) if @can_mark(put, owner) => {
      if mark is some(hand) { put.marks[owner] = hand } else { _ = put.marks.swap_remove(owner) }
      @vote = put
    }
    :restart => @open(put.number)
    :cancel => @vote = none
    :close => {
      if put.number is some(number) {
        @items[number - 1].is_voted_on = true
        @items[number - 1].is_decided = @count() is some(totals) and totals[4] < 8
      }

      @vote = none
    }
    else => return false
  }

  true
}

// The step that the page would take, or none where it offers no such button.
fn step_for(move: Move, desk: Meeting) -> Step? {
  majority = desk.bylaws.majorities[0]
  match move {
    :arrive(who) => :door(:arrive(who.called))
    :leave(who) => :door(:leave(who.called))
    :hand_over(who, to) => :door(:hand_over(who.called, to.called))
    :slip(who, to, instruction) => {
      var instructions = Map<Int, Hand>()
      for item in desk.agenda.items { instructions[item.id] = instruction else break }
      :door(:give_proxy(who.called, to.called, instructions))
    }
    :withdraw(who) => :door(:withdraw_proxy(who.called))
    :correct(who, number, instruction) => {
      var instructions = (try desk.room.slips.get(who.called)).instructions
      id = (try desk.agenda.items.get(number - 1)).id
      if instruction is some(hand) {
        instructions[id] = hand
      } else {
        _ = instructions.swap_remove(id)
      }

      :instruct(who.called, instructions)
    }
    :add_item => :plan(:add_items(["Roof"], majority))
    :move_item(number, to) => :plan(:move_item(number, to))
    :remove_item(number) => :plan(:remove_item(number))
    :open(none) => :floor(:open_vote("Bikes", majority))
    :open(some(number)) => :floor(:open_item(number))
    :raise(who, hand) => :floor(:set_hand(who.called, hand))
    :everyone_else(hand) => :floor(:set_remaining_hands(hand))
    :mark(owner, mark) => :floor(:set_mark(owner.name, mark))
    :restart => :floor(:restart_vote)
    :cancel => :floor(:cancel_vote)
    :close => :floor(:close_vote)
  }
}

fn make(edit desk: Meeting, move: Move) -> Bool {
  step = step_for(move, desk) else return false
  desk.apply(step, Moment.epoch()) catch _ { return false }
  true
}

const start: List<Move> = [
  :add_item, :add_item, :add_item, :slip(:ana, :cy, :against), :slip(:ben, :dee, :in_favor),
  :correct(:ana, 2, :abstain), :correct(:ben, 3, none), :arrive(:cy), :arrive(:dee),
]

// These end any vote, and show how each item would open.
const survey: List<Move> = [:close, :open(1), :cancel, :open(2), :cancel, :open(3)]

test "the desk allows what the paper does, and counts every share the same way" (
  before: List<Move>,
  put: Number,
  during: List<Move>,
) {
  compare(start + before + [:open(put)] + during + survey)
}

// Any move may be drawn above, so marks seldom meet each other, a hand or a departure there.
type Tap =
  | mark(Someone, Hand?)
  | raise(Someone, Hand)
  | everyone_else(Hand)
  | leave(Someone)
  | arrive(Someone)

table move_for(tap: Tap) -> Move {
  :mark(owner, mark)   => :mark(owner, mark)
  :raise(who, hand)    => :raise(who, hand)
  :everyone_else(hand) => :everyone_else(hand)
  :leave(who)          => :leave(who)
  :arrive(who)         => :arrive(who)
}

test "the desk agrees with the paper through a vote with many marks, and once they're taken off" (
  put: Number?,
  taps: List<Tap>,
) {
  ending = Someone.all.map(who => Move.arrive(who)) + Someone.all.map(who => Move.mark(who, none))
  compare(start + [:open(put)] + taps.map(move_for) + ending + survey)
}

fn compare(moves: [Move]) {
  var listed = Register()
  for owner in Someone.all {
    listed.add(Apartment { label: owner.name, owner: owner.called, share: owner.shares })
  }

  var desk = Meeting("Elm House", listed, bylaws.usual()), paper = Paper {}
  for move in moves {
    expect make(edit desk, move) == paper.make(move)
    expect desk.open_vote.map(open => Stance.all.map(stance => tally.count(open).shares(stance)))
      == paper.count()
  }

  expect json.try_decode<Meeting>(json.encode(desk)) == desk
}
