import ./bylaws
import ./register { Register }
import ./step { Step }

data Desk { meeting: Meeting, trail: Trail }

fn Desk.new() -> Desk {
  Desk { meeting: Meeting("0", Register(), bylaws.usual()), trail: Trail() }
}

fn Desk.tap(edit self, step: Step) {
  before = copy @meeting
  @meeting.apply(step, Moment.epoch())
  @trail.record(before, @meeting, step.words())
}

type Move = come_or_go | open_or_close | change_nothing | undo(may_reopen: Bool) | redo

fn step_for(move: Move, meeting: Meeting) -> Step {
  if move is :come_or_go {
    return :door(if meeting.room.present.has("Ana") { :leave("Ana") } else { :arrive("Ana") })
  }

  if meeting.open_vote is not none { return :floor(:close_vote) }
  :floor(:open_vote("Roof", meeting.bylaws.majorities[0]))
}

type Moves = List<Move> where it.size <= 90

test "Undo and Redo agree with a plain list of the meeting's states" (moves: Moves) {
  var desk = Desk(), at = 0
  var states: List<(Meeting, Text)> = [(desk.meeting, "")]
  for move in [Move.open_or_close, :open_or_close] + moves {
    match move {
      :come_or_go | :open_or_close => {
        step = step_for(move, desk.meeting)
        desk.tap(step)
        states.truncate(at + 1)
        states.push((desk.meeting, step.words()))
        at += 1
      }
      :change_nothing => desk.trail.record(desk.meeting, desk.meeting, "Nothing")
      :undo(may_reopen) => {
        outcome = desk.trail.undo(edit desk.meeting, may_reopen)
        if at == 0 {
          expect outcome == :nothing_to_undo
        } else if states[at].1 == "The vote closed" and not may_reopen {
          expect outcome == :would_reopen_vote
        } else {
          expect outcome == :undone
          at -= 1
        }
      }
      :redo => {
        expect desk.trail.redo(edit desk.meeting) == (at + 1 < states.size)
        at = min(at + 1, states.size - 1)
      }
    }

    expect desk.meeting == states[at].0 and desk.trail.last_change == states[at].1
    expect desk.trail.can_undo() == (at > 0) and desk.trail.can_redo() == (at + 1 < states.size)
  }
}

test "Undo goes back 100 taps, and no further" {
  var desk = Desk()
  for number in 1..=103 { desk.tap(:amend(:name_building("{number}"))) }
  while desk.trail.undo(edit desk.meeting, false) is :undone {}
  expect desk.meeting.building == "3"
}
