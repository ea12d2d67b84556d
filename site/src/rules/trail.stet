// The earlier states of a meeting, for Undo and Redo.
import extra/undo { History }
import ./meeting { Meeting }

// A state of the meeting, and the change that led to it.
data Version { meeting: Meeting, change: Text }

pub type Trail { history: History<Version>, pub readonly last_change: Text }
  claim @history.max_steps == 100

pub type Undoing = undone | nothing_to_undo | would_reopen_vote

pub fn Trail.new() -> Trail {
  Trail { history: History<Version>.new(max_steps: 100), last_change: "" }
}

pub fn Trail.can_undo(self) -> Bool { @history.can_undo() }

pub fn Trail.can_redo(self) -> Bool { @history.can_redo() }

// A tap that changed nothing, such as the second half of a double tap, leaves nothing to undo.
pub fn Trail.record(edit self, take before: Meeting, after: Meeting, change: Str) {
  if before == after { return }
  @history.record(Version { meeting: before, change: @last_change })
  @last_change = change
}

pub fn Trail.undo(edit self, edit meeting: Meeting, may_reopen: Bool) -> Undoing {
  claim if result != :undone { identical(meeting, old meeting) }

  // No result is withdrawn or altered without leave.
  claim may_reopen or meeting.closed_votes == old meeting.closed_votes

  var version = Version { meeting, change: @last_change }
  if not @history.undo(edit version) { return :nothing_to_undo }
  if not may_reopen and version.meeting.closed_votes != meeting.closed_votes {
    @history.redo(edit version)
    return :would_reopen_vote
  }

  meeting = version.meeting
  @last_change = version.change
  :undone
}

pub fn Trail.redo(edit self, edit meeting: Meeting) -> Bool {
  claim result or identical(meeting, old meeting)

  var version = Version { meeting, change: @last_change }
  if not @history.redo(edit version) { return false }
  meeting = version.meeting
  @last_change = version.change
  true
}

// The meeting after a tap has been undone, and after it has then been redone.
spec fn undone_and_redone(
  earlier: Trail,
  before: Meeting,
  after: Meeting,
  change: Text,
  may_reopen: Bool,
) -> (Meeting, Meeting) {
  var trail = earlier, meeting = after
  trail.record(before, after, change)
  _ = trail.undo(edit meeting, may_reopen)
  undone = meeting
  _ = trail.redo(edit meeting)
  (undone, meeting)
}

pub proof fn undo_takes_back_just_the_last_tap(
  earlier: Trail,
  before: Meeting,
  after: Meeting,
  change: Text,
  may_reopen: Bool,
) {
  require before != after
  require may_reopen or before.closed_votes == after.closed_votes
  claim identical(undone_and_redone(earlier, before, after, change, may_reopen), (before, after))
}
