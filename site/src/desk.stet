// The meeting that's on the desk. Every change is saved in the browser at once.
import locale
import storage
import extra/undo { History }
import widgets/toasts
import ./refusals
import ./rules/bylaws
import ./rules/meeting { Meeting, MeetingRefusal }
import ./rules/people
import ./rules/register { ListedTwice, Register }
import ./rules/room { DoorRefusal }
import ./rules/step { Step }
import ./rules/vote { HandRefusal }

// The :unsent area outlasts a browser that's killed in the middle of a meeting.
live saved = storage.slot("meeting", blank(""), area: :unsent, on.outside_change: forget_history())

// A state of the meeting, and the change that led to it.
data Version { meeting: Meeting, change: Text }

var history = History<Version>.new(max_steps: 100)

pub var last_change = ""
pub live can_undo = @history.can_undo()
pub live can_redo = @history.can_redo()

pub live current = @saved.value
pub live is_clear = @current.building.is_empty()
pub live is_unreadable = @saved.is_unreadable
pub live is_unsaved = @saved.has_failed
pub live attendance = people.attendance(@current)
pub live everyone = by_name(people.everyone(@current))

pub fn blank(building: Str) -> Meeting { Meeting(building, Register(), bylaws.usual()) }

fn by_name(take found: List<people.Person>) -> List<people.Person> {
  locale.sort_by(edit found, person => person.name)
  found
}

// Returns false, and tells the manager why, if the step is refused.
pub fn perform(step: Step) -> ignorable Bool {
  now = Clock.now()
  before = this_version()
  @saved.change(it => it.apply(step, now)) catch refusal {
    reason = match refusal {
      DoorRefusal(at_door) => refusals.at_door(at_door)
      HandRefusal(of_hand) => refusals.of_hand(of_hand)
      ListedTwice(repeat) => refusals.of_repeat(repeat)
      MeetingRefusal(of_step) => refusals.of_step(of_step)
    }

    toasts.show(reason, kind: :warning)
    return false
  }

  remember(before, step.words())
  true
}

pub fn replace_with(other: Meeting) {
  @saved.set(other)
  forget_history()
}

pub fn undo_change() -> Bool {
  var version = this_version()
  if not @history.undo(edit version) { return false }
  restore(version)
  true
}

pub fn redo_change() -> Bool {
  var version = this_version()
  if not @history.redo(edit version) { return false }
  restore(version)
  true
}

fn this_version() -> Version {
  @saved.read_again()
  Version { meeting: @current, change: @last_change }
}

fn remember(take before: Version, change: Str) {
  if before.meeting == @current { return }
  @history.record(before)
  @last_change = change
}

fn restore(version: Version) {
  @saved.set(version.meeting)
  @last_change = version.change
}

// Once another tab has changed the meeting, an Undo here would erase that tab's work.
fn forget_history() {
  @history.clear()
  @last_change = ""
}
