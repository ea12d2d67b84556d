// The meeting that's on the desk. Every change is saved in the browser at once.
//
// Each step goes with the meeting that the manager had seen when she chose it, and rules/tap.stet
// refuses it if another tab has overtaken that. To send a step, use the first of these that fits:
//
// - A form that stays open between entries gets `seen` from `entry_on` (views/entries.stet), and
//   calls `perform_as_seen`.
// - Any other question or form that could undo another tab's work keeps `seen = desk.current` from
//   when it opens, and calls `perform_as_seen`.
// - A button, or a form that follows the meeting while it's open, calls `perform`.
import locale
import router
import storage
import widgets/toasts
import ./refusals
import ./rules/agenda { AgendaRefusal }
import ./rules/bylaws
import ./rules/comparing { without_strays }
import ./rules/meeting { Meeting, MeetingRefusal }
import ./rules/people
import ./rules/register { ListedTwice, Register }
import ./rules/room { DoorRefusal }
import ./rules/step { Step }
import ./rules/tap { Tap }
import ./rules/trail { Trail, Undoing }
import ./rules/vote { HandRefusal }

const saved_key = "meeting"

// The :unsent area outlasts a browser that's killed in the middle of a meeting.
live saved = storage.slot(saved_key, blank(""), area: :unsent, on.outside_change: forget_history())

var history = Trail()

pub live last_change = @history.last_change
pub live can_undo = @history.can_undo()
pub live can_redo = @history.can_redo()

pub live current = @saved.value
pub live is_clear = @current.building.is_empty()
pub live is_unreadable = @saved.is_unreadable
pub live is_unsaved = @saved.has_failed
pub live attendance = people.attendance(@current)
pub live everyone = by_name(people.everyone(@current))

task guard_unsaved_taps {
  run while @is_unsaved

  await router.ask_before_leaving("The meeting isn't saved. Leave anyway?")
}

pub fn blank(building: Str) -> Meeting { Meeting(building, Register(), bylaws.usual()) }

fn by_name(take found: List<people.Person>) -> List<people.Person> {
  locale.sort_by(edit found, person => without_strays(person.name))
  found
}

// For a step that's chosen in the meeting as it shows now.
pub fn perform(step: Step) -> ignorable Bool {
  // A step that writes owners, apartments or rules could bring back old ones, so it has to say
  // which building they were meant for. Renaming the building and removing an apartment write none.
  proved require step is not :amend(_) or step is :amend(:name_building(_) | :remove_apartment(_))

  perform_as_seen(@current, step)
}

// Returns false, and tells the manager why, if the step is refused.
pub fn perform_as_seen(take seen: Meeting, step: Step) -> ignorable Bool {
  tap = Tap { step, seen }
  now = Clock.now()
  before = newest()
  is_taken = @saved.change(it => tap.apply_to(edit it, now)) catch refusal {
    reason = match refusal {
      AgendaRefusal(of_agenda) => refusals.of_agenda(of_agenda)
      DoorRefusal(at_door) => refusals.at_door(at_door)
      HandRefusal(of_hand) => refusals.of_hand(of_hand)
      ListedTwice(repeat) => refusals.of_repeat(repeat)
      MeetingRefusal(of_step) => refusals.of_step(of_step)
    }

    toasts.show(reason, kind: :warning)
    return false
  }

  if not is_taken {
    toasts.show(refusals.outdated, kind: :warning)
    return false
  }

  @history.record(before, @current, step.words())
  true
}

pub fn replace_with(other: Meeting) {
  @saved.set(other)
  forget_history()
}

pub fn undo_change(may_reopen: Bool = false) -> Undoing {
  var restored = newest()
  undoing = @history.undo(edit restored, may_reopen)
  if undoing is :undone { @saved.set(restored) }
  undoing
}

pub fn redo_change() -> Bool {
  var restored = newest()
  if not @history.redo(edit restored) { return false }
  @saved.set(restored)
  true
}

// This tab may not have heard yet of what another has saved.
pub fn newest() -> Meeting {
  @saved.read_again()
  @current
}

pub fn is_still_clear() -> Bool { newest().building.is_empty() and not @is_unreadable }

pub fn unreadable_text() -> Text? {
  if @is_unreadable { Storage.get(:unsent, saved_key) } else { none }
}

// Once another tab has changed the meeting, an Undo here would erase that tab's work.
fn forget_history() { @history = Trail() }
