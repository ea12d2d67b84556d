// The meeting that's on the desk. Every change is saved in the browser at once.
import locale
import storage
import widgets/toasts
import ./refusals
import ./rules/bylaws
import ./rules/meeting { Meeting, MeetingRefusal }
import ./rules/people
import ./rules/register { Register }
import ./rules/room { DoorRefusal }
import ./rules/step { Step }
import ./rules/vote { HandRefusal }

// The :unsent area outlasts a browser that's killed in the middle of a meeting.
live saved = storage.slot("meeting", Meeting("", Register(), bylaws.usual()), area: :unsent)

pub live current = @saved.value
pub live attendance = people.attendance(@current)
pub live everyone = by_name(people.everyone(@current))

fn by_name(take found: List<people.Person>) -> List<people.Person> {
  locale.sort_by(edit found, person => person.name)
  found
}

// Returns false, and tells the manager why, if the step is refused.
pub fn perform(step: Step) -> ignorable Bool {
  now = Clock.now()
  @saved.change(it => it.apply(step, now)) catch refusal {
    reason = match refusal {
      DoorRefusal(at_door) => refusals.at_door(at_door)
      HandRefusal(of_hand) => refusals.of_hand(of_hand)
      MeetingRefusal(of_step) => refusals.of_step(of_step)
    }

    toasts.show(reason, kind: :warning)
    return false
  }

  true
}

pub fn replace_with(other: Meeting) { @saved.set(other) }
