// What a form that stays open between entries has seen. desk.stet says which forms need this.
import ../desk
import ../rules/meeting { Meeting }
import ../rules/tap

// The part of the meeting that gives an entry its meaning: names and labels are typed against the
// building, and instructions are tapped against the agenda.
pub type Basis = building | agenda

// `seen` follows the desk, unless the entry's basis has changed since the entry was begun. Then
// it's the meeting of that time, so the step is refused. Emptying the entry starts afresh.
// If one entry is part of another, pass what it has seen as the other's `follows`.
pub helper entry_on(basis: Basis, is_empty: Bool, follows: Meeting? = none) {
  var at_start = desk.current
  live is_overtaken = has_changed(basis, @at_start, desk.current)
  pub live seen = if @is_overtaken { @at_start } else { follows else desk.current }

  task follow_while_empty {
    run while is_empty
    restart on desk.current

    @at_start = desk.current
  }
}

fn has_changed(basis: Basis, before: Meeting, now: Meeting) -> Bool {
  match basis {
    :building => tap.has_building_changed(before, now)
    :agenda => before.agenda != now.agenda
  }
}
