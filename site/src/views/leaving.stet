// Checking someone out, with or without handing her votes to someone who stays.
import widgets/dialog { Dialog }
import ../desk
import ../refusals
import ../rules/people { Person }
import ../rules/register { Apartment }
import ../rules/search
import ../rules/step { DoorStep }
import ../rules/vote { Vote }
import ../wording
import ./name_field { NameField }

pub view LeavingDialog(leaver: Person, on.close) {
  var typed = ""
  live staying = desk.everyone.filter(person => person.is_here and person.name != leaver.name)
  live meant = search.named(desk.everyone, @typed)
  live receiver = @staying.first_where(person => person == @meant)
  live allows_substitutes = desk.current.bylaws.allows_substitutes
  live passable: List<Apartment> = if @allows_substitutes {
    leaver.owns + leaver.holds
  } else {
    leaver.owns
  }

  fn finish(door_step: DoorStep) {
    if desk.perform(:door(door_step)) { on.close() }
  }

  <Dialog aria-label="{leaver.name} is leaving" on.close={on.close()}>
    <form on.submit={if @receiver is some(person) { finish(:hand_over(leaver.name, person.name)) }}>
      <h2>"{leaver.name} is leaving"</h2>
      <Warnings leaver={leaver}/>
      if not @allows_substitutes and not leaver.holds.is_empty() {
        <p class="alert">
          "This building allows no substitutes, so nobody will represent {wording.labels(leaver.holds)}."
        </p>
      }
      if not @passable.is_empty() {
        <NameField
          id="receiver"
          label="Hand the votes to"
          typed={edit @typed}
          among={@staying}
          hint={receiver_hint(@typed, @meant, leaver, @passable)}
        />
      }
      <footer>
        <button type="button" class="ghost" on.click={on.close()}>"Cancel"</button>
        <button type="button" on.click={finish(:leave(leaver.name))}>"Just leave"</button>
        <button class="primary" disabled={@receiver is none}>"Hand over and leave"</button>
      </footer>
    </form>
  </Dialog>
}

fn receiver_hint(typed: Str, meant: Person?, leaver: Person, passable: [Apartment]) -> Text {
  person = meant else return (refusals.of_unknown(typed) else "Choose someone who is in the room.")
  if person.name == leaver.name { return "{person.name} is the one who is leaving." }
  if not person.is_here { return "{person.name} isn't in the room." }
  "{person.name} will vote for {wording.labels(passable)}."
}

table shares_at_stake(has_instructions: Bool, has_marks: Bool) -> Str {
  false | false => "these shares"
  true  | false => "the shares with no instruction"
  false | true  => "the shares with no mark"
  true  | true  => "the shares with no instruction or mark"
}

view MissingHand(vote: Vote, name: Str) {
  load = people.load_of(vote.roll, vote.marks, name)

  if not load.owes_hand(vote) { return }

  at_stake = shares_at_stake(load.instructed_shares > 0, load.marked_shares > 0)

  <p class="alert danger">
    "{name} has no hand in the open vote. Record it first, or {at_stake} drop out of "
    "that vote. A handover counts from the next one."
  </p>
}

view Warnings(leaver: Person) {
  if desk.current.open_vote is some(vote) { <MissingHand vote={vote} name={leaver.name}/> }

  remaining = desk.attendance.represented() - leaver.shares()

  if desk.attendance.is_quorate() and remaining < desk.attendance.needed {
    <p class="alert warning">
      "Without these {wording.shares(leaver.shares())}, the meeting loses its quorum."
    </p>
  }
}
