// The door: everyone who may come, with a button to check each of them in or out.
import avatar { Avatar }
import icons { Icon }
import widgets/toasts
import ../desk
import ../refusals
import ../rules/comparing { tidy }
import ../rules/people { Person }
import ../rules/register { Name }
import ../rules/search { arrival, suggest }
import ../wording
import ./facade
import ./leaving { LeavingDialog }
import ./slips { SlipsDialog }
import ./tags { Tags }

pub view Door() {
  var search = ""
  var shows_slips = false
  var leaver: Name? = none
  live found = suggest(desk.everyone, desk.everyone, @search).people
  live inside = desk.current.room.present.size

  // Enter only ever checks someone in, so pressing it twice does no harm.
  fn check_in_match() {
    if tidy(@search).is_empty() { return }
    person = arrival(desk.everyone, @search) else {
      if refusals.of_unknown(@search) is some(reason) { toasts.show(reason, kind: :warning) }
      return
    }

    if desk.perform(:door(:arrive(person.name))) { @search = "" }
  }

  <section class="work">
    <header>
      <hgroup>
        <h2>"At the door"</h2>
        <p>"{@inside.with_noun("person", "people")} in the room"</p>
      </hgroup>
      <button on.click={@shows_slips = true}>
        <Icon name={icons.signature}/>
        "Proxy slips ({desk.current.room.slips.size})"
      </button>
    </header>
    if desk.current.open_vote is not none {
      <p class="alert primary">
        "A vote is open. Arrivals and new proxies count from the next one."
      </p>
    }
    <input
      type="search"
      aria-label="Find a name or an apartment"
      placeholder="Find a name or an apartment. Enter checks in an exact match, or a single name."
      value={edit @search}
      on.keydown.enter={check_in_match()}
    />
    <ul class="people">
      for person in @found {
        <PersonCard person={person} on.leave={@leaver = person.name}/>
      }
    </ul>
    if @found.is_empty() {
      <p class="empty">"Nobody matches. A guest is listed once a proxy slip names them."</p>
    }
  </section>
  if @shows_slips { <SlipsDialog on.close={@shows_slips = false}/> }
  if desk.everyone.first_where(person => person.name == @leaver) is some(person) {
    <LeavingDialog leaver={person} on.close={@leaver = none}/>
  }
}

view PersonCard(person: Person, on.leave) {
  <li
    class="person"
    class.is-here={person.is_here}
    on.pointerenter={facade.point_at(person.name)}
    on.pointerleave={facade.point_at(none)}
  >
    <Avatar name={person.name} aria-hidden="true"/>
    <div class="who">
      <strong>{person.name}</strong>
      <Tags own={person.owns} held={person.holds} is_lit={person.is_here}/>
      <small>{standing_of(person)}</small>
    </div>
    // One button does both jobs, so that it keeps the keyboard's focus.
    <button
      class.check-in={not person.is_here}
      aria-label={if person.is_here { "Leave: {person.name}" } else { "Check in {person.name}" }}
      on.click={if person.is_here { on.leave() } else { desk.perform(:door(:arrive(person.name))) }}
    >
      if person.is_here { "Leave" } else { "Check in" }
    </button>
  </li>
}

fn standing_of(person: Person) -> Text {
  if person.is_here { return "Here, with {wording.shares(person.shares())}" }
  if person.owns.is_empty() { return "Guest, not here" }
  slip = person.slip else return "Not here"
  voter = person.voter else return "Proxy {slip.proxy} isn't here"
  "Represented by {voter.name}"
}
