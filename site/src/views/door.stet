// The door: everyone who may come, with a button to check each of them in or out.
import avatar { Avatar }
import text_search
import ../desk
import ../rules/people { Person }
import ../wording
import ./facade
import ./tags { Tags }

pub view Door() {
  var search = ""
  live found = desk.everyone.filter(person => is_match(person, @search.trim()))
  live inside = desk.current.room.present.size

  // Enter only ever checks someone in, so pressing it twice does no harm.
  fn check_in_only_match() {
    if @search.is_blank() { return }
    [person] = @found else return
    if desk.perform(:door(:arrive(person.name))) { @search = "" }
  }

  <section class="work">
    <header>
      <hgroup>
        <h2>"At the door"</h2>
        <p>"{@inside.with_noun("person", "people")} in the room"</p>
      </hgroup>
    </header>
    <input
      type="search"
      aria-label="Find a name or an apartment"
      placeholder="Find a name or an apartment. Enter checks in a single match."
      value={edit @search}
      on.keydown.enter={check_in_only_match()}
    />
    <ul class="people">
      for person in @found { <PersonCard person={person}/> }
    </ul>
    if @found.is_empty() {
      <p class="empty">"Nobody matches. A guest is listed once a proxy slip names them."</p>
    }
  </section>
}

fn is_match(person: Person, search: Str) -> Bool {
  text_search.contains(person.name, search)
    or person.owns.any(apartment => text_search.contains(apartment.label, search))
}

view PersonCard(person: Person) {
  <li
    class="person"
    class.is-here={person.is_here}
    on.pointerenter={facade.point_at(person.name)}
    on.pointerleave={facade.point_at(none)}
  >
    <Avatar name={person.name} aria-hidden="true"/>
    <div class="who">
      <strong>{person.name}</strong>
      <Tags own={person.owns} held={person.holds} is_lit={person.is_here}/>
      <small>{standing(person)}</small>
    </div>
    if person.is_here {
      <button aria-label="Leave: {person.name}" on.click={desk.perform(:door(:leave(person.name)))}>
        "Leave"
      </button>
    } else {
      <button
        class="check-in"
        aria-label="Check in {person.name}"
        on.click={desk.perform(:door(:arrive(person.name)))}
      >
        "Check in"
      </button>
    }
  </li>
}

fn standing(person: Person) -> Text {
  if person.is_here { return "Here, with {wording.shares(person.shares())}" }
  if person.owns.is_empty() { return "Guest, not here" }
  slip = person.slip else return "Not here"
  voter = person.voter else return "Proxy {slip.proxy} isn't here"
  "Represented by {voter.name}"
}
