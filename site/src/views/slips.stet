// Recording proxy slips. The dialog stays open, since they tend to come in a pile.
import widgets/dialog { Dialog }
import widgets/toasts
import ../desk
import ../refusals
import ../rules/comparing { tidy }
import ../rules/people { Person }
import ../rules/register { Name }
import ../rules/room { Instructions, Slip }
import ../rules/search
import ../wording
import ./entries { entry_on }
import ./instructions { CorrectionDialog, InstructionFields, summary }
import ./name_field { NameField }

pub view SlipsDialog(on.close) {
  var correcting: (Name, Slip)? = none

  <Dialog aria-label="Record proxy slips" on.close={on.close()}>
    <div class="stack">
      <h2>"Proxy slips"</h2>
      <SlipForm on.done={on.close()}/>
      <SlipsOnFile on.correct={@correcting = value}/>
    </div>
  </Dialog>
  if @correcting is some((owner, slip)) {
    <CorrectionDialog key={owner} owner={owner} slip={slip} on.close={@correcting = none}/>
  }
}

view SlipForm(on.done) {
  var typed_owner = ""
  var typed_proxy = ""
  var instructions: Instructions = Map()
  live is_empty = @typed_owner == "" and @typed_proxy == "" and @instructions.is_empty()

  // The instructions are an entry within the slip's, and are begun at their own first tap.
  live instructing = entry_on(:agenda, @instructions.is_empty())
  live entry = entry_on(:building, @is_empty, follows: @instructing.seen)

  live has_agenda = not @entry.seen.agenda.items.is_empty()
  live absent_owners =
    desk.everyone.filter(person => not person.is_here and not person.owns.is_empty())
  live owner = search.named(desk.everyone, @typed_owner)
  live proxy = search.named(desk.everyone, @typed_proxy)?.name else tidy(@typed_proxy)
  live is_mistyped = people.is_mistyped_apartment(desk.current, @proxy)
  live is_complete = @owner is some(person)
    and @absent_owners.has(person)
    and @proxy != ""
    and @proxy != person.name
    and not @is_mistyped

  fn record() {
    person = @owner else return
    if desk.perform_as_seen(@entry.seen, :door(:give_proxy(person.name, @proxy, @instructions))) {
      @typed_owner = ""
      @typed_proxy = ""
      @instructions = Map()
      Window.focus("slip-owner")
    }
  }

  <form on.submit={record()}>
    <NameField
      id="slip-owner"
      label="Absent owner"
      typed={edit @typed_owner}
      among={@absent_owners}
      hint={owner_hint(@typed_owner, @owner)}
    />
    <NameField
      id="slip-proxy"
      label="Proxy"
      typed={edit @typed_proxy}
      among={desk.everyone.filter(person => @owner?.name != person.name)}
      hint={proxy_hint(@proxy, @is_mistyped, @owner, desk.everyone)}
      settles_first={@has_agenda}
    />
    if @has_agenda {
      <InstructionFields
        items={@entry.seen.agenda.items}
        instructions={@instructions}
        on.instruct={@instructions = value}
      />
    }
    <footer class.in-reach={@has_agenda}>
      <button type="button" on.click={on.done()}>"Close"</button>
      <button class="primary" disabled={not @is_complete}>"Record slip"</button>
    </footer>
  </form>
}

fn owner_hint(typed: Str, found: Person?) -> Text {
  if tidy(typed).is_empty() { return "" }
  owner = found else return (refusals.of_unknown(typed) else "Choose an owner from the list.")
  if owner.owns.is_empty() { return "{owner.name} owns no apartment." }
  if owner.is_here {
    return "{owner.name} is in the room, and can hand over on leaving."
  }

  who = "The owner is {owner.name}."
  if owner.slip is some(slip) {
    also = if slip.instructions.is_empty() { "" } else { ", and its instructions" }
    return "{who} This replaces the slip that names {slip.proxy}{also}."
  }

  "{who} The slip covers {wording.labels(owner.owns)}."
}

fn proxy_hint(name: Str, is_mistyped: Bool, owner: Person?, everyone: [Person]) -> Text {
  if name.is_empty() { return "Another owner, or a guest's full name." }
  if is_mistyped { return refusals.of_step(:no_such_apartment(name)) }
  if owner?.name == name { return "{name} is the owner. Nobody can be their own proxy." }
  proxy = search.named(everyone, name) else return "“{name}” will be added as a guest, to check in."
  if proxy.is_here { "{name} is in the room." } else { "The slip counts once {name} checks in." }
}

// The next slip moves under the finger, so a double tap could otherwise withdraw it unnoticed.
fn withdraw(owner: Str) {
  if desk.perform(:door(:withdraw_proxy(owner))) { toasts.show(desk.last_change) }
}

view SlipsOnFile(on.correct: (Name, Slip)) {
  live items = desk.current.agenda.items

  <h3>"On file"</h3>
  if desk.current.room.slips.is_empty() { <p class="muted">"There are no slips yet."</p> }
  <ul class="list slips" tabindex="-1">
    for owner in desk.everyone {
      slip = owner.slip else continue
      <li>
        <div>
          <span>"{owner.name} → {slip.proxy}"</span>
          <small>
            {wording.labels(owner.owns)}
            if slip.substitute is some(substitute) { ", passed on to {substitute}" }
          </small>
          if not @items.is_empty() {
            <small class="says">{summary(@items, slip.instructions)}</small>
          }
        </div>
        <div class="slip-buttons">
          if not @items.is_empty() {
            <button
              class="small"
              aria-label="Instructions from {owner.name}"
              on.click={on.correct((owner.name, slip))}
            >
              "Instructions"
            </button>
          }
          <button
            class="ghost small"
            aria-label="Withdraw the slip from {owner.name}"
            on.click={withdraw(owner.name)}
          >
            "Withdraw"
          </button>
        </div>
      </li>
    }
  </ul>
}
