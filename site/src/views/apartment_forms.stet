// The dialogs that add or change one apartment, and that correct a name.
import widgets/dialog { Dialog }
import widgets/toasts
import ../desk
import ../rules/comparing { tidy }
import ../rules/people
import ../rules/register { Apartment, Share }
import ./entries { entry_on }

// With no original it adds apartments, and stays open for the next one.
pub view ApartmentDialog(original: Apartment?, on.close) {
  var label: Text = original?.label else ""
  var typed_owner: Text = original?.owner else ""
  var share: Share? = original?.share
  live owner = people.spelling(desk.current, @typed_owner)
  live title = if original is none { "Add an apartment" } else { "Edit an apartment" }
  live is_empty = original is none and @label == "" and @typed_owner == "" and @share is none
  live entry = entry_on(:building, @is_empty)

  fn save() {
    apartment = Apartment { label: tidy(@label), owner: @owner, share: @share else return }
    if original is some(before) {
      if desk.perform_as_seen(@entry.seen, :amend(:correct_apartment(before.label, apartment))) {
        on.close()
      }
    } else if desk.perform_as_seen(@entry.seen, :amend(:add_apartment(apartment))) {
      toasts.show("Added {apartment.label}", kind: :success, duration: 2s)
      @label = ""
      @typed_owner = ""
      @share = none
      Window.focus("apartment-label")
    }
  }

  <Dialog aria-label={@title} on.close={on.close()}>
    <form on.submit={save()}>
      <h2>{@title}</h2>
      <label>
        "Number or label" <input id="apartment-label" placeholder="3B" value={edit @label}/>
      </label>
      <label>
        "Owner's name"
        <input aria-label="Owner's name" value={edit @typed_owner}/>
        <small>{owner_hint(@owner, original, desk.current.register.is_owner(@owner))}</small>
      </label>
      <label>"Share, as a whole number" <input inputmode="numeric" value={edit @share}/></label>
      <footer>
        <button type="button" on.click={on.close()}>"Close"</button>
        <button
          class="primary"
          disabled={tidy(@label).is_empty() or @owner.is_empty() or @share is none}
        >
          "Save"
        </button>
      </footer>
    </form>
  </Dialog>
}

fn owner_hint(owner: Str, original: Apartment?, owns_already: Bool) -> Text {
  is_changed = original?.owner != owner
  if is_changed and owns_already {
    return "{owner} owns another apartment. One hand will carry both."
  }

  if is_changed and original is not none {
    return "This is a new owner, who takes over no check-in or slip."
  }

  "Joint owners go under one name, and have one hand."
}

pub view RespellDialog(name: Str, on.close) {
  var seen = desk.current
  var corrected: Text = name

  fn save() {
    if tidy(@corrected) == name
        or desk.perform_as_seen(@seen, :amend(:respell(name, tidy(@corrected)))) {
      on.close()
    }
  }

  <Dialog aria-label="Correct a name" on.close={on.close()}>
    <form on.submit={save()}>
      <h2>"Correct a name"</h2>
      <p class="muted">
        "{name} keeps every apartment, check-in and slip. Closed votes keep the old spelling."
      </p>
      <label>"Name" <input value={edit @corrected}/></label>
      <footer>
        <button type="button" on.click={on.close()}>"Cancel"</button>
        <button class="primary" disabled={tidy(@corrected).is_empty()}>"Save"</button>
      </footer>
    </form>
  </Dialog>
}
