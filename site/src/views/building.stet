// Setting up the building: its apartments and its rules.
import ../desk
import ../rules/register { tidy }
import ./apartments { Apartments }
import ./keeping { Keeping }
import ./thresholds { Thresholds }

pub view Building() {
  live is_locked = desk.current.open_vote is not none

  <div class="setup">
    if @is_locked {
      <p class="alert primary">"The building can't be changed while a vote is open."</p>
    }
    <fieldset aria-label="Register" disabled={@is_locked}><Apartments/></fieldset>
    <div class="stack">
      <fieldset aria-label="Name and rules" disabled={@is_locked}>
        <label class="card">
          "Building's name" <input value={desk.current.building} on.change={rename(tidy(value))}/>
        </label>
        <Thresholds/>
      </fieldset>
      <Keeping/>
    </div>
  </div>
}

fn rename(name: Str) {
  if not name.is_empty() { desk.perform(:amend(:name_building(name))) }
}
