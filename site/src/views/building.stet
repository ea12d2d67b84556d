// Setting up the building: its apartments and its rules.
import ../desk
import ../rules/comparing { tidy }
import ./apartments { Apartments }
import ./keeping { Keeping }
import ./thresholds { Thresholds }

pub view Building() {
  live is_locked = desk.current.open_vote is not none

  <div class="setup">
    if @is_locked {
      <p class="alert primary">"The building can't be changed while a vote is open."</p>
    }
    <Apartments is_locked={@is_locked}/>
    <div class="stack">
      <fieldset aria-label="Name and rules" disabled={@is_locked}>
        <NameForm key={desk.current.building}/>
        <Thresholds/>
      </fieldset>
      <Keeping/>
    </div>
  </div>
}

view NameForm() {
  var typed = desk.current.building
  live name = tidy(@typed)

  <form class="card" on.submit={desk.perform(:amend(:name_building(@name)))}>
    <label>"Building's name" <input value={edit @typed}/></label>
    <button disabled={@name.is_empty() or @name == desk.current.building}>"Rename"</button>
  </form>
}
