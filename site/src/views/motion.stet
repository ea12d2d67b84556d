// Putting the next motion to a vote.
import ../desk
import ./items { ItemsToPut }
import ./results { ResultsSoFar }

// These outlast the screen, since someone often comes to the door while a motion is half typed.
var typed_motion = ""
var chosen_majority: Text? = none

live majorities = desk.current.bylaws.majorities
live majority_name = @chosen_majority else @majorities[0].name
live majority = @majorities.first_where(it => it.name == @majority_name)

fn open_vote() {
  needed = @majority else return
  if desk.perform(:floor(:open_vote(@typed_motion.trim(), needed))) {
    @typed_motion = ""
    @chosen_majority = none
    Window.scroll_to("top")
  }
}

pub view NextMotion() {
  live has_agenda = not desk.current.agenda.items.is_empty()

  <section class="work">
    <header>
      <hgroup>
        <h2>"Put a motion"</h2>
        <p>"Who speaks for each apartment is settled at the moment that the vote opens."</p>
      </hgroup>
    </header>
    if @has_agenda {
      <QuorumWarning/>
      <ItemsToPut/>
    }
    <form class="card" on.submit={open_vote()}>
      if @has_agenda { <h3>"From the floor"</h3> }
      <label>
        "Motion"
        // The majority that's showing as a motion is typed counts as chosen, even with no tap.
        <input
          placeholder="Such as: Repair the roof this spring"
          value={edit @typed_motion}
          on.input={@chosen_majority = @majority_name}
        />
      </label>
      <fieldset class="majorities">
        <legend>"What it needs to be carried"</legend>
        for position, choice in @majorities key position {
          <label class="majority">
            <input
              type="radio"
              name="majority"
              aria-label={choice.name}
              checked={choice == @majority}
              on.change={@chosen_majority = choice.name}
            />
            <span><strong>{choice.name}</strong><small>{choice.words()}</small></span>
          </label>
        }
      </fieldset>
      if @majority is none {
        <p class="alert warning">
          "“{@majority_name}” is no longer one of the building's rules. Choose again."
        </p>
      }
      if not @has_agenda { <QuorumWarning/> }
      <footer>
        <button
          class="primary"
          disabled={
            @typed_motion.is_blank() or @majority is none or desk.attendance.represented() == 0
          }
        >
          "Open the vote"
        </button>
      </footer>
    </form>
    <ResultsSoFar/>
  </section>
}

view QuorumWarning() {
  if desk.attendance.is_quorate() { return }

  <p class="alert warning">
    "There's no quorum. A vote that opens now is recorded, but can't be valid."
  </p>
}
