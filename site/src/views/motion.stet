// Putting the next motion to a vote.
import ../desk
import ./announcement { ResultsSoFar }

// These outlast the screen, since someone often comes to the door while a motion is half typed.
var typed_motion = ""
var chosen_majority = ""

live majorities = desk.current.bylaws.majorities
live majority = @majorities.first_where(it => it.name == @chosen_majority) else @majorities[0]

fn open_vote() {
  if desk.perform(:floor(:open_vote(@typed_motion.trim(), @majority))) {
    @typed_motion = ""
    @chosen_majority = ""
    Window.scroll_to("top")
  }
}

pub view NextMotion() {
  <section class="work">
    <header>
      <hgroup>
        <h2>"Put a motion"</h2>
        <p>"Who speaks for each apartment is settled at the moment that the vote opens."</p>
      </hgroup>
    </header>
    <form class="card" on.submit={open_vote()}>
      <label>
        "Motion"
        <input placeholder="Such as: Repair the roof this spring" value={edit @typed_motion}/>
      </label>
      <fieldset class="majorities">
        <legend>"What it needs to be carried"</legend>
        for position, choice in @majorities key position {
          <label class="majority">
            <input
              type="radio"
              name="majority"
              aria-label={choice.name}
              checked={choice == @majority}
              on.change={@chosen_majority = choice.name}
            />
            <span><strong>{choice.name}</strong><small>{choice.words()}</small></span>
          </label>
        }
      </fieldset>
      if not desk.attendance.is_quorate() {
        <p class="alert warning">
          "There's no quorum. A vote that opens now is recorded, but can't be valid."
        </p>
      }
      <footer>
        <button
          class="primary"
          disabled={@typed_motion.is_blank() or desk.attendance.represented() == 0}
        >
          "Open the vote"
        </button>
      </footer>
    </form>
    <ResultsSoFar/>
  </section>
}
