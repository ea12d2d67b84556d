// The first screen, for a desk with no building on it.
import ../desk
import ../rules/comparing { tidy }
import ../rules/people
import ../sample
import ./facade { Facade }
import ./keeping { OpenButton }

pub view Welcome() {
  var name = ""
  live lights = facade.lit_by_attendance(people.roll_now(sample.meeting_at(Moment.epoch())))

  <main class="welcome">
    <div class="pitch">
      <p class="kicker">"Owners Meeting Door Desk"</p>
      <h1>"Know whose shares every raised hand carries."</h1>
      <p class="lead">
        "Tap owners in and out, take their proxy slips, and count hands. The desk follows the "
        "quorum, announces each result, and prints who represented every apartment."
      </p>
      if desk.is_unreadable {
        <div class="row">
          <p class="alert danger">"The meeting that was saved in this browser can't be read."</p>
          <button on.click={keeping.save_unreadable()}>"Save a copy of it"</button>
        </div>
      }
      <div class="row">
        <button class="primary" on.click={keeping.put_on_desk(sample.meeting_at(Clock.now()))}>
          "Try a sample meeting"
        </button>
        <OpenButton/>
      </div>
      <form class="card" on.submit={keeping.put_on_desk(desk.blank(tidy(@name)))}>
        <label>
          "Your building's name" <input placeholder="12 Harbor Street" value={edit @name}/>
        </label>
        <button disabled={tidy(@name).is_empty()}>"Set it up"</button>
      </form>
      <small class="muted">"There's no account, and everything stays in this browser."</small>
    </div>
    <figure class="dark">
      <Facade lights={@lights}/>
      <figcaption>
        "A window turns gold when its owner arrives, and blue when a proxy does."
      </figcaption>
    </figure>
  </main>
}

pub view SampleBanner() {
  if desk.current.building != sample.building { return }

  <p class="sample-banner">
    "For practice: check people in, hold a vote and read the minutes. "
    <button class="link" on.click={keeping.erase_everything()}>"Leave the sample"</button>
  </p>
}
