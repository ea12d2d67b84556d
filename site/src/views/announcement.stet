// A closed vote's result, large enough to turn toward the room.
import widgets/dialog { AlertDialog }
import ../desk
import ../reading
import ../rules/tally
import ../rules/vote { Vote }
import ../wording
import ./running_count { TallyBar }

// The position of the closed vote that's being announced.
var announced: Int? = none

pub fn announce(position: Int) { @announced = position }

pub view Announcement() {
  position = @announced else return
  vote = desk.current.closed_votes.get(position) else return

  <ResultDialog position={position} vote={vote}/>
}

// A click outside doesn't dismiss it, since that may be the second half of a double tap.
view ResultDialog(position: Int, vote: Vote) {
  // The browser scrolls to "Done", which has the focus. The result matters most, and then the
  // motion.
  task show_result {
    Window.scroll("announcement", 0, 0)
    Window.scroll_into_view("outcome")
  }

  counted = tally.count(vote)

  <AlertDialog
    id="announcement"
    class="announcement dark"
    aria-label="The result"
    on.close={@announced = none}
  >
    <p class="number-line">
      "{wording.vote_title(position + 1, vote.item_number)} · {vote.majority.name}"
    </p>
    <h2>{vote.motion}</h2>
    <p id="outcome" class="outcome is-{counted.outcome.name}">{counted.outcome.label}</p>
    <TallyBar counted={counted}/>
    <div class="reading">
      for sentence in reading.sentences(vote) { <p>{sentence}</p> }
    </div>
    <button class="primary" on.click={@announced = none}>"Done"</button>
  </AlertDialog>
}
