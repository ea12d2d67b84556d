// Closed votes in brief: the list of results so far, and the badge for an outcome.
import ../desk
import ../rules/tally { Outcome }
import ./announcement { announce }

pub view OutcomeBadge(outcome: Outcome) {
  <span
    class="badge"
    class.success={outcome is :carried}
    class.danger={outcome is :rejected}
    class.warning={outcome is :no_quorum}
  >
    {outcome.label}
  </span>
}

pub view ResultsSoFar() {
  if desk.current.closed_votes.is_empty() { return }

  <section class="card">
    <h3>"Results so far"</h3>
    <ol class="list results">
      for position, vote in desk.current.closed_votes key position {
        counted = tally.count(vote)
        <li>
          <div>
            <button class="link" on.click={announce(position)}>
              "{position + 1}. {vote.motion}"
            </button>
            <small>
              if vote.item_number is some(number) { "Item {number} · " }
              "{counted.in_favor.with_commas()} for, {counted.against.with_commas()} against"
            </small>
          </div>
          <OutcomeBadge outcome={counted.outcome}/>
        </li>
      }
    </ol>
  </section>
}
