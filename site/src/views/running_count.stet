// The open vote as it stands: each window in the color of its hand, and the shares so far.
import ../rules/tally { Tally }
import ../rules/vote { Seat, Stance, Vote }
import ../wording
import ./facade { Facade, Light }
import ./share_bar { Part, ShareBar, Tone }

pub table tone_of(stance: Stance) -> Tone {
  :in_favor => :in_favor
  :against  => :against
  :abstain  => :abstain
  :silent   => :silent
  :absent   => :absent
}

pub view RunningCount(vote: Vote) {
  live counted = tally.count(vote)

  <aside class="scene dark" aria-label="The count so far">
    <Facade lights={vote.roll.map(seat => light_for(vote, seat))}/>
    <section class="gauge">
      <p class="verdict" class.is-met={@counted.outcome is :carried} role="status">
        {forecast(@counted)}
      </p>
      <p class="figure">
        <strong>{@counted.in_favor.with_commas()}</strong>
        " for, {@counted.against.with_commas()} against"
      </p>
      <TallyBar counted={@counted}/>
    </section>
  </aside>
}

fn light_for(vote: Vote, seat: Seat) -> Light {
  Light { seat, tone: tone_of(vote.stance(seat)), follows_hand: vote.follows_hand(seat) }
}

fn forecast(counted: Tally) -> Text {
  match counted.outcome {
    :no_quorum =>
      "No quorum: {wording.shares(counted.needed_for_quorum - counted.represented)} short"
    :rejected if counted.silent == counted.represented => "Waiting for hands"
    :rejected => "Would be rejected as it stands"
    :carried => "Would be carried as it stands"
  }
}

// Without a quorum no majority is enough, so the goal is then the quorum's.
pub view TallyBar(counted: Tally) {
  parts = Stance.all.map(stance => Part {
    label: stance.label,
    shares: counted.shares(stance),
    tone: tone_of(stance),
  })

  if counted.outcome is :no_quorum {
    <ShareBar parts={parts} goal={counted.needed_for_quorum} goal_label="Quorum"/>
  } else {
    // A majority of the votes cast has no size until someone has voted.
    goal: Int? = if counted.base > 0 { counted.needed_to_carry } else { none }
    <ShareBar parts={parts} goal={goal} goal_label="To carry"/>
  }
}
