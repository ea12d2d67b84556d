// Tapping in the hands and marks of an open vote.
import avatar { Avatar }
import icons { Icon }
import locale
import widgets/dialog
import ../desk
import ../rules/people { Load }
import ../rules/step { FloorStep }
import ../rules/tally
import ../rules/vote { Hand, Vote, seat_for }
import ../wording
import ./announcement { announce }
import ./facade
import ./marking { MarkMenu }
import ./tags { InstructionTag }

pub view Hands(vote: Vote) {
  live loads = by_name(people.loads(vote.roll, vote.marks))
  live waiting = @loads.count(load => load.owes_hand(vote) and not vote.gone.has(load.name))

  action close() {
    skip if running

    seen = copy desk.current
    silent = tally.count(vote).silent
    detail = "No hand is recorded for {wording.shares(silent)}. Those count as represented, but neither for nor against."
    if silent == 0
        or await dialog.confirm(
          "Close with hands missing?",
          detail: detail,
          accept: "Close anyway",
        ) {
      if desk.perform_as_seen(seen, :floor(:close_vote)) {
        announce(desk.current.closed_votes.size - 1)
      }
    }
  }

  action discard_count(floor_step: FloorStep) {
    skip if running

    seen = copy desk.current
    counted = if vote.marks.is_empty() { "hands" } else { "hands and marks" }
    if (vote.hands.is_empty() and vote.marks.is_empty())
        or await dialog.confirm(
          "Discard the {counted} counted so far?",
          accept: "Discard",
          decline: "Keep counting",
          is_destructive: true,
        ) {
      desk.perform_as_seen(seen, :floor(floor_step))
    }
  }

  <section class="work">
    <header>
      <hgroup>
        <h2>{vote.motion}</h2>
        <p>
          {wording.vote_title(desk.current.closed_votes.size + 1, vote.item_number)}
          " · {vote.majority.name}: {vote.majority.words()}"
        </p>
      </hgroup>
      <button class="ghost" on.click={discard_count(:cancel_vote)}>"Cancel the vote"</button>
    </header>
    <RollNotice vote={vote} on.restart={discard_count(:restart_vote)}/>
    <ul class="voters">
      for load in @loads {
        <VoterCard
          load={load}
          marks={vote.marks}
          hand={vote.hands.get(load.name)}
          is_gone={vote.gone.has(load.name)}
        />
      }
    </ul>
    <footer class="row">
      <span class="waiting">
        if @waiting == 0 { "Every hand is in" } else { "Everyone else ({@waiting}):" }
      </span>
      for hand in Hand.all {
        <button
          aria-label="Everyone else: {hand.label}"
          disabled={@waiting == 0}
          on.click={desk.perform(:floor(:set_remaining_hands(hand)))}
        >
          {hand.label}
        </button>
      }
      <button class="primary end" on.click={close()}>
        <Icon name={icons.gavel}/>"Close the vote"
      </button>
    </footer>
  </section>
}

fn by_name(take loads: List<Load>) -> List<Load> {
  locale.sort_by(edit loads, load => load.name)
  loads
}

view RollNotice(vote: Vote, on.restart) {
  live changed =
    vote.roll.filter(seat => seat.voter != desk.current.room.voter_for(seat.apartment.owner))
  live item = desk.current.agenda.id_of(vote.item_number)
  live reinstructed = vote.roll.filter(seat => {
    now = seat_for(desk.current.room, seat.apartment, @item)
    now.voter == seat.voter and now.instruction != seat.instruction
  })

  if not @changed.is_empty() or not @reinstructed.is_empty() {
    <div class="roll-notice row">
      <p>
        if not @changed.is_empty() {
          "The door has changed who speaks for {wording.labels(@changed.map(seat => seat.apartment))}. Arrivals and new proxies count from the next vote. "
        }
        if not @reinstructed.is_empty() {
          "The instructions for {wording.labels(@reinstructed.map(seat => seat.apartment))} have changed. This vote counts them as they were when it opened."
        }
      </p>
      <button class="small" on.click={on.restart()}>"Start this vote again"</button>
    </div>
  }
}

view VoterCard(load: Load, marks: Map<Text, Hand>, hand: Hand?, is_gone: Bool) {
  apartments = load.seats.filter(seat => seat.instruction is none).map(seat => seat.apartment)
  by_hand = if load.instructed_shares + load.marked_shares > 0 { " by hand" } else { "" }
  note = departure_note(is_gone and load.hand_shares > 0, hand)

  <li
    class="person"
    on.pointerenter={facade.point_at(load.name)}
    on.pointerleave={facade.point_at(none)}
  >
    <Avatar name={load.name} class="wide-only" aria-hidden="true"/>
    <div class="who">
      <strong>{load.name}</strong>
      for apartment in apartments.sorted_by(it => it.owner != load.name) {
        <MarkMenu
          apartment={apartment}
          is_own={apartment.owner == load.name}
          mark={marks.get(apartment.label)}
          is_lit={hand is not none or not is_gone or marks.has(apartment.label)}
          is_locked={is_gone}
        />
      }
      if load.has_hand() {
        <small>"{wording.shares(load.hand_shares)}{by_hand}{note}"</small>
      }
      if load.marked_shares > 0 {
        <div class="marked">
          "{wording.shares(load.marked_shares)} marked"
          if is_gone { ", still counted after leaving" }
        </div>
      }
      if load.instructed_shares > 0 { <Instructed load={load} is_gone={is_gone}/> }
    </div>
    if load.has_hand() {
      <HandButtons name={load.name} hand={hand} is_gone={is_gone}/>
    }
  </li>
}

view Instructed(load: Load, is_gone: Bool) {
  <div class="instructed">
    <span>
      "{wording.shares(load.instructed_shares)} by instruction"
      if is_gone { ", still counted after leaving" }
    </span>
    for seat in load.seats key seat.apartment.label {
      instruction = seat.instruction else continue
      <InstructionTag apartment={seat.apartment} instruction={instruction}/>
    }
  </div>
}

view HandButtons(name: Str, hand: Hand?, is_gone: Bool) {
  fn set_hand(to: Hand?) { desk.perform(:floor(:set_hand(name, to))) }

  <div class="choices">
    for choice in Hand.all {
      <button
        class="hand tone-{choice.name}"
        aria-label="{name}: {choice.label}"
        aria-pressed={hand == choice}
        disabled={is_gone}
        on.click={set_hand(choice)}
      >
        {choice.label}
      </button>
    }
    <button
      class="ghost icon"
      aria-label="Clear the hand of {name}"
      disabled={is_gone or hand is none}
      on.click={set_hand(none)}
    >
      <Icon name={icons.x}/>
    </button>
  </div>
}

table departure_note(is_gone: Bool, hand: Hand?) -> Str {
  false | _       => ""
  true  | none    => ", not represented: left without voting"
  true  | some(_) => ", counted: left after voting"
}
