// The record to print and sign: each result, who represented each apartment, and the journal.
import browser
import icons { Icon }
import locale
import extra/data_table { column }
import ../desk
import ../reading
import ../rules/record { Line }
import ../rules/tally
import ../rules/vote { Stance, Vote }
import ../wording
import ./results { OutcomeBadge }
import ./running_count { TallyBar }

pub view Minutes() {
  live votes = desk.current.closed_votes

  <div class="minutes">
    <div class="row screen-only">
      <button
        class="end"
        disabled={@votes.is_empty()}
        on.click={Files.download(
          File([record.spreadsheet(@votes)], "{desk.current.building} votes.csv")
        )}
      >
        <Icon name={icons.download}/>"Spreadsheet"
      </button>
      <button class="primary" on.click={Window.print()}><Icon name={icons.printer}/>"Print"</button>
    </div>
    <article class="paper">
      <Heading/>
      if @votes.is_empty() {
        <p class="empty">"No vote has closed yet. Each one will be recorded here."</p>
      }
      for position, closed in @votes key position {
        <VoteRecord number={position + 1} vote={closed}/>
      }
      if desk.current.open_vote is some(open) {
        <p class="alert">"The vote on “{open.motion}” is still open, and isn't recorded here."</p>
      }
      <Undecided/>
      <Journal/>
      <div class="signatures"><span>"Chair"</span><span>"Property manager"</span></div>
    </article>
  </div>
}

view Heading() {
  listed = desk.current.register

  <header>
    <p class="kicker">"Owners meeting · Record of votes"</p>
    <h2>{desk.current.building}</h2>
    <p class="muted summary">
      // Slips may be recorded days ahead, so it's the first vote that dates the meeting.
      if desk.current.closed_votes.first() is some(first) {
        "{locale.moment_date(first.opened_at, style: :long)} · "
      }
      "{wording.apartments(listed.apartments.size)} · {wording.shares(listed.total())}"
    </p>
  </header>
}

view VoteRecord(number: Int, vote: Vote) {
  counted = tally.count(vote)

  <section class="vote-record">
    <div class="result">
      <h3 class="row">
        <span>"{wording.vote_title(number, vote.item_number)}: {vote.motion}"</span>
        <OutcomeBadge outcome={counted.outcome}/>
      </h3>
      <small class="muted">
        "{vote.majority.name} · opened at {locale.moment_time(vote.opened_at)}"
      </small>
      <p>{reading.sentences(vote).join(" ")}</p>
      <TallyBar counted={counted}/>
    </div>
    <Roll label="Apartments at vote {number}" lines={record.lines(vote)}/>
  </section>
}

view Roll(label: Str, lines: List<Line>) {
  // One page holds every row, so that every row is printed.
  var query = data_table.Query { page_size: 1_000_000 }
  live columns = [
    column("apartment", "Apartment"),
    column("owner", "Owner", cell_class: "wrap"),
    column("share", "Share"),
    column("represented_by", "Represented by", cell_class: "wrap"),
    column("capacity", "As", cell_class: "wrap"),
    column("counted_as", "Counted as"),
  ]
  live table = data_table.table(
    lines,
    line => line.apartment,
    @columns,
    query: @query,
    on.query: @query = value,
  )

  fn text_in(line: Line, field: Str) -> Text {
    match field {
      "share" => line.share.with_commas()
      "counted_as" if line.is_instructed => "{line.counted_as}, by instruction"
      else => @table.cell_text(line, field)
    }
  }

  <data_table.Table table={@table} label={label} cards={false} class="roll">
    // In print, each column takes its width from the words in this attribute (minutes.css).
    view header(index, heading) {
      <data_table.Header
        table={@table}
        index={index}
        column={heading}
        data-words={lines.map(line => text_in(line, heading.field)).join(" ")}
      />
    }
    view cell(line, field) {
      <span class.muted={line.counted_as == Stance.absent.label}>{text_in(line, field)}</span>
    }
  </data_table.Table>
}

view Undecided() {
  live items = desk.current.agenda.items
  live numbers = List
    .filled_by(@items.size, position => position + 1)
    .filter(number => not desk.current.is_decided(number))

  if @numbers.is_empty() { return }

  <section>
    <h3>"Undecided items"</h3>
    <ul class="undecided">
      for number in @numbers { <li>"Item {number}: {@items[number - 1].motion}"</li> }
    </ul>
  </section>
}

view Journal() {
  if desk.current.journal.is_empty() { return }

  <section>
    <h3>"Journal"</h3>
    <ol class="journal">
      for position, entry in desk.current.journal key position {
        <li><time class="muted">{locale.date_time(entry.at)}</time><span>{entry.text}</span></li>
      }
    </ol>
  </section>
}
