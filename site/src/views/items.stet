// The agenda on the Vote screen: each item, with its latest result and a button to put it.
import ../desk
import ../rules/agenda { Item }
import ../rules/tally
import ./results { OutcomeBadge }

fn put(number: Int) {
  if desk.perform(:floor(:open_item(number))) { Window.scroll_to("top") }
}

pub view ItemsToPut() {
  <ul class="card list items" aria-label="The agenda">
    for position, item in desk.current.agenda.items {
      <ItemToPut number={position + 1} item={item}/>
    }
  </ul>
}

view ItemToPut(number: Int, item: Item) {
  live latest = desk.current.closed_votes.last_where(vote => vote.item_number == number)

  <li>
    <div><strong>"{number}. {item.motion}"</strong><small>{item.majority.name}</small></div>
    if @latest is some(vote) { <OutcomeBadge outcome={tally.count(vote).outcome}/> }
    if not desk.current.is_decided(number) {
      <button
        aria-label="Open item {number}"
        disabled={desk.attendance.represented() == 0}
        on.click={put(number)}
      >
        "Open"
      </button>
    }
  </li>
}
