// Drawing up the agenda.
import icons { Icon }
import extra/sortable { Sortable }
import widgets/dialog
import widgets/menus { Menu, MenuItem }
import ../desk
import ../refusals
import ../rules/agenda { Item }
import ./item_forms { AddItemsDialog, ItemDialog }

live items = desk.current.agenda.items

fn move_item(number: Int, to: Int) { desk.perform(:plan(:move_item(number, to))) }

action remove_item(number: Int, item: Item) {
  skip if running

  seen = copy desk.current
  count = seen.room.count_instructions_on(item.id)
  detail = "{count.with_noun("slip has", "slips have")} instructions on it, which go with it."
  if count == 0
      or await dialog.confirm(
        "Remove “{item.motion}”?",
        detail: detail,
        accept: "Remove the item",
        is_destructive: true,
      ) {
    desk.perform_as_seen(seen, :plan(:remove_item(number)))
  }
}

pub view Planning() {
  var is_adding = false
  var editing: (Int, Item)? = none
  live is_locked = desk.current.open_vote is not none
  live can_move = not @is_locked and not desk.current.is_numbering_fixed()
  live numbered = List.filled_by(@items.size, position => (position + 1, @items[position]))

  <section class="work planning">
    <header>
      <hgroup>
        <h2>"Agenda"</h2>
        <p>{@items.size.with_noun("item", "items")}</p>
      </hgroup>
      <button class="primary" disabled={@is_locked} on.click={@is_adding = true}>
        <Icon name={icons.plus}/>"Add items"
      </button>
    </header>
    if @is_locked {
      <p class="alert primary">"The agenda can't be changed while a vote is open."</p>
    } else if not @can_move {
      <p class="alert">{refusals.of_agenda(:numbering_is_fixed)}</p>
    }
    if @items.is_empty() {
      <p class="empty">"Add the motions one by one, or paste them all at once."</p>
    } else if @can_move {
      <Sortable
        items={@numbered}
        id={((_, item)) => item.id}
        name={((_, item)) => item.motion}
        label="Items"
        by_handle_only={true}
        on.move={move_item(value.from.index + 1, value.to.index + 1)}
      >
        view row(entry) {
          <ItemRow number={entry.0} item={entry.1} can_move={true} on.edit={@editing = entry}/>
        }
      </Sortable>
    } else {
      <ul class="card list" aria-label="Items">
        for (number, item) in @numbered key item.id {
          <li>
            <ItemRow
              number={number}
              item={item}
              can_move={false}
              on.edit={@editing = (number, item)}
            />
          </li>
        }
      </ul>
    }
  </section>
  if @is_adding { <AddItemsDialog on.close={@is_adding = false}/> }
  if @editing is some((number, item)) {
    <ItemDialog key={item.id} number={number} original={item} on.close={@editing = none}/>
  }
}

view ItemRow(number: Int, item: Item, can_move: Bool, on.edit) {
  <div class="item">
    <div class="who">
      <strong>"{number}. {item.motion}"</strong><small>{item.majority.name}</small>
    </div>
    <Menu
      class="ghost icon"
      aria-label="Change item {number}"
      disabled={desk.current.open_vote is not none or desk.current.has_closed_vote(number)}
    >
      view label() { <Icon name={icons.ellipsis}/> }
      <MenuItem on.click={on.edit()}>"Edit the item"</MenuItem>
      <MenuItem disabled={not can_move or number == 1} on.click={move_item(number, number - 1)}>
        "Move up"
      </MenuItem>
      <MenuItem
        disabled={not can_move or number == @items.size}
        on.click={move_item(number, number + 1)}
      >
        "Move down"
      </MenuItem>
      <MenuItem class="danger" disabled={not can_move} on.click={remove_item(number, item)}>
        "Remove"
      </MenuItem>
    </Menu>
  </div>
}
