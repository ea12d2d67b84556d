// The motions that go out ahead of the meeting.
import json { Json }
import ./bylaws { Majority }
import ./expected

// An item keeps its id when it's moved or reworded, and no later item is given the same one. Its
// number is only its place in the list, counted from 1.
pub type ItemId = Int

pub data Item { key id: ItemId, motion: Text, majority: Majority }

pub type AgendaRefusal =
  | no_such_item
  | not_a_majority(Text)
  | majority_in_use(Item)
  | already_decided(number: Int)
  | already_voted_on(number: Int)
  | numbering_is_fixed
  | on_the_agenda(number: Int)

pub type Agenda { pub readonly items: List<Item> = [], pub readonly next_id: ItemId = 1 }
  claim every item in @items { item.id < @next_id }
  // allow(slow-guard): an agenda has tens of items, and not millions.
  claim every later in 0..@items.size {
    every earlier in 0..later { @items[earlier].id != @items[later].id }
  }

pub Agenda is Json

pub fn Agenda.new() -> Agenda { Agenda {} }

pub fn Agenda.item(self, number: Int) -> Item? {
  if 1 <= number <= @items.size { @items[number - 1] } else { none }
}

pub fn Agenda.id_of(self, number: Int?) -> ItemId? { @item(try number)?.id }

pub fn Agenda.has(self, id: ItemId) -> Bool { @items.any(item => item.id == id) }

// Words, unlike numbers, still tell which item was meant once the agenda has been reordered.
pub fn Agenda.mention(self, item: Item, number: Int) -> Text {
  has_twin = @items.any(other => other.id != item.id and other.motion == item.motion)
  if has_twin { "“{item.motion}” (item {number})" } else { "“{item.motion}”" }
}

pub fn Agenda.add(edit self, motions: [Text], majority: Majority) {
  claim expected.is_added(old @items, motions, majority, @items)

  for motion in motions {
    @items.push(Item { id: @next_id, motion, majority })
    @next_id += 1
  }
}

pub fn Agenda.revise(edit self, number: Int, motion: Str, majority: Majority) {
  item = @item(number) else fail AgendaRefusal.no_such_item
  @items[number - 1] = Item { id: item.id, motion, majority }
}

pub fn Agenda.move(edit self, number: Int, to: Int) {
  if @item(number) is none or @item(to) is none { fail AgendaRefusal.no_such_item }
  moved = @items.remove(number - 1)
  @items.insert(to - 1, moved)
}

pub fn Agenda.remove(edit self, number: Int) -> Item {
  if @item(number) is none { fail AgendaRefusal.no_such_item }
  @items.remove(number - 1)
}

pub fn Agenda.change_majority(edit self, was: Majority, changed: Majority) {
  claim @items.size == old @items.size and @next_id == old @next_id
  claim every position, item in old @items {
    @items[position] == if item.majority == was { Item { ..item, majority: changed } } else { item }
  }

  for edit item in @items {
    if item.majority == was { item.majority = changed }
  }
}
