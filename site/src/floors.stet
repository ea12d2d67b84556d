// Guesses a building's floors from its apartments' labels. Only the drawing depends on this.

const widest_floor = 16

// The positions of the labels on each floor, from the ground up.
pub fn arrange(labels: [Text]) -> List<List<Int>> { by_number(labels) else in_a_block(labels.size) }

fn by_number(labels: [Text]) -> List<List<Int>>? {
  var floors = Map<Int, List<Int>>()
  for position, label in labels { floors.get_or_insert(try floor_of(label), []).push(position) }
  if floors.any((_, floor) => floor.size > widest_floor) { return none }
  floors.keys().sorted().filter_map(number => floors.get(number))
}

// Both "3B" and "304" are on the third floor, but "12" could be anywhere.
fn floor_of(label: Str) -> Int? {
  digits = label.bytes.find_where(byte => not byte.is_digit()) else label.size
  number = try label.first_bytes(digits).to_int()
  if digits < label.size { return number }
  if digits >= 3 { number / 100 } else { none }
}

fn in_a_block(count: Int) -> List<List<Int>> {
  var width = 1
  while 3 * width * width < 2 * count { width += 1 }

  var floors = List.filled(count.ceil_div(width), List<Int>())
  for position in 0..count { floors[position / width].push(position) }
  floors
}
