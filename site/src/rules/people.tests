import ../sample

fn person(meeting: Meeting, name: Str) -> Person {
  everyone(meeting).first_where(found => found.name == name) else panic("no such person")
}

test "the sample has 296 shares in person and 115 by proxy, which is no quorum" {
  found = attendance(sample.meeting_at(Moment.epoch()))
  expect found == Attendance { in_person: 296, by_proxy: 115, building: 1000, needed: 501 }
  expect not found.is_quorate()
}

test "each hand's load is its own apartments and its proxies" {
  found = loads(roll_now(sample.meeting_at(Moment.epoch())), Map())
  expect found.map(load => "{load.name} {load.hand_shares}")
    == ["Ana Ortega 153", "Dev Patel 86", "Jonas Weber 50", "Liam Byrne 64", "Priya Nair 58"]
}

test "a guest is listed for as long as a slip names him" {
  var linden = sample.meeting_at(Moment.epoch())
  expect names(linden).size == 19
  expect person(linden, "Tariq Rahman").owns.is_empty()
  expect person(linden, "Tariq Rahman").shares() == 70
  linden.apply(:door(:arrive("Noor Rahman")), Moment.epoch())
  expect not names(linden).has("Tariq Rahman")
}

test "a name that's typed carelessly is still the same person" {
  linden = sample.meeting_at(Moment.epoch())
  expect spelling(linden, " chloé  MARTIN ") == "Chloé Martin"
  expect spelling(linden, " Zoe  Quinn") == "Zoe Quinn"
}

test "each of two saved lookalikes keeps her own name in an apartment's form" {
  twin = each("ana ortega", "Ana\u{3000}Ortega", "Ana Ortega\u{200e}")
  var linden = sample.meeting_at(Moment.epoch())
  shop = Apartment { label: "Shop", owner: twin, share: 5 }
  linden.apply(:amend(:add_apartment(shop)), Moment.epoch())
  expect spelling(linden, twin) == twin and spelling(linden, "Ana Ortega") == "Ana Ortega"
}
