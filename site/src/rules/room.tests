// Ana is away and has named Ben, who is here with Cy and Dee.
fn ben_for_ana() -> Room {
  var room = Room()
  room.give_proxy("Ana", "Ben", Map())
  for name in ["Ben", "Cy", "Dee"] { room.arrive(name) }
  room
}

test "a slip counts only while its proxy is in the room" {
  var room = ben_for_ana()
  expect room.voter_for("Ana") == Voter { name: "Ben", capacity: :proxy }
  room.leave("Ben")
  expect room.voter_for("Ana") is none
  room.arrive("Ben")
  expect room.voter_for("Ana") == Voter { name: "Ben", capacity: :proxy }
}

test "a proxy that was taken back doesn't return when the owner leaves" {
  var room = ben_for_ana()
  room.arrive("Ana")
  expect room.voter_for("Ana") == Voter { name: "Ana", capacity: :owner }
  room.leave("Ana")
  expect room.voter_for("Ana") is none
}

test "votes are handed on from person to person, and taken back on return" {
  var room = ben_for_ana()
  room.hand_over("Ben", "Cy", true)
  room.hand_over("Cy", "Dee", true)
  expect room.voter_for("Ana") == Voter { name: "Dee", capacity: :substitute("Ben") }
  expect room.voter_for("Ben") == Voter { name: "Dee", capacity: :substitute("Cy") }
  expect room.voter_for("Cy") == Voter { name: "Dee", capacity: :proxy }

  room.arrive("Ben")
  expect room.voter_for("Ana") == Voter { name: "Ben", capacity: :proxy }
  room.leave("Ben")
  expect room.voter_for("Ana") is none
}

test "without substitutes, only the leaver's own apartments are handed over" {
  var room = ben_for_ana()
  room.hand_over("Ben", "Cy", false)
  expect room.voter_for("Ben") == Voter { name: "Cy", capacity: :proxy }
  expect room.voter_for("Ana") is none
}

test "slips don't chain, and two owners who name each other are both absent" {
  var room = ben_for_ana()
  room.give_proxy("Eve", "Ana", Map())
  expect room.voter_for("Eve") is none
  room.give_proxy("Ana", "Eve", Map())
  expect room.voter_for("Ana") is none and room.voter_for("Eve") is none
}

test "slips and handovers that make no sense are refused" {
  var room = ben_for_ana()
  expect room.give_proxy("Ana", "Ana", Map()) fails DoorRefusal.own_proxy
  expect room.give_proxy("Ben", "Cy", Map()) fails DoorRefusal.owner_is_here("Ben")
  expect room.hand_over("Ben", "Ben", true) fails DoorRefusal.own_proxy
  expect room.hand_over("Ben", "Ana", true) fails DoorRefusal.not_here("Ana")
  expect room.hand_over("Ana", "Cy", true) fails DoorRefusal.not_here("Ana")
}
