// A made-up building to practice on, a few arrivals short of its quorum.
import ./rules/bylaws
import ./rules/meeting { Meeting }
import ./rules/register { Apartment, Register, Share }
import ./rules/step { DoorStep }

pub const building = "Linden Court (sample)"

const apartments: List<(Text, Text, Share)> = [
  ("1A", "Ana Ortega", 38),
  ("1B", "Bruno Keller", 45),
  ("1C", "Chloé Martin", 32),
  ("1D", "Dev Patel", 55),
  ("2A", "Elena Rossi", 42),
  ("2B", "Farid Haddad", 48),
  ("2C", "Greta Lindqvist", 30),
  ("2D", "Hiro Tanaka", 60),
  ("3A", "Imani Okafor", 44),
  ("3B", "Jonas Weber", 50),
  ("3C", "Dev Patel", 31),
  ("3D", "Katya Novak", 60),
  ("4A", "Liam Byrne", 64),
  ("4B", "Mei Chen", 36),
  ("4C", "Noor Rahman", 70),
  ("5A", "Oscar Silva", 52),
  ("5B", "Mei Chen", 40),
  ("5C", "Priya Nair", 58),
  ("6A", "Ruth Adler", 85),
  ("6B", "Sam Whitfield", 60),
]

const so_far: List<DoorStep> = [
  :give_proxy("Ruth Adler", "Ana Ortega", Map()),
  :give_proxy("Greta Lindqvist", "Ana Ortega", Map()),
  :give_proxy("Noor Rahman", "Tariq Rahman", Map()),
  :give_proxy("Oscar Silva", "Elena Rossi", Map()),
  :arrive("Ana Ortega"),
  :arrive("Dev Patel"),
  :arrive("Jonas Weber"),
  :arrive("Liam Byrne"),
  :arrive("Priya Nair"),
]

pub fn meeting_at(now: Moment) -> Meeting {
  build(now) catch _ { panic("the sample keeps the rules") }
}

fn build(now: Moment) -> Meeting {
  var listed = Register()
  for (label, owner, share) in apartments { listed.add(Apartment { label, owner, share }) }

  var sample = Meeting(building, listed, bylaws.usual())
  for position, door_step in so_far {
    sample.apply(:door(door_step), now - 1m * (so_far.size - position))
  }

  sample
}
