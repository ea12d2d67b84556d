// Who is in the room, and who votes for the owners who aren't.
import json { Json }
import ./agenda { ItemId }
import ./expected { respelled_slip }
import ./register { Name }
import ./vote { Hand }

// How an owner wants her shares counted. An item that isn't here is left to the proxy.
pub type Instructions = Map<ItemId, Hand>

// An owner's proxy slip. It has a substitute while its proxy has left and passed it on.
pub data Slip { proxy: Name, substitute: Name? = none, instructions: Instructions = Map() }
pub Slip is Json

spec fn Slip.names(self, name: Str) -> Bool { @proxy == name or @substitute == name }

// The right by which someone votes for an apartment.
pub type Capacity = owner | proxy | substitute(for_proxy: Name)
pub data Voter { name: Name, capacity: Capacity }
pub Voter is Json

pub type DoorRefusal =
  | not_here(Name)
  | owner_is_here(Name)
  | own_proxy
  | name_taken(Name)
  | no_slip(Name)

pub type Room { pub readonly present: Set<Name>, pub readonly slips: Map<Name, Slip> }
  // Rule 2: an owner who is in the room has no proxy.
  claim every owner, _ in @slips { not @present.has(owner) }
  // A proxy who is in the room has no substitute.
  claim every _, slip in @slips { slip.substitute is none or not @present.has(slip.proxy) }

pub Room is Json

pub fn Room.new() -> Room { Room { present: Set(), slips: Map() } }

// The one person whose hand carries this owner's apartments now. Slips don't chain: a proxy who
// stays at home can't send the slips that she holds along with her own.
pub fn Room.voter_for(self, owner: Str) -> Voter? {
  claim if @present.has(owner) { result == Voter { name: owner, capacity: :owner } }

  // Nobody votes from outside the room, or for an owner whose slip doesn't name them.
  claim if result is some(voter) {
    @present.has(voter.name) and @may_vote_for(voter.name, owner)
  }

  // She votes by the right that she really has.
  claim if result is some(voter) {
    match voter.capacity {
      :owner => voter.name == owner
      :proxy =>
        @slips.get(owner) is some(slip) and slip.proxy == voter.name and slip.substitute is none
      :substitute(proxy) =>
        @slips.get(owner) is some(slip) and slip.proxy == proxy and slip.substitute == voter.name
    }
  }

  // An owner is left out only if nobody who could vote for her is here.
  claim if result is none {
    every name in @present { not @may_vote_for(name, owner) }
  }

  if @present.has(owner) { return Voter { name: owner, capacity: :owner } }
  slip = try @slips.get(owner)
  if @present.has(slip.proxy) { return Voter { name: slip.proxy, capacity: :proxy } }
  substitute = try slip.substitute
  if not @present.has(substitute) { return none }
  Voter { name: substitute, capacity: :substitute(slip.proxy) }
}

spec fn Room.may_vote_for(self, name: Str, owner: Str) -> Bool {
  name == owner or (@slips.get(owner) is some(slip) and slip.names(name))
}

// Whoever arrives takes back her own proxy, and any slips that she had passed to a substitute.
pub fn Room.arrive(edit self, name: Str) {
  claim @present.has(name) and not @slips.has(name)
  claim every other: Name {
    other == name or @present.has(other) == old @present.has(other)
  }

  claim every owner: Name {
    was = (old @slips).get(owner)
    owner == name
      or if was is some(slip) and slip.proxy == name {
        identical(@slips.get(owner), some(Slip { ..slip, substitute: none }))
      } else {
        identical(@slips.get(owner), was)
      }
  }

  _ = @slips.swap_remove(name)
  for _, edit slip in @slips {
    if slip.proxy == name { slip.substitute = none }
  }

  _ = @present.add(name)
}

pub fn Room.leave(edit self, name: Str) {
  claim every other: Name {
    @present.has(other) == (other != name and old @present.has(other))
  }

  _ = @present.swap_remove(name)
}

// The leaver's own apartments go to the receiver, and so do the slips that she carries if
// substitutes are allowed.
pub fn Room.hand_over(edit self, leaver: Str, receiver: Str, allows_substitutes: Bool) {
  claim if fails {
    identical(self, old self)
  } else {
    every other: Name {
      @present.has(other) == (other != leaver and old @present.has(other))
    }
  }

  claim if succeeds {
    every owner: Name {
      was = (old @slips).get(owner)
      if owner == leaver {
        identical(@slips.get(owner), some(Slip { proxy: receiver }))
      } else if allows_substitutes and was is some(slip) and slip.names(leaver) {
        identical(@slips.get(owner), some(Slip { ..slip, substitute: receiver }))
      } else {
        identical(@slips.get(owner), was)
      }
    }
  }

  if not @present.has(leaver) { fail DoorRefusal.not_here(leaver) }
  if not @present.has(receiver) { fail DoorRefusal.not_here(receiver) }
  if leaver == receiver { fail DoorRefusal.own_proxy }

  for _, edit slip in @slips {
    is_carried = slip.proxy == leaver or slip.substitute == leaver
    if is_carried and allows_substitutes { slip.substitute = receiver }
  }

  _ = @present.swap_remove(leaver)
  @slips[leaver] = Slip { proxy: receiver }
}

// A later slip replaces the owner's earlier one.
pub fn Room.give_proxy(edit self, owner: Str, proxy: Str, instructions: Instructions) {
  claim identical(@present, old @present)
  claim if fails {
    identical(self, old self)
  } else {
    identical(@slips.get(owner), some(Slip { proxy, instructions }))
  }

  if owner == proxy { fail DoorRefusal.own_proxy }
  if @present.has(owner) { fail DoorRefusal.owner_is_here(owner) }
  @slips[owner] = Slip { proxy, instructions }
}

pub fn Room.instruct(edit self, owner: Str, instructions: Instructions) {
  edit slip = @slips.get(owner) else fail DoorRefusal.no_slip(owner)
  slip.instructions = instructions
}

pub fn Room.drop_instructions_on(edit self, item: ItemId) {
  claim identical(@present, old @present)
  claim every owner: Name {
    @slips.get(owner)?.proxy == (old @slips).get(owner)?.proxy
      and @slips.get(owner)?.substitute == (old @slips).get(owner)?.substitute
  }

  claim every owner: Name {
    every other: ItemId {
      expected.instruction(self, owner, other)
        == if other == item { none } else { expected.instruction(old self, owner, other) }
    }
  }

  for _, edit slip in @slips { _ = slip.instructions.swap_remove(item) }
}

// What an owner's slip says on this item, whether or not anyone carries it.
pub fn Room.instruction(self, owner: Str, item: ItemId) -> Hand? {
  (try @slips.get(owner)).instructions.get(item)
}

pub fn Room.count_instructions_on(self, item: ItemId) -> Int {
  @slips.count((_, slip) => slip.instructions.has(item))
}

pub fn Room.withdraw_proxy(edit self, owner: Str) {
  claim identical(@present, old @present) and not @slips.has(owner)

  _ = @slips.swap_remove(owner)
}

// The same person goes on under a corrected name, with her place in the room and her slips.
pub fn Room.respell(edit self, name: Str, corrected: Str) {
  claim if fails { identical(self, old self) }
  claim if succeeds { not old @slips.has(corrected) }
  claim if fails {
    @present.has(corrected)
      or @slips.has(corrected)
      or any _, slip in @slips { slip.proxy == corrected }
  }

  claim if succeeds { not @present.has(name) and not @slips.has(name) }
  claim if succeeds { @present.has(corrected) == old @present.has(name) }
  claim if succeeds {
    identical(@slips.get(corrected), respelled_slip(old @slips.get(name), name, corrected))
  }

  claim every other: Name {
    other == name or other == corrected or @present.has(other) == old @present.has(other)
  }

  claim if succeeds {
    every other: Name {
      other == name
        or other == corrected
        or identical(@slips.get(other), respelled_slip(old @slips.get(other), name, corrected))
    }
  }

  if @present.has(corrected)
      or @slips.any((owner, slip) => owner == corrected or slip.proxy == corrected) {
    fail DoorRefusal.name_taken(corrected)
  }

  for _, edit slip in @slips {
    if slip.proxy == name { slip.proxy = corrected }
    if slip.substitute == name { slip.substitute = corrected }
  }

  prove every owner: Name {
    identical(@slips.get(owner), respelled_slip(old @slips.get(owner), name, corrected))
  }

  if @slips.swap_remove(name) is some(slip) { @slips[corrected] = slip }
  if @present.swap_remove(name) { _ = @present.add(corrected) }
}

pub fn Room.keep_slips_from(edit self, owners: [Name]) {
  claim identical(@present, old @present)
  claim every owner: Name {
    if owners.has(owner) {
      identical(@slips.get(owner), old @slips.get(owner))
    } else {
      not @slips.has(owner)
    }
  }

  @slips.retain((owner, _) => owners.has(owner))
}

pub fn Room.dismiss_substitutes(edit self) {
  claim identical(@present, old @present)
  claim every owner: Name {
    identical(
      @slips.get(owner),
      (old @slips).get(owner).map(slip => Slip { ..slip, substitute: none }),
    )
  }

  claim every _, slip in @slips { slip.substitute is none }

  for _, edit slip in @slips { slip.substitute = none }
}
