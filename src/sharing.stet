// Who may share a room with whom.
import time { Date }
import ./lists { Guest }
import ./rules
import ./travelers { Group, Traveler }

// An adult and the children who sleep in their room on one night. A party is never split.
pub data Party { adult: Traveler, children: List<Traveler> }

pub fn Party.members(self) -> List<Traveler> { [@adult] + @children }
pub fn Party.guests(self) -> List<Guest> { @members().map(member => member.guest()) }

pub fn parties_on(group: Group, night: Date) -> List<Party> {
  var parties = Map<Text, Party>()
  for id, traveler in group {
    if traveler.stays_on(night) and traveler.role is :adult(_) {
      parties[id] = Party { adult: traveler, children: [] }
    }
  }

  for _, traveler in group {
    if traveler.stays_on(night) and traveler.role is :child(own_adult) {
      edit party = parties.get(own_adult) else panic("a child's adult is there every night")
      party.children.push(traveler)
    }
  }

  parties.values()
}

pub fn are_related(a: Traveler, b: Traveler) -> Bool {
  a.family is not none and a.family == b.family
}

pub fn chose_each_other(a: Traveler, b: Traveler) -> Bool {
  a.role is :adult(first)
    and b.role is :adult(second)
    and first.roommate == b.id
    and second.roommate == a.id
}

fn names_another(party: Party, other: Party) -> Bool {
  party.adult.roommate() is some(named) and named != other.adult.id
}

pub fn may_share(a: Party, b: Party, beds: Int) -> Bool {
  // Strangers share only if both agreed, and never with a child in the room.
  claim if result and (a.adult.family is none or a.adult.family != b.adult.family) {
    agreed_to(a.adult, b.adult)
      and agreed_to(b.adult, a.adult)
      and a.children.size + b.children.size == 0
  }

  // Nobody shares with a relative of the other sex while either of them names someone else.
  claim if result {
    not rules.is_with_wrong_relative(a.adult, b.adult)
      and not rules.is_with_wrong_relative(b.adult, a.adult)
  }

  // Nobody is put in a room that someone has paid to have alone.
  claim if result {
    every adult in [a.adult, b.adult] { adult.role is :adult(wishes) and wishes.sharing != :single }
  }

  // There's a bed for everyone.
  claim if result { 2 + a.children.size + b.children.size <= beds }

  :adult(first) = a.adult.role else return false
  :adult(second) = b.adult.role else return false
  if first.sharing == :single or second.sharing == :single { return false }
  children = a.children.size + b.children.size
  if 2 + children > beds { return false }

  if are_related(a.adult, b.adult) {
    if a.adult.sex != b.adult.sex and (names_another(a, b) or names_another(b, a)) { return false }

    // Two adults who each have a child fill two rooms, so they aren't crowded into one.
    return a.children.is_empty() or b.children.is_empty()
  }

  if children > 0 { return false }
  if chose_each_other(a.adult, b.adult) { return true }
  first.sharing == :anyone and second.sharing == :anyone and a.adult.sex == b.adult.sex
}

pub spec fn agreed_to(traveler: Traveler, other: Traveler) -> Bool {
  traveler.role is :adult(wishes)
    and (wishes.roommate == other.id or (wishes.sharing == :anyone and traveler.sex == other.sex))
}
