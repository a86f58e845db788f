// The notes that `amend` prints last, on things for the operator to check.
import time { Date }
import ./history { History }
import ./itinerary { Itinerary }
import ./lists { Guest, Lists }
import ./sharing { are_related, chose_each_other }
import ./travelers { Group, Traveler }

// All the notes for a run that turns the history `before` into `after`, in order.
pub fn text(before: History, after: History, tour: Itinerary, group: Group, today: Date) -> Text {
  current = after.current_lists()
  rooms = rooms_of_unnamed_relatives(current, group, today)
  notes = on_men_and_women(rooms)
    + on_children(rooms, group)
    + on_unreturned_requests(group)
    + on_past_nights(tour, today)
    + on_unconfirmed_letters(before)
  notes.map(note => "Note: {note}\n").join("")
}

// A room on one night, and its two adults. If they're a man and a woman, the man is first.
data SharedRoom { first: read Traveler, second: read Traveler, guests: [Guest] }

// In a family with more than two adults, the sheet's order may have chosen who shares with whom.
fn rooms_of_unnamed_relatives(current: Lists, group: Group, today: Date) -> List<SharedRoom> {
  large = large_families(group)
  var rooms = List<SharedRoom>()
  for _, list in current {
    for place, guests in list {
      if place.night < today { continue }
      adults = guests.filter(guest => not guest.is_child).sorted_by(guest => guest.sex == :female)
      [a, b] = adults else continue
      (first, second) = (traveler_of(a, group), traveler_of(b, group))
      is_large = first.family is some(label) and large.has(label)
      if is_large and are_related(first, second) and not chose_each_other(first, second) {
        rooms.push(SharedRoom { first, second, guests })
      }
    }
  }

  rooms
}

// The labels of the families that have more than two adults.
fn large_families(group: Group) -> Set<Text> {
  var adult_counts = Map<Text, Int>()
  for _, traveler in group {
    if traveler.role is :adult(_) and traveler.family is some(label) {
      adult_counts.increment(label)
    }
  }

  adult_counts.retain((_, count) => count > 2)
  Set.of(adult_counts.keys())
}

fn traveler_of(guest: Guest, group: Group) -> read Traveler {
  from group

  group.get(guest.id) else panic("the audit found every guest in the group")
}

fn on_men_and_women(rooms: [SharedRoom]) -> List<Text> {
  var notes = Set<Text>()
  for room in rooms {
    (first, second) = (room.first, room.second)
    if first.sex != second.sex {
      notes.add("{first.id} and {second.id} share as relatives, but haven't named each other.")
    }
  }

  notes.keys().sorted()
}

fn on_children(rooms: [SharedRoom], group: Group) -> List<Text> {
  var notes = Set<Text>()
  for room in rooms {
    for guest in room.guests {
      :child(own) = traveler_of(guest, group).role else continue
      other = if own == room.first.id { room.second.id } else { room.first.id }
      notes.add("the child {guest.id} shares with {own} and {other}, who haven't named each other.")
    }
  }

  notes.keys().sorted()
}

fn on_unreturned_requests(group: Group) -> List<Text> {
  group.filter_map((id, traveler) => {
    wanted = try traveler.roommate()
    other = group.get(wanted) else return "{id} asks for {wanted}, who isn't in the group."
    if chose_each_other(traveler, other) { return none }
    "{id} asks for {wanted}, who doesn't ask for {id}."
  })
}

fn on_past_nights(tour: Itinerary, today: Date) -> List<Text> {
  if today > tour.start() { ["the nights before {today} stay as they were."] } else { [] }
}

// A run that was killed may have written letters without saying so, so every run names the hotels
// that still have earlier ones to confirm.
fn on_unconfirmed_letters(history: History) -> List<Text> {
  hotels = history.accounts.filter_map((hotel, account) => {
    if account.confirmed_count < account.letters.size { hotel } else { none }
  })

  if hotels.is_empty() { return [] }
  ["earlier letters aren't confirmed yet by {hotels.join(", ")}. Check that they were sent."]
}
