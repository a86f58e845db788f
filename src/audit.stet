// Checks finished lists against the travelers' rules, before any hotel is told of them. It calls
// nothing of the planner's, so that one slip can't be in both.
import time { Date }
import ./itinerary { Itinerary }
import ./lists { Guest, Lists }
import ./travelers { Group, Traveler }

pub table Fault   | message: Str {
  wrong_room      | "a room isn't on the itinerary, or has too few beds"
  wrong_guest     | "a bed is booked for someone who isn't there that night"
  wrong_bed_count | "a traveler hasn't exactly one bed"
  child_apart     | "a child isn't with their own adult"
  no_consent      | "two people share who didn't agree to"
}

// Nights before `today` are over, so they aren't judged by the group as it is now.
pub fn find_fault(lists: Lists, tour: Itinerary, group: Group, today: Date) -> Fault? {
  var bed_counts = Map<(Text, Date), Int>()
  for hotel, list in lists {
    for place, guests in list {
      if place.night < today { continue }
      stay = tour.stays.first_where(each => each.check_in <= place.night < each.check_out)
        else return :wrong_room
      if stay.hotel.id != hotel or guests.size > stay.beds { return :wrong_room }

      var room = List<Traveler>()
      for guest in guests {
        traveler = group.get(guest.id) else return :wrong_guest
        if not is_expected(guest, traveler, place.night) { return :wrong_guest }
        bed_counts.increment((guest.id, place.night))
        room.push(traveler)
      }

      if not has_own_adults(room) { return :child_apart }
      if not has_consent(room) { return :no_consent }
    }
  }

  for id, traveler in group {
    for night in traveler.arrives.through(traveler.departs) {
      if today <= night < traveler.departs and bed_counts.get((id, night)) != 1 {
        return :wrong_bed_count
      }
    }
  }

  none
}

fn is_expected(guest: Guest, traveler: Traveler, night: Date) -> Bool {
  guest.name == traveler.name
    and guest.sex == traveler.sex
    and guest.is_child == (traveler.role is :child(_))
    and traveler.arrives <= night < traveler.departs
}

fn has_own_adults(room: [Traveler]) -> Bool {
  room.all(traveler => match traveler.role {
    :child(own_adult) => room.any(other => other.id == own_adult and other.role is :adult(_))
    :adult(_) => true
  })
}

fn has_consent(room: [Traveler]) -> Bool {
  room.all(traveler => room.all(other => other.id == traveler.id or accepts(traveler, other)))
}

fn accepts(traveler: Traveler, other: Traveler) -> Bool {
  is_family = traveler.family is not none and traveler.family == other.family
  :adult(wishes) = traveler.role else return is_family
  if wishes.sharing == :single { return other.role == :child(traveler.id) }
  is_family
    or wishes.roommate == other.id
    or (wishes.sharing == :anyone and traveler.sex == other.sex)
}
