// What it means for lists to keep the travelers' rules. Only claims use these, and they call none
// of the code that they judge. Each covers the nights from `today` on, since earlier ones are over.
import time { Date }
import ./itinerary { Itinerary }
import ./lists { Guest, Lists, RoomNight, RoomingList, guests_at }
import ./travelers { Group, Traveler }

// The lists that replace `before` keep all the rules that the audit checks.
pub spec fn are_kept(
  before: Lists,
  after: Lists,
  tour: Itinerary,
  group: Group,
  today: Date,
) -> Bool {
  one_bed_each(after, group, today)
    and rooms_are_right(after, tour, group, today)
    and within_limits(after, tour, today)
    and overflows_only_when_full(before, after, tour, today)
}

// Every traveler has exactly one bed for each night of their trip, counting all the hotels.
pub spec fn one_bed_each(lists: Lists, group: Group, today: Date) -> Bool {
  every id, traveler in group {
    every night: Date {
      if night >= today and traveler.arrives <= night < traveler.departs {
        bed_count(lists, id, night) == 1
      }
    }
  }
}

pub spec fn bed_count(lists: Lists, id: Str, night: Date) -> Int {
  lists.entry_list().sum(hotel => beds_on_list(hotel.value, id, night))
}

pub spec fn beds_on_list(list: RoomingList, id: Str, night: Date) -> Int {
  list.entry_list().sum(room => beds_in_room(room.key, room.value, id, night))
}

pub spec fn beds_in_room(place: RoomNight, guests: [Guest], id: Str, night: Date) -> Int {
  if place.night == night { guests.count(guest => guest.id == id) } else { 0 }
}

// Each booked room is at one of that night's hotels, and keeps the rules below.
pub spec fn rooms_are_right(lists: Lists, tour: Itinerary, group: Group, today: Date) -> Bool {
  every hotel, list in lists {
    every place, guests in list {
      if place.night >= today {
        fits_tour(guests, hotel, place.night, tour)
          and are_on_trip(guests, place.night, group)
          and children_are_safe(guests, group)
          and all_agreed(guests, group)
          and relatives_are_kept_apart(guests, group)
      }
    }
  }
}

pub spec fn fits_tour(guests: [Guest], hotel: Str, night: Date, tour: Itinerary) -> Bool {
  any stay in tour.rows() {
    stay.hotel.id == hotel and stay.check_in <= night < stay.check_out and guests.size <= stay.beds
  }
}

// No hotel's list has more rooms on a night than its limit, counting empty ones.
pub spec fn within_limits(lists: Lists, tour: Itinerary, today: Date) -> Bool {
  every stay in tour.rows() {
    every night: Date {
      if night >= today
          and stay.check_in <= night < stay.check_out
          and stay.room_limit is some(limit) {
        room_count(lists, stay.hotel.id, night) <= limit
      }
    }
  }
}

pub spec fn room_count(lists: Lists, hotel: Str, night: Date) -> Int {
  list = lists.get(hotel) else return 0
  list.count((place, _) => place.night == night)
}

// An overflow room is added only if all the rooms that the main hotel has for us have guests.
pub spec fn overflows_only_when_full(
  before: Lists,
  after: Lists,
  tour: Itinerary,
  today: Date,
) -> Bool {
  every hotel, list in after {
    every place, _ in list {
      if place.night >= today
          and guests_at(before, hotel, place) is none
          and tour.main_for(hotel, place.night) is some(main) {
        main.room_limit is some(limit) and rooms_in_use(after, main.hotel.id, place.night) >= limit
      }
    }
  }
}

pub spec fn rooms_in_use(lists: Lists, hotel: Str, night: Date) -> Int {
  list = lists.get(hotel) else return 0
  list.count((place, guests) => place.night == night and guests.size > 0)
}

// No bed is booked for anyone who isn't there that night, and each guest is as the sheet says.
pub spec fn are_on_trip(guests: [Guest], night: Date, group: Group) -> Bool {
  every guest in guests {
    group.get(guest.id) is some(traveler)
      and traveler.arrives <= night < traveler.departs
      and guest.id == traveler.id
      and guest.name == traveler.name
      and guest.sex == traveler.sex
      and guest.is_child == (traveler.role is :child(_))
  }
}

// A child's own adult is in the room, and nobody from outside the family is.
pub spec fn children_are_safe(guests: [Guest], group: Group) -> Bool {
  every guest in guests {
    if group.get(guest.id) is some(child) and child.role is :child(own_adult) {
      (any other in guests { other.id == own_adult and not other.is_child })
        and every other in guests {
          other.id == guest.id or group.get(other.id) is some(adult) and are_family(child, adult)
        }
    }
  }
}

// Everyone in the room is willing to share with each of the others.
pub spec fn all_agreed(guests: [Guest], group: Group) -> Bool {
  every a in guests {
    every b in guests {
      if a.id != b.id and group.get(a.id) is some(first) and group.get(b.id) is some(second) {
        is_willing(first, second)
      }
    }
  }
}

pub spec fn is_willing(traveler: Traveler, other: Traveler) -> Bool {
  :adult(wishes) = traveler.role else return are_family(traveler, other)
  is_known = are_family(traveler, other) or wishes.roommate == other.id
  match wishes.sharing {
    :single => other.role is :child(own_adult) and own_adult == traveler.id
    :known => is_known
    :anyone => is_known or traveler.sex == other.sex
  }
}

// No man and woman of one family share while either names someone else, wherever that person is.
pub spec fn relatives_are_kept_apart(guests: [Guest], group: Group) -> Bool {
  every a in guests {
    every b in guests {
      if group.get(a.id) is some(first) and group.get(b.id) is some(second) {
        not is_with_wrong_relative(first, second)
      }
    }
  }
}

pub spec fn is_with_wrong_relative(traveler: Traveler, other: Traveler) -> Bool {
  traveler.role is :adult(wishes)
    and other.role is :adult(_)
    and are_family(traveler, other)
    and traveler.sex != other.sex
    and wishes.roommate is some(named)
    and named != other.id
}

pub spec fn are_family(a: Traveler, b: Traveler) -> Bool {
  a.family is some(label) and b.family == label
}

// No room is canceled on a night that its hotel has no row for, unless the hotel is in `dropped`.
pub spec fn drops_only(dropped: [Text], before: Lists, after: Lists, tour: Itinerary) -> Bool {
  every hotel: Text, place: RoomNight {
    if guests_at(before, hotel, place) is not none and guests_at(after, hotel, place) is none {
      dropped.has(hotel) or any stay in tour.stays + tour.overflows {
        stay.hotel.id == hotel and stay.check_in <= place.night < stay.check_out
      }
    }
  }
}

// Nights before `today` are as they were.
pub spec fn same_past(before: Lists, after: Lists, today: Date) -> Bool {
  every hotel: Text, place: RoomNight {
    place.night >= today or guests_at(before, hotel, place) == guests_at(after, hotel, place)
  }
}
