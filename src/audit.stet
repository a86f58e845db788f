// Checks finished lists against the travelers' rules, before any hotel is told of them. It calls
// nothing of the planner's, so that one slip can't be in both.
import time { Date }
import ./itinerary { Itinerary, Stay }
import ./lists { Guest, Lists, RoomingList }
import ./rules
import ./travelers { Group, Traveler }

pub table Fault     | message: Str {
  wrong_room        | "a room isn't on the itinerary, or has too few beds"
  over_limit        | "a hotel has more rooms than its limit"
  wrong_guest       | "a bed is booked for someone who isn't there that night"
  wrong_bed_count   | "a traveler hasn't exactly one bed"
  child_apart       | "a child isn't with their own adult"
  no_consent        | "two people share who didn't agree to"
  wrong_relative    | "a man and a woman of one family share, though one names someone else"
  needless_overflow | "an overflow room is added while the main hotel has one to spare"
}

// Judges the `lists` that are to replace `before`. Nights before `today` are over, so they aren't
// judged by the group as it is now.
pub fn find_fault(
  before: Lists,
  lists: Lists,
  tour: Itinerary,
  group: Group,
  today: Date,
) -> Fault? {
  claim if result is none { rules.are_kept(before, lists, tour, group, today) }

  for hotel, list in lists {
    for place, guests in list {
      if place.night < today { continue }
      if room_fault(guests, hotel, place.night, tour, group) is some(fault) { return fault }
    }
  }

  if not is_within_limits(lists, tour, today) { return :over_limit }
  if not has_one_bed_each(lists, group, today) { return :wrong_bed_count }
  if not overflows_only_when_full(before, lists, tour, today) { return :needless_overflow }
  none
}

// False if an overflow room has been added while the main hotel has one to spare.
fn overflows_only_when_full(before: Lists, after: Lists, tour: Itinerary, today: Date) -> Bool {
  claim if result { rules.overflows_only_when_full(before, after, tour, today) }

  var full = Set<(Text, Date)>()
  for stay in tour.stays {
    invariant every key in full {
      any main in tour.stays {
        main.hotel.id == key.0 and main.has(key.1) and is_full(after, main, key.1)
      }
    }

    full.extend(full_nights(after, stay).map(night => (stay.hotel.id, night)))
  }

  after.all((hotel, list) => list.all((place, _) => {
    main = tour.main_for(hotel, place.night) else return true
    place.night < today
      or before.get(hotel)?.has(place) == true
      or full.has((main.hotel.id, place.night))
  }))
}

spec fn is_full(lists: Lists, stay: Stay, night: Date) -> Bool {
  stay.room_limit is some(limit) and rules.rooms_in_use(lists, stay.hotel.id, night) >= limit
}

fn full_nights(lists: Lists, stay: Stay) -> List<Date> {
  claim every night in result { stay.has(night) and is_full(lists, stay, night) }

  limit = stay.room_limit else return []
  stay.nights().filter(night => count_used(lists, stay.hotel.id, night) >= limit)
}

fn count_used(lists: Lists, hotel: Str, night: Date) -> Int {
  claim result == rules.rooms_in_use(lists, hotel, night)

  list = lists.get(hotel) else return 0
  list.count((place, guests) => place.night == night and guests.size > 0)
}

fn room_fault(guests: [Guest], hotel: Str, night: Date, tour: Itinerary, group: Group) -> Fault? {
  claim if result is none { rules.fits_tour(guests, hotel, night, tour) }
  claim if result is none { rules.are_on_trip(guests, night, group) }
  claim if result is none { rules.children_are_safe(guests, group) }
  claim if result is none { rules.all_agreed(guests, group) }
  claim if result is none { rules.relatives_are_kept_apart(guests, group) }

  stay = tour.stay_at(hotel, night) else return :wrong_room
  if guests.size > stay.beds { return :wrong_room }

  var room = List<Traveler>()
  for at, guest in guests {
    invariant room.size == at
    invariant every i in 0..at {
      group.get(guests[i].id) == room[i] and is_expected(guests[i], room[i], night)
    }

    traveler = group.get(guest.id) else return :wrong_guest
    if not is_expected(guest, traveler, night) { return :wrong_guest }
    room.push(traveler)
  }

  if not has_own_adults(room) { return :child_apart }
  if not has_consent(room) { return :no_consent }
  if has_wrong_relatives(room) { return :wrong_relative }
  none
}

fn is_within_limits(lists: Lists, tour: Itinerary, today: Date) -> Bool {
  claim if result { rules.within_limits(lists, tour, today) }

  tour.rows().all(stay => {
    limit = stay.room_limit else return true
    stay.nights().all(night => night < today or count_rooms(lists, stay.hotel.id, night) <= limit)
  })
}

fn count_rooms(lists: Lists, hotel: Str, night: Date) -> Int {
  claim result == rules.room_count(lists, hotel, night)

  list = lists.get(hotel) else return 0
  list.count((place, _) => place.night == night)
}

fn has_one_bed_each(lists: Lists, group: Group, today: Date) -> Bool {
  claim if result { rules.one_bed_each(lists, group, today) }

  bed_counts = count_beds(lists)
  group.all((id, traveler) => {
    traveler.arrives.through(traveler.departs).all(night => {
      night < today or night == traveler.departs or bed_counts.get((id, night)) == 1
    })
  })
}

// How many beds each guest has on each night.
fn count_beds(lists: Lists) -> Map<(Text, Date), Int> {
  claim every key: (Text, Date) {
    (result.get(key) else 0) == rules.bed_count(lists, key.0, key.1)
  }

  var counts = Map<(Text, Date), Int>()
  for _, list in lists {
    invariant every key: (Text, Date) {
      (counts.get(key) else 0)
          + _rest.entry_list().sum(hotel => rules.beds_on_list(hotel.value, key.0, key.1))
        == rules.bed_count(lists, key.0, key.1)
    }

    add_beds(edit counts, list)
  }

  counts
}

fn add_beds(edit counts: Map<(Text, Date), Int>, list: RoomingList) {
  claim every key: (Text, Date) {
    (counts.get(key) else 0)
      == ((old counts).get(key) else 0) + rules.beds_on_list(list, key.0, key.1)
  }

  for place, guests in list {
    invariant every key: (Text, Date) {
      (counts.get(key) else 0)
          + _rest.entry_list().sum(room => rules.beds_in_room(room.key, room.value, key.0, key.1))
        == ((old counts).get(key) else 0) + rules.beds_on_list(list, key.0, key.1)
    }

    spec before = counts
    for at, guest in guests {
      invariant every key: (Text, Date) {
        (counts.get(key) else 0)
          == (before.get(key) else 0) + rules.beds_in_room(place, guests[..at], key.0, key.1)
      }

      counts.get_or_insert((guest.id, place.night), 0) += 1
    }
  }
}

fn is_expected(guest: Guest, traveler: Traveler, night: Date) -> Bool {
  guest.id == traveler.id
    and guest.name == traveler.name
    and guest.sex == traveler.sex
    and guest.is_child == (traveler.role is :child(_))
    and traveler.arrives <= night < traveler.departs
}

fn has_own_adults(room: [Traveler]) -> Bool {
  room.all(traveler => match traveler.role {
    :child(own_adult) => room.any(other => other.id == own_adult and other.role is :adult(_))
    :adult(_) => true
  })
}

fn has_consent(room: [Traveler]) -> Bool {
  room.all(traveler => room.all(other => other.id == traveler.id or accepts(traveler, other)))
}

fn accepts(traveler: Traveler, other: Traveler) -> Bool {
  is_family = traveler.family is not none and traveler.family == other.family
  :adult(wishes) = traveler.role else return is_family
  if wishes.sharing == :single { return other.role == :child(traveler.id) }
  is_family
    or wishes.roommate == other.id
    or (wishes.sharing == :anyone and traveler.sex == other.sex)
}

fn has_wrong_relatives(room: [Traveler]) -> Bool {
  room.any(traveler => {
    traveler.family is not none and traveler.roommate() is some(named) and room.any(other => {
      other.role is :adult(_)
        and other.family == traveler.family
        and other.sex != traveler.sex
        and other.id != named
    })
  })
}
