// Works out each hotel's new list from the one that it has.
import time { Date }
import ./allotment { Allotment, Night }
import ./itinerary { Itinerary, Stay }
import ./lists { Lists, RoomNight, RoomingList }
import ./pairing { Lodger, Room }
import ./refusal { Refusal }
import ./rules
import ./seating { Numbering, Rooms }
import ./sharing { Party }
import ./travelers { Group }
import ./usual { Roommates }

// One night's booked rooms, by hotel id.
type Booked = Map<Text, Rooms>

// What planning a night needs to know of the old lists, and of the nights planned before it.
type Planner {
  today: Date,
  booked: Map<Date, Booked>,
  roommates: Roommates,
  numberings: Map<Text, Numbering>,  // by hotel id
}

// Nights before `today` stay as they were. A later night that the tour no longer has is given up.
pub fn plan(booked: Lists, tour: Itinerary, group: Group, today: Date) -> Lists {
  // No hotel is forgotten, so one that the tour has dropped is told to cancel.
  claim if succeeds {
    every hotel, _ in booked { result.has(hotel) }
  }

  claim if succeeds { rules.same_past(booked, result, today) }

  var planned = past_lists(booked, today), planner = Planner(booked, today)
  for stay in tour.stays {
    _ = planned.get_or_insert(stay.hotel.id, Map())
    for night in stay.nights() {
      invariant every id, _ in booked { planned.has(id) }
      invariant rules.same_past(booked, planned, today)

      if night < today { continue }
      for allotment in take planner.settle_night(group, tour, stay, night) {
        invariant every id, _ in booked { planned.has(id) }
        invariant rules.same_past(booked, planned, today)

        hotel = copy allotment.stay.hotel.id
        add_rooms(edit planned, hotel, night, planner.assign_rooms(allotment))
      }
    }
  }

  planned
}

fn Planner.new(booked: Lists, today: Date) -> Planner {
  Planner {
    today,
    booked: rooms_by_night(booked, today),
    roommates: usual.roommates_in(booked, today),
    numberings: Map.of_pairs(booked.map((hotel, list) => (copy hotel, Numbering.of(list, today)))),
  }
}

// The rooms that are booked from `today` on.
fn rooms_by_night(booked: Lists, today: Date) -> Map<Date, Booked> {
  var nights = Map<Date, Booked>()
  for hotel, list in booked {
    for place, guests in list {
      if place.night >= today {
        edit that_night = nights.get_or_insert(place.night, Map())
        that_night.get_or_insert(hotel, Map())[place.room] = guests
      }
    }
  }

  nights
}

// Returns the main hotel's share of the guests, and then any overflow hotel's.
fn Planner.settle_night(
  self,
  group: Group,
  tour: Itinerary,
  stay: Stay,
  date: Date,
) -> List<Allotment> {
  parties = sharing.parties_on(group, date)
  check_beds(parties, stay)
  before = @booked.get(date) else Map()
  var night = Night {
    date,
    main: allotment_at(stay, before),
    overflow: tour.overflow_on(date).map(other => allotment_at(other, before)),
  }

  night.settle(lodgers_of(parties, before, night, @roommates), @today)
  if night.overflow is some(second) { [night.main, second] } else { [night.main] }
}

// Numbers one hotel's rooms for a night, and notes them for the nights that follow.
fn Planner.assign_rooms(edit self, take allotment: Allotment) -> Rooms {
  edit numbering = @numberings.get_or_insert(allotment.stay.hotel.id, Numbering.of(Map(), @today))
  rooms = allotment.rooms(@today, edit numbering)
  for _, guests in rooms { usual.note_roommates(edit @roommates, guests) }
  rooms
}

fn allotment_at(stay: Stay, before: Booked) -> Allotment {
  Allotment(stay, before.get(stay.hotel.id) else Map())
}

fn add_rooms(edit planned: Lists, hotel: Str, night: Date, take rooms: Rooms) {
  claim every id, _ in old planned { planned.has(id) }
  claim every id: Text, place: RoomNight {
    place.night == night
      or lists.guests_at(planned, id, place) == lists.guests_at(old planned, id, place)
  }

  for room, guests in rooms {
    planned.get_or_insert(hotel, Map())[RoomNight { night, room }] = guests
  }
}

// Every hotel's list, with only the nights before `today`.
fn past_lists(booked: Lists, today: Date) -> Lists {
  claim every id, _ in booked { result.has(id) }
  claim rules.same_past(booked, result, today)

  var past: Lists = Map()
  for hotel, list in booked {
    invariant every id, _ in booked { _rest.has(id) or past.has(id) }
    invariant every id: Text, place: RoomNight {
      lists.guests_at(past, id, place)
        == if place.night < today and not _rest.has(id) {
          lists.guests_at(booked, id, place)
        } else {
          none
        }
    }

    past[hotel] = past_of(list, today)
  }

  past
}

fn past_of(list: RoomingList, today: Date) -> RoomingList {
  claim every place: RoomNight {
    result.get(place) == if place.night < today { list.get(place) } else { none }
  }

  var past: RoomingList = Map()
  for place, guests in list {
    if place.night < today { past[place] = guests }
  }

  past
}

fn check_beds(parties: [Party], stay: Stay) {
  if parties.first_where(party => 1 + party.children.size > stay.beds) is some(party) {
    fail Refusal(
      "{party.adult.id} and {party.children.size} children don't fit in the {stay.beds} beds of a "
        + "room at {stay.hotel.id}. Give a child another own_adult, or ask for a larger room"
    )
  }
}

// `before` may have rooms at a hotel that no longer has this night, whose guests are newcomers.
fn lodgers_of(
  parties: [Party],
  before: Booked,
  night: Night,
  roommates: Roommates,
) -> List<Lodger> {
  var room_of = Map<Text, Room>()
  for hotel, rooms in before {
    for number, guests in rooms {
      for guest in guests { room_of[guest.id] = Room { hotel, number } }
    }
  }

  List.filled_by(parties.size, rank => {
    party = parties[rank]
    booked_room = room_of.get(party.adult.id)
    Lodger {
      party: Frozen.of(party),
      rank,
      booked_room,
      is_newcomer: not (booked_room is some(room) and night.has_hotel(room.hotel)),
      roommates: roommates.get(party.adult.id) else [],
    }
  })
}
