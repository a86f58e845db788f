// Works out each hotel's new list from the one that it has.
import time { Date }
import ./allotment { Allotment, Night }
import ./itinerary { Itinerary, Stay }
import ./lists { Lists, RoomNight, RoomingList }
import ./pairing { Lodger, Room }
import ./refusal { Refusal }
import ./rules
import ./seating { Numbering, Rooms }
import ./sharing { Party }
import ./travelers { Group }
import ./usual { Roommates }

// One night's booked rooms, by hotel id.
type Booked = Map<Text, Rooms>

// Nights before `today` stay as they were. A later night that the tour no longer has is given up.
pub fn plan(booked: Lists, tour: Itinerary, group: Group, today: Date) -> Lists {
  // No hotel is forgotten, so one that the tour has dropped is told to cancel.
  claim if succeeds {
    every hotel, _ in booked { result.has(hotel) }
  }

  claim if succeeds { rules.same_past(booked, result, today) }

  var planned: Lists = Map(), booked_rooms = Map<Date, Booked>()
  var numberings = Map<Text, Numbering>(), roommates = usual.roommates_in(booked, today)
  for hotel, list in booked {
    invariant every id, _ in booked { _rest.has(id) or planned.has(id) }
    invariant every id: Text, place: RoomNight {
      lists.guests_at(planned, id, place)
        == if place.night < today and not _rest.has(id) {
          lists.guests_at(booked, id, place)
        } else {
          none
        }
    }

    planned[hotel] = past_of(list, today)
    numberings[hotel] = Numbering.of(list, today)
    for place, guests in list {
      if place.night >= today {
        edit that_night = booked_rooms.get_or_insert(place.night, Map())
        that_night.get_or_insert(hotel, Map())[place.room] = guests
      }
    }
  }

  for stay in tour.stays {
    invariant every id, _ in booked { planned.has(id) }
    invariant rules.same_past(booked, planned, today)

    _ = planned.get_or_insert(stay.hotel.id, Map())
    for night in stay.nights() {
      invariant every id, _ in booked { planned.has(id) }
      invariant rules.same_past(booked, planned, today)

      if night < today { continue }
      before = booked_rooms.get_or_insert(night, Map())
      parties = sharing.parties_on(group, night)
      for each in take settle_night(parties, before, roommates, stay, tour, night, today) {
        invariant every id, _ in booked { planned.has(id) }
        invariant rules.same_past(booked, planned, today)

        hotel = copy each.stay.hotel.id
        rooms = each.rooms(today, edit numberings.get_or_insert(hotel, Numbering.of(Map(), today)))
        for _, guests in rooms { usual.note_roommates(edit roommates, guests) }
        add_rooms(edit planned, hotel, night, rooms)
      }
    }
  }

  planned
}

// Returns the main hotel's share of the guests, and then any overflow hotel's.
fn settle_night(
  parties: [Party],
  before: Booked,
  roommates: Roommates,
  stay: Stay,
  tour: Itinerary,
  date: Date,
  today: Date,
) -> List<Allotment> {
  check_beds(parties, stay)
  overflow = tour.overflow_on(date)
  var night = Night {
    date,
    main: allotment_at(stay, before),
    overflow: overflow.map(other => allotment_at(other, before)),
  }

  night.settle(lodgers_of(parties, before, night, roommates), today)
  if night.overflow is some(second) { [night.main, second] } else { [night.main] }
}

fn allotment_at(stay: Stay, before: Booked) -> Allotment {
  Allotment(stay, before.get(stay.hotel.id) else Map())
}

fn add_rooms(edit planned: Lists, hotel: Str, night: Date, take rooms: Rooms) {
  claim every id, _ in old planned { planned.has(id) }
  claim every id: Text, place: RoomNight {
    place.night == night
      or lists.guests_at(planned, id, place) == lists.guests_at(old planned, id, place)
  }

  for room, guests in rooms {
    planned.get_or_insert(hotel, Map())[RoomNight { night, room }] = guests
  }
}

fn past_of(list: RoomingList, today: Date) -> RoomingList {
  claim every place: RoomNight {
    result.get(place) == if place.night < today { list.get(place) } else { none }
  }

  var past: RoomingList = Map()
  for place, guests in list {
    if place.night < today { past[place] = guests }
  }

  past
}

fn check_beds(parties: [Party], stay: Stay) {
  if parties.first_where(party => 1 + party.children.size > stay.beds) is some(party) {
    fail Refusal(
      "{party.adult.id} and {party.children.size} children don't fit in the {stay.beds} beds of a "
        + "room at {stay.hotel.id}. Give a child another own_adult, or ask for a larger room"
    )
  }
}

// `before` may have rooms at a hotel that no longer has this night, whose guests are newcomers.
fn lodgers_of(
  parties: [Party],
  before: Booked,
  night: Night,
  roommates: Roommates,
) -> List<Lodger> {
  var room_of = Map<Text, Room>()
  for hotel, rooms in before {
    for number, guests in rooms {
      for guest in guests { room_of[guest.id] = Room { hotel, number } }
    }
  }

  List.filled_by(parties.size, rank => {
    party = parties[rank]
    booked_room = room_of.get(party.adult.id)
    Lodger {
      party,
      rank,
      booked_room,
      is_newcomer: not (booked_room is some(room) and night.has_hotel(room.hotel)),
      roommates: roommates.get(party.adult.id) else [],
    }
  })
}
