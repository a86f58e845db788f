// Works out each hotel's new list from the one that it has.
import time { Date }
import ./allotment { Allotment }
import ./itinerary { Itinerary, Stay }
import ./lists { Guest, Lists, RoomNight, RoomingList }
import ./pairing { Lodger }
import ./refusal { Refusal }
import ./rules
import ./seating { Numbering, Rooms }
import ./sharing { Party }
import ./travelers { Group }

// The adults that each adult shares with on any night, with the latest last.
type Roommates = Map<Text, List<Text>>

// Nights before `today` stay as they were. A later night that the tour no longer has is given up.
pub fn plan(booked: Lists, tour: Itinerary, group: Group, today: Date) -> Lists {
  // No hotel is forgotten, so one that the tour has dropped is told to cancel.
  claim if succeeds {
    every hotel, _ in booked { result.has(hotel) }
  }

  claim if succeeds { rules.same_past(booked, result, today) }

  var planned: Lists = Map(), booked_rooms = Map<(Text, Date), Rooms>()
  var numberings = Map<Text, Numbering>(), roommates: Roommates = Map()
  var last_hotels = Map<Date, Text>()
  for hotel, list in booked {
    invariant every id, _ in booked { _rest.has(id) or planned.has(id) }
    invariant every id: Text, place: RoomNight {
      lists.guests_at(planned, id, place)
        == if place.night < today and not _rest.has(id) {
          lists.guests_at(booked, id, place)
        } else {
          none
        }
    }

    planned[hotel] = past_of(list, today)
    numberings[hotel] = Numbering.of(list)
    for place, guests in list {
      note_roommates(edit roommates, guests)
      if place.night >= today {
        booked_rooms.get_or_insert((hotel, place.night), Map())[place.room] = guests
        last_hotels[place.night] = hotel
      }
    }
  }

  for stay in tour.stays {
    invariant every id, _ in booked { planned.has(id) }
    invariant rules.same_past(booked, planned, today)

    spec earlier = planned
    edit list = planned.get_or_insert(stay.hotel.id, Map())
    edit numbering = numberings.get_or_insert(stay.hotel.id, Numbering.of(Map()))
    spec kept = list

    for night in stay.nights() {
      invariant every place: RoomNight {
        place.night >= today or list.get(place) == kept.get(place)
      }

      if night < today { continue }
      parties = sharing.parties_on(group, night)
      check_beds(parties, stay)
      last_hotel = last_hotels.get(night) else stay.hotel.id
      before = booked_rooms.get_or_insert((last_hotel, night), Map())
      has_moved = last_hotel != stay.hotel.id
      lodgers = lodgers_of(parties, before, has_moved, roommates)
      var main = Allotment(stay, if has_moved { Map() } else { before })
      allotment.settle(lodgers, edit main, night, today)
      for room, guests in main.rooms(today, edit numbering) {
        invariant every place: RoomNight {
          place.night >= today or list.get(place) == kept.get(place)
        }

        note_roommates(edit roommates, guests)
        list[RoomNight { night, room }] = guests
      }
    }

    prove every id: Text {
      id == stay.hotel.id or identical(planned.get(id), earlier.get(id))
    }

    prove rules.same_past(earlier, planned, today)
  }

  planned
}

fn past_of(list: RoomingList, today: Date) -> RoomingList {
  claim every place: RoomNight {
    result.get(place) == if place.night < today { list.get(place) } else { none }
  }

  var past: RoomingList = Map()
  for place, guests in list {
    if place.night < today { past[place] = guests }
  }

  past
}

fn note_roommates(edit roommates: Roommates, guests: [Guest]) {
  if guests.filter(guest => not guest.is_child) is [first, second] {
    note_latest(edit roommates.get_or_insert(first.id, []), second.id)
    note_latest(edit roommates.get_or_insert(second.id, []), first.id)
  }
}

fn note_latest(edit ids: List<Text>, id: Str) {
  ids.retain(other => other != id)
  ids.push(id)
}

fn check_beds(parties: [Party], stay: Stay) {
  if parties.first_where(party => 1 + party.children.size > stay.beds) is some(party) {
    fail Refusal(
      "{party.adult.id} and {party.children.size} children don't fit in the {stay.beds} beds of a "
        + "room at {stay.hotel.id}. Give a child another own_adult, or ask for a larger room"
    )
  }
}

// If the night `has_moved`, the rooms in `before` are at another hotel.
fn lodgers_of(
  parties: [Party],
  before: Rooms,
  has_moved: Bool,
  roommates: Roommates,
) -> List<Lodger> {
  var room_of = Map<Text, Int>()
  for room, guests in before {
    for guest in guests { room_of[guest.id] = room }
  }

  List.filled_by(parties.size, rank => {
    party = parties[rank]
    Lodger {
      party,
      rank,
      room: if has_moved { none } else { room_of.get(party.adult.id) },
      last_room: room_of.get(party.adult.id),
      roommates: roommates.get(party.adult.id) else [],
    }
  })
}
