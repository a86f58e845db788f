// Finds the roommates and the room that a guest has on other nights, so that they can keep them.
// Booked rooms are noted one after another, and the last that's noted counts as the latest.
import time { Date }
import ./lists { Guest, Lists, RoomNight, RoomingList }

// The adults that each adult shares with on any night, with the latest last.
pub type Roommates = Map<Text, List<Text>>

// Each guest's latest room at one hotel.
pub type RoomNumbers = Map<Text, Int>

data BookedRoom { place: RoomNight, guests: [Guest] }

// The nights to come are noted by date, since they're spread over the hotels' lists.
pub fn roommates_in(booked: Lists, today: Date) -> Roommates {
  var rooms = List<BookedRoom>(), roommates: Roommates = Map()
  for _, list in booked { rooms.append(rooms_of(list)) }
  rooms.sort_by(room => room.place.night)
  for room in past_last(rooms, today) { note_roommates(edit roommates, room.guests) }
  roommates
}

// The nights to come are noted in the list's own order, which amendments take out of date order.
// Sorting them, as `roommates_in` does, would give some added nights another room number.
pub fn room_numbers_in(list: RoomingList, today: Date) -> RoomNumbers {
  var numbers: RoomNumbers = Map()
  for room in past_last(rooms_of(list), today) {
    note_room(edit numbers, room.place.room, room.guests)
  }

  numbers
}

fn rooms_of(list: RoomingList) -> List<BookedRoom> {
  var rooms = List<BookedRoom>()
  for place, guests in list { rooms.push(BookedRoom { place, guests }) }
  rooms
}

// A run notes each night as it plans it. So the nights that are over go last, by date, as if this
// run had planned them too, and a night is planned the same whichever day it's added (rule 15).
fn past_last(take rooms: List<BookedRoom>, today: Date) -> List<BookedRoom> {
  past = rooms.filter(room => room.place.night < today).sorted_by(room => room.place.night)
  rooms.retain(room => room.place.night >= today)
  rooms.append(past)
  rooms
}

pub fn note_roommates(edit roommates: Roommates, guests: [Guest]) {
  if guests.filter(guest => not guest.is_child) is [first, second] {
    note_latest(edit roommates.get_or_insert(first.id, []), second.id)
    note_latest(edit roommates.get_or_insert(second.id, []), first.id)
  }
}

fn note_latest(edit ids: List<Text>, id: Str) {
  ids.retain(other => other != id)
  ids.push(id)
}

pub fn note_room(edit numbers: RoomNumbers, room: Int, guests: [Guest]) {
  for guest in guests { numbers[guest.id] = room }
}
