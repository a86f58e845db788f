// Gives each set of roommates at one hotel a room number, and moves as few people as it can.
import time { Date }
import ./lists { Guest, RoomingList }
import ./pairing { Lodger, Room }
import ./usual { RoomNumbers }

// The guests of each room on one night.
pub type Rooms = Map<Int, List<Guest>>

// Those who share one room. `turn` is the order in which they were put together, and choose rooms.
pub data Roomful { lodgers: List<Lodger>, turn: Int }

// The place of the room's first adult in the sheet's order.
pub fn Roomful.rank(self) -> Int {
  @lodgers.map(lodger => lodger.rank).min() else panic("a roomful has an adult")
}

// The order is fixed, so that sorting the spreadsheet doesn't cause an amendment.
pub fn Roomful.guests(self) -> List<Guest> {
  guests = @lodgers.flat_map(lodger => lodger.party.guests())
  guests.sorted_by(guest => (guest.is_child, guest.id[..]))
}

fn Roomful.own_rooms(self) -> List<Room> {
  var rooms =
    @lodgers.filter_map(lodger => if lodger.is_newcomer { none } else { lodger.booked_room })
  rooms.dedup()
  rooms
}

pub data Seating { waiting: List<Roomful>, rooms: Map<Int, Roomful> }

// Begins by leaving roommates in a room that one of them has, if it's still booked.
pub fn Seating.new(take needed: List<Roomful>, hotel: Str, booked: Set<Int>) -> Seating {
  needed.sort_by_int(roomful => roomful.turn)
  var seating = Seating { waiting: needed, rooms: Map() }

  // Those with one room between them go first, since two who are moving together can have either.
  for room_count in [1, 2] {
    seating.offer(roomful => {
      own = roomful.own_rooms()
      if own.size != room_count { return [] }
      own.filter(room => room.hotel == hotel and booked.has(room.number)).map(room => room.number)
    })
  }

  seating
}

// Gives each set of roommates that's waiting the first of its choices that's still free.
pub fn Seating.offer(edit self, choices: fn(Roomful) -> List<Int>) {
  for roomful in take replace(edit @waiting, []) {
    if choices(roomful).first_where(room => not @rooms.has(room)) is some(room) {
      @rooms[room] = roomful
    } else {
      @waiting.push(roomful)
    }
  }
}

pub type Numbering {
  usual_room: RoomNumbers,
  highest: Int,  // the highest number that the hotel's list has on any night
}

pub fn Numbering.of(list: RoomingList, today: Date) -> Numbering {
  var highest = 0
  for place, _ in list { highest = max(highest, place.room) }
  Numbering { usual_room: usual.room_numbers_in(list, today), highest }
}

fn Numbering.usual_rooms(self, roomful: Roomful) -> List<Int> {
  roomful.lodgers.filter_map(lodger => @usual_room.get(lodger.party.adult.id))
}

// No room is added while a booked one is free. `booked` has the lowest number first.
pub fn Numbering.assign(
  edit self,
  take needed: List<Roomful>,
  hotel: Str,
  booked: Set<Int>,
) -> Rooms {
  var seating = Seating(needed, hotel, booked)
  seating.offer(roomful => @usual_rooms(roomful).filter(room => booked.has(room)))
  seating.offer(_ => booked.keys())
  seating.offer(roomful => @usual_rooms(roomful))
  seating.offer(_ => {
    @highest += 1
    [@highest]
  })

  rooms = Map.of_pairs(seating.rooms.map((room, roomful) => (room, roomful.guests())))
  for room, guests in rooms { usual.note_room(edit @usual_room, room, guests) }
  rooms
}
