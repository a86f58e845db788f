// Helpers that the tests share.
import time { Date }
import ./itinerary { Itinerary }
import ./lists { Guest, Lists, RoomNight, RoomingList }
import ./travelers { Group }

// Four women who would share with anyone, and a couple with a child, as `group_of` takes them.
pub const a: Text = "a F sharing=anyone"
pub const b: Text = "b F sharing=anyone"
pub const c: Text = "c F sharing=anyone"
pub const d: Text = "d F sharing=anyone"
pub const family: List<Text> = ["ma F family=B1", "pa M family=B1", "kid F family=B1 own_adult=ma"]

pub fn march(day: Int) -> Date { Date.of(2027, 3, day) else panic("March has that day") }
pub fn april(day: Int) -> Date { Date.of(2027, 4, day) else panic("April has that day") }
pub fn may(day: Int) -> Date { Date.of(2027, 5, day) else panic("May has that day") }

// The sheet has the optional columns, `rooms` and `overflow_for`, if a row has cells for them.
pub fn hotels_csv(rows: [Text]) -> Text {
  required = "id,name,reference,check_in,check_out,beds,price,free_until,late_fee"
  has_optional = rows.any(row => row.count(",") > required.count(","))
  "{required}{if has_optional { ",rooms,overflow_for" } else { "" }}\n{rows.join("\n")}"
}

pub fn travelers_csv(rows: [Text]) -> Text {
  "id,name,sex,type,family,own_adult,sharing,roommate,arrives,departs\n" + rows.join("\n")
}

pub fn tour_of(rows: [Text]) -> Itinerary {
  itinerary.parse(hotels_csv(rows)) catch e { panic("{e.message}") }
}

// Two nights in one hotel, from 1 April, at 400 a room. It's free to cancel until 20 March.
pub fn short_tour(late_fee: Int = 100, beds: Int = 3) -> Itinerary {
  tour_of(["xian,Xi'an Hotel,G1,2027-04-01,2027-04-03,{beds},400,2027-03-20,{late_fee}"])
}

// Each traveler is an id and a sex, and then words such as `family=B1`, as in "bo M
// sharing=anyone".
pub fn travelers_from(people: [Text]) -> Text {
  rows = people.map(person => {
    words = person.words().list()
    cells = ["family", "own_adult", "sharing", "roommate", "arrives", "departs"].map(column => {
      words.filter_map(word => word.strip_prefix("{column}=")).join("")
    })

    kind = if person.contains("own_adult=") { "child" } else { "adult" }
    "{words[0]},{words[0].upper_ascii()},{words[1]},{kind},{cells.join(",")}"
  })

  travelers_csv(rows)
}

pub fn group_of(people: [Text], tour: Itinerary = short_tour()) -> Group {
  travelers.parse(travelers_from(people), tour) catch e { panic("{e.message}") }
}

// A hotel's list from 1 April on. Each night's rooms are given as in "1:a+b 2:c 3:".
pub fn list_from(nights: [Str]) -> RoomingList {
  var list: RoomingList = Map()
  for at, rooms in nights {
    for room in rooms.words() {
      (number, some(guests)) = room.cut(':') else panic("a room has a number")
      place = RoomNight { night: april(1 + at), room: number.to_int() else panic("it's a number") }
      ids = guests.split('+').filter(id => not id.is_empty())
      list[place] = ids.map(id => Guest { id, name: id, sex: :female, is_child: false })
    }
  }

  list
}

// A hotel's rooms on one night in April, as `list_from` takes them.
pub fn shown(planned: Lists, day: Int = 1, hotel: Str = "xian") -> Text {
  list = planned.get(hotel) else return "no list"
  rooms = list.filter_map((place, guests) => {
    if place.night == april(day) { "{place.room}:{guests.map(g => g.id).join("+")}" } else { none }
  })

  rooms.sorted().join(" ")
}
