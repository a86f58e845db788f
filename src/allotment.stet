// Settles who gets a night's rooms, when the hotel has only so many.
import time { Date }
import ./itinerary { Stay }
import ./pairing { Lodger }
import ./refusal { Refusal }
import ./seating { Numbering, Roomful, Rooms, Seating }

// One hotel's rooms on one night.
pub type Allotment {
  stay: Stay,
  guests: Set<Text>,             // who had a bed here before this run
  booked: List<Int>,             // the lowest number first
  roomfuls: List<Roomful> = [],  // who sleeps here
}

pub fn Allotment.new(take stay: Stay, before: Rooms) -> Allotment {
  var guests = Set<Text>()
  for _, room in before { guests.extend(room.map(guest => guest.id)) }
  Allotment { stay, guests, booked: before.keys().sorted() }
}

// Chooses the roommates, and gives each roomful to the hotel.
pub fn settle(take lodgers: List<Lodger>, edit main: Allotment, night: Date, today: Date) {
  var of_main = List<Roomful>(), newcomers = List<Roomful>()
  for turn, together in take pairing.pair_up(lodgers, main.stay.beds, main.paid_count(today))
      .rooms() {
    roomful = Roomful { lodgers: together, turn }
    if main.had(roomful) { of_main.push(roomful) } else { newcomers.push(roomful) }
  }

  for roomful in take main.keep(of_main) + in_sheet_order(newcomers) {
    if not main.has_spare_room() {
      fail Refusal(
        "{main.stay.hotel.id} has too few rooms for the night of {night}. "
          + "Ask for more, and raise rooms in hotels.csv"
      )
    }

    main.roomfuls.push(roomful)
  }
}

fn in_sheet_order(take roomfuls: List<Roomful>) -> List<Roomful> {
  roomfuls.sort_by_int(roomful => roomful.rank())
  roomfuls
}

fn Allotment.had(self, roomful: Roomful) -> Bool {
  roomful.lodgers.any(lodger => lodger.party.members().any(member => @guests.has(member.id)))
}

// Keeps the hotel's own guests in its booked rooms, and returns those who are left without one.
// Over the limit, the rooms that they don't need go first, and then the highest numbers.
fn Allotment.keep(edit self, take own: List<Roomful>) -> List<Roomful> {
  var seating = Seating(own, Set.of(@booked))
  seating.waiting = in_sheet_order(replace(edit seating.waiting, []))
  seating.offer(_ => copy @booked)

  @booked.sort_by(room => not seating.rooms.has(room))
  for room in @booked.split_off(@within_limit(@booked.size)) {
    if seating.rooms.swap_remove(room) is some(roomful) { seating.waiting.push(roomful) }
  }

  @booked.sort()
  @roomfuls = seating.rooms.values()
  in_sheet_order(take seating.waiting)
}

fn Allotment.within_limit(self, count: Int) -> Int {
  if @stay.room_limit is some(limit) { min(count, limit) } else { count }
}

fn Allotment.has_spare_room(self) -> Bool {
  not (@stay.room_limit is some(limit) and @roomfuls.size >= limit)
}

// How many rooms cost the same whether they're used or not.
fn Allotment.paid_count(self, today: Date) -> Int {
  if @stay.terms.is_worth_keeping(today) { @within_limit(@booked.size) } else { 0 }
}

// The hotel's rooms, once the night is settled. A wholly paid one is kept even if it's empty.
pub fn Allotment.rooms(take self, today: Date, edit numbering: Numbering) -> Rooms {
  var rooms = numbering.assign(take @roomfuls, Set.of(@booked))
  if @stay.terms.is_worth_keeping(today) {
    for room in @booked {
      if not rooms.has(room) { rooms[room] = [] }
    }
  }

  rooms
}
