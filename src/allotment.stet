// Settles who sleeps at a night's main hotel, and who goes to its overflow hotel.
import time { Date }
import ./itinerary { Stay, Terms, Yuan }
import ./pairing { Lodger, Pairing }
import ./refusal { Refusal }
import ./seating { Numbering, Roomful, Rooms, Seating }
import ./sharing { Party }

// One hotel's rooms on one night.
pub type Allotment {
  pub readonly stay: Stay,
  guests: Set<Text>,             // who had a bed here before this run
  booked: List<Int>,             // the lowest number first
  roomfuls: List<Roomful> = [],  // who sleeps here
}

pub fn Allotment.new(take stay: Stay, before: Rooms) -> Allotment {
  var guests = Set<Text>()
  for _, room in before { guests.extend(room.map(guest => guest.id)) }
  Allotment { stay, guests, booked: before.keys().sorted() }
}

// The hotels that the group may use on one night.
pub data Night { date: Date, main: Allotment, overflow: Allotment? }

pub fn Night.has_hotel(self, id: Str) -> Bool {
  @main.stay.hotel.id == id or @overflow?.stay.hotel.id == id
}

// Chooses the roommates, and gives each roomful to one of the hotels.
pub fn Night.settle(edit self, take lodgers: List<Lodger>, today: Date) {
  var of_main = List<Roomful>(), of_overflow = List<Roomful>()
  var newcomers = List<Roomful>(), displaced = List<Roomful>()
  for turn, together in take @choose_roommates(lodgers, today).rooms() {
    roomful = Roomful { lodgers: together, turn }
    if @main.had(roomful.lodgers) {
      of_main.push(roomful)
    } else if @overflow is some(overflow) and overflow.had(roomful.lodgers) {
      if overflow.fits(roomful.lodgers) {
        of_overflow.push(roomful)
      } else {
        displaced.push(roomful)
      }
    } else {
      newcomers.push(roomful)
    }
  }

  if edit @overflow is some(overflow) { displaced.append(overflow.keep(of_overflow)) }
  for roomful in take @main.keep(of_main) { @place(roomful) }
  for roomful in take in_sheet_order(newcomers) { @place_newcomers(roomful, today) }
  for roomful in take in_sheet_order(displaced) { @place(roomful) }
  @bring_back(today)
}

fn Night.bring_back(edit self, today: Date) {
  edit overflow = @overflow else return
  for roomful in take in_sheet_order(replace(edit overflow.roomfuls, [])) {
    if @main.has_spare_room()
        and is_worth_returning(
          overflow.stay.terms,
          @main.stay.terms,
          @main.has_free_room(),
          today,
        ) {
      @main.roomfuls.push(roomful)
    } else {
      overflow.roomfuls.push(roomful)
    }
  }
}

// Whether overflow guests give up their room for one at the main hotel, which may be `is_booked`
// already, and would otherwise be given up or kept empty.
fn is_worth_returning(overflow: Terms, main: Terms, is_booked: Bool, today: Date) -> Bool {
  // They come back if that's free, and otherwise exactly when the two hotels are paid less in all.
  spec bill_if_they_stay = overflow.price.units
    + if is_booked { main.cancellation_fee(today).units } else { 0 }
  spec bill_if_they_return = overflow.cancellation_fee(today).units + main.price.units
  claim if overflow.cancellation_fee(today) == 0 and not overflow.is_worth_keeping(today) {
    result
  } else {
    result == (bill_if_they_return < bill_if_they_stay)
  }

  // Nobody is moved out of a room that has to be paid for anyway.
  claim if overflow.is_worth_keeping(today) { not result }

  fee = overflow.cancellation_fee(today)
  if fee == 0 and not overflow.is_worth_keeping(today) { return true }
  owed_anyway: Yuan = if is_booked { main.cancellation_fee(today) } else { 0 }
  fee + main.price - owed_anyway < overflow.price
}

// Two strangers who each have a room move together only while more rooms are needed than are wholly
// paid. NOTES.md has the rule, under "Moving together".
fn Night.choose_roommates(self, take lodgers: List<Lodger>, today: Date) -> Pairing {
  // Nobody is left out or placed twice.
  claim every lodger: Lodger {
    result.places_of(lodger) == (old lodgers).count(l => l == lodger)
  }

  paid_at_main = @main.paid_count(today)
  paid_at_overflow = @overflow?.paid_count(today) else 0
  has_paid_rooms = paid_at_main + paid_at_overflow > 0
  var chosen = pairing.pair_up(lodgers, @main.stay.beds, has_paid_rooms)
  if paid_at_overflow == 0 {
    chosen.move_together((_, _) => true, rooms_to_save: chosen.room_count() - paid_at_main)
    return chosen
  }

  // The main hotel's guests move together until its own wholly paid rooms are enough.
  chosen.move_together(
    (a, b) => @main.had_party(a.party) and @main.had_party(b.party),
    rooms_to_save: chosen.rooms().count(room => @needs_main(room)) - paid_at_main,
  )

  // Then anyone does, until the overflow hotel's are enough for those who are left to it.
  left_to_overflow = chosen.room_count() - @rooms_kept_at_main(chosen.rooms(), today)
  chosen.move_together((_, _) => true, rooms_to_save: left_to_overflow - paid_at_overflow)
  chosen
}

// The main hotel keeps a room for each roomful that needs it. Of its other booked rooms, it keeps
// all if they're wholly paid, and otherwise those that newcomers take.
fn Night.rooms_kept_at_main(self, rooms: [List<Lodger>], today: Date) -> Int {
  needed = rooms.count(room => @needs_main(room))
  free = max(@main.booked.size - needed, 0)
  newcomers = rooms.count(room => not @needs_main(room) and @overflow?.had(room) == false)
  kept_too = if @main.stay.terms.is_worth_keeping(today) { free } else { min(free, newcomers) }
  @main.within_limit(needed + kept_too)
}

// An overflow room is of no use to the main hotel's own guests, or to those who don't fit it.
fn Night.needs_main(self, lodgers: [Lodger]) -> Bool {
  @main.had(lodgers) or @overflow?.fits(lodgers) != true
}

// Newcomers take an empty, wholly paid room at either hotel before one is added.
fn Night.place_newcomers(edit self, take roomful: Roomful, today: Date) {
  if not @main.has_free_room()
      and edit @overflow is some(overflow)
      and overflow.roomfuls.size < overflow.paid_count(today)
      and overflow.fits(roomful.lodgers) {
    overflow.roomfuls.push(roomful)
  } else {
    @place(roomful)
  }
}

fn Night.place(edit self, take roomful: Roomful) {
  if @main.has_spare_room() {
    @main.roomfuls.push(roomful)
    return
  }

  full = "{@main.stay.hotel.id} has too few rooms for the night of {@date}"
  edit overflow = @overflow else fail Refusal(
    "{full}. Ask for more and raise rooms in hotels.csv, or add an overflow hotel"
  )
  id = overflow.stay.hotel.id
  if not overflow.has_spare_room() {
    fail Refusal("{full}, and so has {id}. Ask for more and raise rooms in hotels.csv")
  }

  if not overflow.fits(roomful.lodgers) {
    guests = roomful.guests().map(guest => guest.id).join(" + ")
    fail Refusal(
      "{full}, and {guests} don't fit in the {overflow.stay.beds} beds of a room at {id}. "
        + "Ask for another room, or a larger one"
    )
  }

  overflow.roomfuls.push(roomful)
}

fn in_sheet_order(take roomfuls: List<Roomful>) -> List<Roomful> {
  roomfuls.sort_by_int(roomful => roomful.rank())
  roomfuls
}

fn Allotment.had(self, lodgers: [Lodger]) -> Bool {
  lodgers.any(lodger => @had_party(lodger.party))
}

fn Allotment.had_party(self, party: Party) -> Bool {
  @guests.has(party.adult.id) or party.children.any(child => @guests.has(child.id))
}

// Keeps the hotel's own guests in its booked rooms, and returns those who are left without one.
// Over the limit, the rooms that they don't need go first, and then the highest numbers.
fn Allotment.keep(edit self, take own: List<Roomful>) -> List<Roomful> {
  var seating = Seating(own, @stay.hotel.id, Set.of(@booked))
  seating.waiting = in_sheet_order(replace(edit seating.waiting, []))
  seating.offer(_ => copy @booked)

  @booked.sort_by(room => not seating.rooms.has(room))
  for room in @booked.split_off(@within_limit(@booked.size)) {
    if seating.rooms.swap_remove(room) is some(roomful) { seating.waiting.push(roomful) }
  }

  @booked.sort()
  @roomfuls = seating.rooms.values()
  in_sheet_order(take seating.waiting)
}

fn Allotment.within_limit(self, count: Int) -> Int {
  if @stay.room_limit is some(limit) { min(count, limit) } else { count }
}

fn Allotment.fits(self, lodgers: [Lodger]) -> Bool {
  lodgers.sum(lodger => 1 + lodger.party.children.size) <= @stay.beds
}

// A booked room has nobody in it so far.
fn Allotment.has_free_room(self) -> Bool { @roomfuls.size < @booked.size }

// There's a free room, or one can be added.
fn Allotment.has_spare_room(self) -> Bool {
  not (@stay.room_limit is some(limit) and @roomfuls.size >= limit)
}

// How many rooms cost the same whether they're used or not.
fn Allotment.paid_count(self, today: Date) -> Int {
  if @stay.terms.is_worth_keeping(today) { @within_limit(@booked.size) } else { 0 }
}

// The hotel's rooms, once the night is settled. A wholly paid one is kept even if it's empty.
pub fn Allotment.rooms(take self, today: Date, edit numbering: Numbering) -> Rooms {
  var rooms = numbering.assign(take @roomfuls, @stay.hotel.id, Set.of(@booked))
  if @stay.terms.is_worth_keeping(today) {
    for room in @booked {
      if not rooms.has(room) { rooms[room] = [] }
    }
  }

  rooms
}
