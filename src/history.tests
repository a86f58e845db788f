// Changes a small group and its hotels at random, run after run, and checks what each run does.
import json
import random
import sim
import ./fixtures { april, group_of, march, short_tour, tour_of }
import ./itinerary { Stay, Terms }
import ./letters
import ./lists { Guest }
import ./travelers { Traveler }

// One traveler as `group_of` takes them, with none, one or two children.
fn draw_party(edit rng: random.Rng, number: Int) -> List<Text> {
  id = "t{number}"
  family = ["F{number + 1}", "F{number + 1}", "B1", "B2"][rng.below(4)]
  wishes = match rng.below(8) {
    0 => "sharing=single"
    1 => "sharing=known"
    2 | 3 => "sharing=anyone roommate=t{number ^ 1}"
    else => "sharing=anyone"
  }

  dates =
    ["", "", "", "arrives=2027-04-02", "departs=2027-04-02", "departs=2027-04-04"][rng.below(6)]
  var party: List<Text> = ["{id} {["M", "F"][rng.below(2)]} family={family} {wishes} {dates}"]
  for child in 0..[0, 0, 0, 0, 0, 0, 1, 2][rng.below(8)] {
    party.push("{id}c{child} F family={family} own_adult={id} {dates}")
  }

  party
}

// A row of hotels.csv. `check_out` is a day in April, and `free_until` one in March. `overflow` has
// at most one row, which is for the same nights.
data Booking {
  hotel: Text,
  check_out: Int,
  beds: Int,
  price: Text,
  free_until: Int,
  late_fee: Int,
  rooms: Text = "",
  overflow: List<Booking> = [],
}

// Four nights, in which the group comes back to its first hotel.
fn first_bookings() -> List<Booking> {
  xian = Booking {
    hotel: "xian",
    check_out: 3,
    beds: 3,
    price: "400",
    free_until: 8,
    late_fee: 100,
  }

  [
    xian,
    Booking { hotel: "dali", check_out: 4, beds: 4, price: "300", free_until: 12, late_fee: 40 },
    Booking { ..xian, check_out: 5, price: "500", free_until: 20 },
  ]
}

// A booking that's left with no night is dropped.
fn tour_from(bookings: [Booking], name: Str = "Hotel") -> Itinerary {
  var rows = List<Text>(), check_in = 1
  for row in bookings {
    if row.check_out <= check_in { continue }
    dates = "{april(check_in)},{april(row.check_out)}"
    rows.push("{row.cells(name, dates)},")
    for other in row.overflow.filter(other => other.hotel != row.hotel) {
      rows.insert(0, "{other.cells(name, dates)},{row.hotel}")
    }

    check_in = row.check_out
  }

  tour_of(rows)
}

fn Booking.cells(self, name: Str, dates: Str) -> Text {
  "{@hotel},{name},{name} 1,{dates},{@beds},{@price},{march(@free_until)},{@late_fee},{@rooms}"
}

fn long_tour() -> Itinerary { tour_from(first_bookings()) }

fn change_booking(edit rng: random.Rng, edit bookings: List<Booking>) {
  at = rng.below(3)
  edit booking = bookings[at]
  match rng.below(6) {
    0 => booking.price = ["0", "0.01", "333.33", "400", "650"][rng.below(5)]
    1 => booking.free_until = 1 + rng.below(31)
    2 => booking.late_fee = [0, 35, 99, 100][rng.below(4)]
    3 => booking.beds = 2 + rng.below(3)
    4 => booking.hotel = ["xian", "dali", "lugu"][rng.below(3)]
    else => booking.check_out = if at == 2 { 4 + rng.below(2) } else { 2 + rng.below(3) }
  }
}

// Changes a limit, or gives a booking another overflow hotel or none.
fn change_limit(edit rng: random.Rng, edit booking: Booking) {
  limit = if rng.below(6) == 0 { "" } else { "{rng.below(7)}" }
  if rng.below(8) == 0 or booking.overflow.is_empty() {
    booking.overflow = [
      Booking {
        ..booking,
        hotel: ["lake", "lake", "dali", "xian"][rng.below(4)],
        beds: [2, 4, 4][rng.below(3)],
        price: ["0", "300", "400", "900"][rng.below(4)],
        free_until: 1 + rng.below(20),
        late_fee: [0, 35, 100, 100][rng.below(4)],
        rooms: "",
        overflow: [],
      },
    ]
    booking.rooms = limit
  } else if rng.below(12) == 0 {
    booking.overflow = []
  } else if rng.below(4) == 0 {
    booking.overflow[0].rooms = limit
  } else {
    booking.rooms = limit
  }
}

// Without limits, this is the one reason for which a run on valid sheets may be refused.
fn is_crowded(tour: Itinerary, group: Group, today: Date) -> Bool {
  tour.stays.any(stay => stay.nights().any(night => {
    night >= today and group.any((id, _) => {
      group.count((_, child) => child.role == :child(id) and child.stays_on(night)) >= stay.beds
    })
  }))
}

type Run {
  before: History,
  after: History,
  bookings: List<Booking>,
  tour: Itinerary,
  group: Group,
  today: Date,
}

// Returns the runs that weren't refused. The last ones are made after the tour has begun.
fn random_runs(seed: u64, hotels_change: Bool, has_limits: Bool = false) -> List<Run> {
  var rng = random.new(seed), history = History(), runs = List<Run>()
  var parties = List.filled_by(10, number => draw_party(edit rng, number))
  var bookings = first_bookings()
  for today in (march(1).through(april(4))).filter(day => day.day % 3 == 1) {
    tour = tour_from(bookings)
    group = group_of(parties.join([]), tour)
    if is_crowded(tour, group, today) {
      expect history.amended(tour, group, today) fails Refusal { .. }
      for edit booking in bookings { booking.beds = max(booking.beds, 3) }
    } else if unless_full(history, tour, group, today) is some(after) {
      runs.push(Run { before: history, after, bookings, tour, group, today })
      history = after
    } else {
      expect has_limits
      for edit booking in bookings {
        if edit booking.overflow is [other] {
          other = Booking { ..other, beds: 4, rooms: "" }
        } else {
          booking.rooms = ""
        }
      }
    }

    if has_limits { change_limit(edit rng, edit bookings[rng.below(3)]) }

    for _ in 0..=rng.below(3) {
      number = rng.below(10)
      parties[number] = if rng.below(2) == 0 { [] } else { draw_party(edit rng, number) }
    }

    if hotels_change {
      for _ in 0..rng.below(3) { change_booking(edit rng, edit bookings) }
    }
  }

  runs
}

fn unless_full(history: History, tour: Itinerary, group: Group, today: Date) -> History? {
  history.amended(tour, group, today) catch e {
    expect e.message.contains("has too few rooms")
    return none
  }
}

fn rooms_at(history: History, hotel: Str, night: Date) -> List<List<Guest>> {
  its = history.accounts.get(hotel) else return []
  its.current_list().filter_map((place, guests) => if place.night == night { guests } else { none })
}

fn rooms_on(history: History, night: Date) -> List<List<Guest>> {
  history.accounts.keys().flat_map(hotel => rooms_at(history, hotel, night))
}

fn fee_in_fen(terms: Terms) -> Int { (terms.price.units * terms.late_fee + 50) / 100 }

fn takes_strangers(traveler: Traveler) -> Bool {
  traveler.role is :adult(wishes) and wishes.sharing == :anyone
}

// True if nothing has changed about this adult or their children, whose ids begin with theirs.
fn is_unchanged(id: Str, was: Group, now: Group) -> Bool {
  was.filter((key, _) => key.starts_with(id)) == now.filter((key, _) => key.starts_with(id))
}

test "a run with nothing new writes nothing, however the sheet is sorted" (
  seed: u64,
  hotels_change: Bool,
  has_limits: Bool,
) {
  for run in random_runs(seed, hotels_change, has_limits) {
    reversed = Map.of(run.group.values().reversed(), traveler => (traveler.id, traveler))
    expect run.after.amended(run.tour, reversed, run.today) == run.after
  }
}

fn letters_of(history: History) -> List<(Text, List<Letter>, Size)> {
  history.accounts.map((hotel, its) => (copy hotel, copy its.letters, its.confirmed_count))
}

test "neither a later day nor a hotel's new name causes a letter" (
  seed: u64,
  hotels_change: Bool,
  has_limits: Bool,
) {
  for run in random_runs(seed, hotels_change, has_limits) {
    renamed = tour_from(run.bookings, name: "Renamed")
    later = run.today.plus_days(Sim.below(35)) else panic("it's 2027")
    expect letters_of(run.after.amended(renamed, run.group, later)) == letters_of(run.after)
  }
}

test "roommates who stay together keep their room, which has at most two adults" (
  seed: u64,
  hotels_change: Bool,
  has_limits: Bool,
) {
  for run in random_runs(seed, hotels_change, has_limits) {
    before = run.before.current_lists()
    for hotel, list in run.after.current_lists() {
      expect list.values().all(guests => guests.count(guest => not guest.is_child) <= 2)
      for place, guests in before.get(hotel) else Map() {
        if not guests.is_empty() and rooms_at(run.after, hotel, place.night).has(guests) {
          expect list.get(place) == guests
        }
      }
    }
  }
}

test "each letter reads the same after later runs, and after the history is saved and read" (
  seed: u64,
  hotels_change: Bool,
  has_limits: Bool,
) {
  runs = random_runs(seed, hotels_change, has_limits)
  last = runs.last() else panic("the first run isn't refused")
  loaded = json.decode_saved<History>(json.encode(last.after))
  expect loaded == last.after
  for run in runs {
    for hotel, its in run.after.accounts {
      for number in run.before.letter_count(hotel)..its.letters.size {
        expect letters.text(loaded.account(hotel).letters, number)
          == letters.text(its.letters, number)
      }
    }
  }
}

test "roommates part only for a change of their own, for family or for a chosen roommate" (
  seed: u64,
  hotels_change: Bool,
  has_limits: Bool,
) {
  runs = random_runs(seed, hotels_change, has_limits)
  for at in 1..runs.size {
    (was, run) = (runs[at - 1].group, runs[at])
    for night in run.tour.stays
        .flat_map(stay => stay.nights())
        .filter(night => night >= run.today) {
      rooms = rooms_on(run.after, night).map(room => room.filter(guest => not guest.is_child))
      for room in rooms_on(run.before, night) {
        [a, b] = room.filter(guest => not guest.is_child) else continue
        if not is_unchanged(a.id, was, run.group) or not is_unchanged(b.id, was, run.group) {
          continue
        }

        // Relatives who no longer fit in one room have to part.
        if run.tour.stays.any(stay => stay.nights().has(night) and room.size > stay.beds) {
          continue
        }

        expect rooms.has([a, b]) or rooms.any(adults => {
          [c, d] = adults else return false
          (first, second) = (run.group.get(c.id), run.group.get(d.id))
          is_closer = first?.family == second?.family
            or (first?.roommate() == d.id and second?.roommate() == c.id)
          is_closer and (adults.has(a) or adults.has(b))
        })
      }
    }
  }
}

test "no room is paid for needlessly, or given up for nothing" (seed: u64, hotels_change: Bool) {
  for run in random_runs(seed, hotels_change) {
    for stay in run.tour.stays {
      for night in stay.nights().filter(night => night >= run.today) {
        before = rooms_at(run.before, stay.hotel.id, night)
        after = rooms_at(run.after, stay.hotel.id, night)
        is_paid =
          run.today > stay.terms.free_until and fee_in_fen(stay.terms) == stay.terms.price.units
        if is_paid { expect after.size >= before.size }
        if is_paid and after.size == before.size { continue }

        // Otherwise no room is empty, and no two who are alone would share.
        expect after.all(room => room.size > 0)
        alone =
          after.filter_map(room => if room is [guest] { run.group.get(guest.id) } else { none })
        for sex in lists.Sex.all {
          expect alone.count(traveler => traveler.sex == sex and takes_strangers(traveler)) <= 1
        }
      }
    }
  }
}

// The hotels bill for each room and for each late cancellation. The travelers have paid for half a
// room each, or a whole one if it's a single, and the extra beds are their own affair.
test "the extra cost is what the hotels bill beyond what the travelers paid" (
  seed: u64,
  hotels_change: Bool,
  has_limits: Bool,
) {
  var fees = 0, shortfalls = Map<(Text, Date), Int>(), last_terms = Map<(Text, Date), Terms>()
  for run in random_runs(seed, hotels_change, has_limits) {
    for stay in run.tour.rows() {
      for night in stay.nights() { last_terms[(stay.hotel.id, night)] = stay.terms }
    }

    for (hotel, night), terms in last_terms {
      if night < run.today { continue }
      (before, after) = (rooms_at(run.before, hotel, night), rooms_at(run.after, hotel, night))
      row = run.tour.rows().filter(stay => stay.hotel.id == hotel and stay.nights().has(night))
      held = min(before.size, row.first()?.room_limit else before.size)
      if run.today > terms.free_until and after.size < held {
        fees += (held - after.size) * fee_in_fen(terms)
      }

      // The travelers paid the main hotel's price, and a cheaper room is taken at its own.
      main = run.tour.stays.first_where(stay => stay.nights().has(night))
      paid_price = min(terms.price.units, (main?.terms else terms).price.units)
      shortfalls[(hotel, night)] = after.sum(room => {
        halves_paid = room.sum(guest => {
          role = run.group.get(guest.id)?.role
          if role is some(:adult(wishes)) and wishes.sharing == :single { 2 } else { 1 }
        })

        terms.price.units - paid_price * min(halves_paid, 2) / 2
      })
    }

    expect costs.total(run.after.extra_costs).units == fees + shortfalls.values().sum()
  }
}

fn late_fees_in_fen(history: History, hotel: Str) -> Int {
  history.extra_costs
    .filter(cost => cost.hotel == hotel and cost.reason is :late_cancellation)
    .sum(cost => cost.amount.units)
}

test "a letter that cancels rooms says what its run adds to that hotel's late fees" (
  seed: u64,
  hotels_change: Bool,
  has_limits: Bool,
) {
  for run in random_runs(seed, hotels_change, has_limits) {
    for hotel, its in run.after.accounts {
      added = late_fees_in_fen(run.after, hotel) - late_fees_in_fen(run.before, hotel)
      number = run.before.letter_count(hotel)
      text = if number < its.letters.size { letters.text(its.letters, number) } else { "" }
      if not text.contains("\nCANCEL ") {
        expect added == 0 and not text.contains("fee")
        continue
      }

      amount = "{(added / 100).with_commas()}.{(added % 100).zero_pad(2)}"
      line = if added == 0 {
        "This amendment carries no cancellation fee."
      } else {
        "The cancellation fee for this amendment is {amount} yuan."
      }

      expect text.contains("\n\n{line}\nThe whole list has ")
    }
  }
}

// One hotel's rooms on one night, before and after a run.
data Side {
  stay: Stay,
  before: List<List<Guest>>,
  after: List<List<Guest>>,
  fee: Int,
  is_paid: Bool,
}

fn Run.side(self, stay: Stay, night: Date) -> Side {
  is_late = @today > stay.terms.free_until
  fee = if is_late { fee_in_fen(stay.terms) } else { 0 }
  Side {
    stay,
    before: rooms_at(@before, stay.hotel.id, night),
    after: rooms_at(@after, stay.hotel.id, night),
    fee,
    is_paid: is_late and fee == stay.terms.price.units,
  }
}

// The booked rooms that the hotel hasn't taken back.
fn Side.held(self) -> Int { min(@before.size, @stay.room_limit else @before.size) }
fn Side.used(self) -> Int { @after.count(room => room.size > 0) }
fn Side.has_spare(self) -> Bool { @stay.room_limit != @used() }

fn Side.bill(self, used: Int) -> Int {
  used * @stay.terms.price.units + max(@held() - used, 0) * @fee
}

fn Side.had(self, room: [Guest]) -> Bool {
  @before.any(was => was.any(guest => room.any(other => other.id == guest.id)))
}

// Checks each night that has an overflow hotel, given its main hotel's side and then that one's.
fn for_overflow_nights(seed: u64, hotels_change: Bool, check: fn(Run, Side, Side)) {
  for run in random_runs(seed, hotels_change, has_limits: true) {
    for overflow in run.tour.overflows {
      for night in overflow.nights().filter(night => night >= run.today) {
        main = run.tour.stays.first_where(stay => stay.nights().has(night)) else panic("it has one")
        check(run, run.side(main, night), run.side(overflow, night))
      }
    }
  }
}

test "a guest leaves the main hotel only if it's full of its own guests" (
  seed: u64,
  hotels_change: Bool,
) {
  for_overflow_nights(seed, hotels_change, (_, main, overflow) => {
    if overflow.after.any(room => main.had(room)) {
      expect not main.has_spare() and main.after.all(room => main.had(room))
    }
  })
}

test "guests are at the overflow hotel only for want of a room, or to save money" (
  seed: u64,
  hotels_change: Bool,
) {
  for_overflow_nights(seed, hotels_change, (_, main, overflow) => {
    if overflow.used() > 0 and main.has_spare() {
      expect overflow.fee > 0 or overflow.is_paid
      expect main.bill(main.used()) + overflow.bill(overflow.used())
        <= main.bill(main.used() + 1) + overflow.bill(overflow.used() - 1)
    }

    // Nobody has come back at a loss, from a room that they could have kept.
    has_returned = main.after.any(room => {
      overflow.had(room) and not main.had(room) and room.size <= overflow.stay.beds
    })

    if has_returned
        and overflow.used() < overflow.held()
        and (overflow.fee > 0 or overflow.is_paid) {
      expect main.bill(main.used()) + overflow.bill(overflow.used())
        < main.bill(main.used() - 1) + overflow.bill(overflow.used() + 1)
    }
  })
}

test "neither hotel has a room that's paid for needlessly, or given up for nothing" (
  seed: u64,
  hotels_change: Bool,
) {
  for_overflow_nights(seed, hotels_change, (run, main, overflow) => {
    var alone = List<Guest>()
    for side in [main, overflow] {
      if side.is_paid { expect side.after.size >= side.held() }
      if side.is_paid and side.after.size == side.held() { continue }

      // Otherwise no room is empty, and no two who are alone would share.
      expect side.used() == side.after.size
      alone.append(side.after.filter_map(room => if room is [guest] { guest } else { none }))
    }

    willing = alone.filter_map(guest => run.group.get(guest.id)).filter(one => takes_strangers(one))
    for sex in lists.Sex.all { expect willing.count(traveler => traveler.sex == sex) <= 1 }
  })
}

test "a hotel that's dropped late is owed its fee, on the terms that it had" {
  group = group_of(["a F sharing=single"])
  first = History().amended(short_tour(late_fee: 30), group, march(1))
  elsewhere = tour_of(["dali,Dali,G2,2027-04-01,2027-04-03,2,300,2027-03-20,100"])
  expect costs.total(first.amended(elsewhere, group, march(20)).extra_costs) == 0
  expect costs.total(first.amended(elsewhere, group, march(21)).extra_costs) == 240
}

test "a hotel with no guests gets no list, and can't confirm one" {
  var history = History().amended(long_tour(), group_of(["a F departs=2027-04-02"]), march(1))
  expect history.accounts.keys() == ["xian"]
  expect history.confirm("dali", 0) fails Refusal { message: "no list has been written for dali" }
}

// Xian's first two nights are free to cancel until 8 March, and its last until the 20th.
test "a hotel has to confirm by the earliest deadline of a room that was canceled in time" {
  (day, deadline) =
    each((7, some(march(8))), (8, march(8)), (9, march(20)), (20, march(20)), (21, none))
  history = History()
    .amended(long_tour(), group_of(["a F"], long_tour()), march(1))
    .amended(long_tour(), group_of([]), march(day))
  expect history.confirmation_deadline("xian") == deadline
}

test "a deadline counts until the letter that cancels its room is confirmed" {
  var history = History()
  for person in ["a F", "a F arrives=2027-04-03", "a F arrives=2027-04-03 departs=2027-04-04"] {
    history = history.amended(long_tour(), group_of([person], long_tour()), march(1))
  }

  (number, deadline) = each((0, some(march(8))), (1, march(20)), (2, none))
  history.confirm("xian", number)
  expect history.confirmation_deadline("xian") == deadline
}

test "a room that's canceled late sets no deadline" {
  tour = short_tour(late_fee: 50)
  history =
    History().amended(tour, group_of(["a F"]), march(1)).amended(tour, group_of([]), march(21))
  expect history.confirmation_deadline("xian") is none
}
