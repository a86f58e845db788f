// Where the group sleeps each night, and on what terms, as hotels.csv gives it.
import time { Date }
import ./refusal { Refusal }
import ./sheet { Row }

pub type Yuan = Decimal(2)
pub type Price = Yuan where 0 <= it <= 1_000_000_000
pub type Percent = Int where 0 <= it <= 100

// `price` is for one room and one night. A room can be given up at no charge until the end of the
// day `free_until`, and for `late_fee` percent of its price after that.
pub data Terms { price: Price, free_until: Date, late_fee: Percent }

// What it costs to give up one room for one night.
pub fn Terms.cancellation_fee(self, today: Date) -> Yuan {
  claim if today <= @free_until { result == 0 }

  // After the deadline it's the agreed share of the price, to the nearest fen.
  claim if today > @free_until { -50 < 100 * result.units - @price.units * @late_fee <= 50 }
  claim 0 <= result <= @price

  if today <= @free_until { return 0 }
  price: Yuan = @price
  price.mul_div(@late_fee, 100, :half_up) else never
}

// A room that has to be paid for in full is worth keeping, since someone may yet join.
pub fn Terms.is_worth_keeping(self, today: Date) -> Bool {
  // An empty room is never kept if giving it up would be cheaper, or while that's still free.
  claim if result { today > @free_until and @cancellation_fee(today) == @price }

  // A room is never given up late for nothing.
  claim if not result and today > @free_until { @cancellation_fee(today) < @price }

  today > @free_until and @cancellation_fee(today) >= @price
}

// `reference` is what the hotel calls the group's booking.
pub data Hotel { id: Text, name: Text, reference: Text }

pub data Stay {
  hotel: Hotel,
  check_in: Date,
  check_out: Date,
  beds: Int,         // the most that one room can have, counting extra beds for children
  room_limit: Int?,  // the most rooms that the hotel has for us on each night
  terms: Terms,
}

pub type Itinerary {
  pub readonly stays: List<Stay>,  // at the main hotels, in order
  // at those that take the guests for whom a main one has no room
  pub readonly overflows: List<Stay>,
} where stays.size > 0
  // Each stay begins on the day that the one before it ends, and no night is in two of them.
  claim every at in 1..@stays.size { @stays[at - 1].check_out == @stays[at].check_in }
  claim every later, stay in @stays {
    every at in 0..later { @stays[at].check_out <= stay.check_in }
  }

  // No row books more than 30 nights.
  claim every stay in @stays + @overflows {
    stay.check_out.day_number() - stay.check_in.day_number() <= 30
  }

  // A night has at most one overflow hotel, which isn't its main one.
  claim every later, overflow in @overflows {
    every at in 0..later { not @overflows[at].overlaps(overflow) }
  }

  claim every overflow in @overflows {
    every stay in @stays {
      not stay.overlaps(overflow) or stay.hotel.id != overflow.hotel.id
    }
  }

pub fn Itinerary.start(self) -> Date { @stays[0].check_in }
pub fn Itinerary.end(self) -> Date { @stays[@stays.size - 1].check_out }

// Every row of the sheet, whether it's a main hotel's or an overflow hotel's.
pub fn Itinerary.rows(self) -> List<Stay> { @stays + @overflows }

pub fn Itinerary.hotel(self, id: Str) -> Hotel? {
  claim (result is none) == every stay in @rows() { stay.hotel.id != id }
  claim if result is some(hotel) {
    hotel.id == id and any stay in @rows() { stay.hotel == hotel }
  }

  @first_row(stay => stay.hotel.id == id)?.hotel
}

// The row that has this hotel on this night.
pub fn Itinerary.stay_at(self, hotel: Str, night: Date) -> read Stay? {
  claim (result is none)
    == every stay in @rows() { not (stay.hotel.id == hotel and stay.has(night)) }
  claim if result is some(found) {
    found.hotel.id == hotel and found.has(night) and @rows().has(found)
  }

  @first_row(stay => stay.hotel.id == hotel and stay.has(night))
}

pub fn Itinerary.overflow_on(self, night: Date) -> read Stay? {
  @overflows.first_where(stay => stay.has(night))
}

// The night's main stay, if `hotel` is its overflow hotel.
pub fn Itinerary.main_for(self, hotel: Str, night: Date) -> read Stay? {
  claim (result is not none)
    == ((any stay in @overflows { stay.hotel.id == hotel and stay.has(night) })
      and any stay in @stays { stay.has(night) })
  claim if result is some(main) { @stays.has(main) and main.has(night) }

  if @overflow_on(night)?.hotel.id != hotel { return none }
  @stays.first_where(stay => stay.has(night))
}

fn Itinerary.first_row(self, is_wanted: fn(Stay) -> Bool) -> read Stay? {
  @stays.first_where(is_wanted) else @overflows.first_where(is_wanted)
}

pub fn Stay.has(self, night: Date) -> Bool { @check_in <= night < @check_out }

pub fn Stay.overlaps(self, other: Stay) -> Bool {
  @check_in < other.check_out and other.check_in < @check_out
}

pub fn Stay.nights(self) -> List<Date> {
  claim every night: Date { result.has(night) == (@check_in <= night < @check_out) }

  @check_in.through(@check_out).filter(night => night < @check_out)
}

pub fn parse(contents: [u8]) -> Itinerary {
  rows = sheet.read(
    "hotels.csv",
    contents,
    ["id", "name", "reference", "check_in", "check_out", "beds", "price", "free_until", "late_fee"],
    optional: ["rooms", "overflow_for"],
  )

  var stays = List<Stay>(), hotels = Map<Text, Hotel>()
  for row in rows {
    invariant every later, each in stays {
      each.check_in < each.check_out
        and every at in 0..later { stays[at].check_out <= each.check_in }
    }

    stay = parse_stay(row)
    is_main = main_id_of(row, stay) is none
    if is_main and stays.last() is some(previous) and previous.check_out != stay.check_in {
      fail row.problem("check_in must be {previous.check_out}, when the stay above it ends")
    }

    if hotels.get_or_insert(stay.hotel.id, stay.hotel) != stay.hotel {
      fail row.problem("{stay.hotel.id} has another name or reference above")
    }

    if is_main { stays.push(stay) }
  }

  overflows = parse_overflows(rows, stays)
  if stays.is_empty() { fail Refusal("hotels.csv lists no hotel") }
  Itinerary { stays, overflows }
}

// `stays` leave no night out, from the first to the last.
fn parse_overflows(rows: [Row], stays: [Stay]) -> List<Stay> {
  claim if succeeds {
    every later, overflow in result {
      (every at in 0..later { not result[at].overlaps(overflow) }) and every stay in stays {
        not stay.overlaps(overflow) or stay.hotel.id != overflow.hotel.id
      }
    }
  }

  var overflows = List<Stay>()
  for row in rows {
    overflow = parse_stay(row)
    main_id = main_id_of(row, overflow) else continue
    is_at_main = stays.any(stay => stay.check_in <= overflow.check_in)
      and stays.any(stay => overflow.check_out <= stay.check_out)
      and stays.all(stay => not stay.overlaps(overflow) or stay.hotel.id == main_id)
    if not is_at_main {
      fail row.problem(
        "overflow_for is {main_id}, but not all of this row's nights are spent there"
      )
    }

    if overflows.any(other => other.overlaps(overflow)) {
      fail row.problem("a row above already has overflow_for {main_id} on one of these nights")
    }

    overflows.push(overflow)
  }

  overflows
}

// Returns none for a main hotel's row.
fn main_id_of(row: Row, stay: Stay) -> Text? {
  claim if succeeds { result != stay.hotel.id }

  id = try row.optional("overflow_for")
  if id == stay.hotel.id { fail row.problem("overflow_for must be another hotel's id") }
  id
}

// The id goes in file names, and some disks don't tell upper case from lower.
pub fn is_hotel_id(id: Str) -> Bool {
  1 <= id.size <= 64 and id.bytes.all(c => c is 'a'..='z' | '0'..='9' | '_')
}

// A row with more is likely to have a wrong year.
const max_nights = 30

fn parse_stay(row: Row) -> Stay {
  claim if succeeds { result.check_in < result.check_out }

  id = row.text("id")
  if not is_hotel_id(id) {
    fail row.problem("id must be at most 64 lower-case letters, digits and underscores")
  }

  check_in = row.date("check_in")
  check_out = row.date("check_out")
  if check_out <= check_in { fail row.problem("check_out must be after check_in") }
  nights = check_out.day_number() - check_in.day_number()
  if nights > max_nights {
    fail row.problem(
      "this row has {nights} nights, and the limit is {max_nights}. "
        + "Check its dates. A longer stay can be written as several rows"
    )
  }

  Stay {
    hotel: Hotel { id, name: row.text("name"), reference: row.text("reference") },
    check_in,
    check_out,
    beds: row.integer("beds", 2, 99),
    room_limit: row.optional_count("rooms"),
    terms: parse_terms(row),
  }
}

fn parse_terms(row: Row) -> Terms {
  price = parse_price(row.text("price"))
    else fail row.problem("price must be an amount such as 480.50, from 0 to a billion")

  Terms { price, free_until: row.date("free_until"), late_fee: row.integer("late_fee", 0, 100) }
}

fn parse_price(text: Str) -> Price? { Price.of(try Yuan.read(text)) }
