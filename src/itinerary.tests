import server/scenarios { CommandResult, run_command }
import ./fixtures { april, hotels_csv, may, tour_of }
import ./scenes {
  HotelRow, dali, inn, is_refused, saved_files, set_hotels, set_traveler_rows, with_no_files,
  with_tour, xian,
}

const xian_row = "xian,西安宾馆,G1,2027-04-01,2027-04-03,3,480.5,2027-03-20,50"

fn refusal(contents: [u8]) -> Text {
  _ = parse(contents) catch e { return e.message }
  "accepted"
}

test "reads a sheet as Excel saves it, with a hotel that's visited twice" {
  itinerary = parse(
    "\u{feff}ID, Name ,reference,check_in,check_out,beds,price,free_until,late_fee,phone\r\n"
      + "xian,\u{3000}西安宾馆 ,G1,2027/4/1,2027/4/3,3,480.5,2027/4/1,50,123\r\n"
      + ",,,,,,,,,\r\n"
      + "xian,西安宾馆,G1,2027/4/3,2027/4/4,2,500,2027/4/2,100,123\r\n"
  )

  expect (itinerary.start(), itinerary.end()) == (april(1), april(4))
  expect itinerary.stays[0].hotel == Hotel { id: "xian", name: "西安宾馆", reference: "G1" }
  expect itinerary.stays[0].terms == Terms { price: 480.50, free_until: april(1), late_fee: 50 }
  expect itinerary.stays[0].nights() == [april(1), april(2)]
}

test "a night with no hotel, or with two, is refused" {
  day = each(2, 4)
  expect refusal(hotels_csv([xian_row, "dali,Dali,G1,{april(day)},2027-04-05,2,1,2027-03-20,0"]))
    == "hotels.csv, line 3: check_in must be 2027-04-03, when the stay above it ends"
}

test "one id can't stand for two hotels" {
  expect refusal(hotels_csv([xian_row, "xian,Other,G1,2027-04-03,2027-04-05,2,1,2027-03-20,0"]))
    == "hotels.csv, line 3: xian has another name or reference above"
}

test "a bad cell is refused with its line" {
  (good, bad, message) = each(
    ("xian", "../x", "id must be at most 64 lower-case letters, digits and underscores"),
    ("G1", "", "reference is blank"),
    ("G1", "\"G\n1\"", "reference has a line break or another control character"),
    ("2027-04-03", "2027-04-01", "check_out must be after check_in"),
    ("2027-03-20", "20 March", "free_until must be a date such as 2027-04-01"),
    (",3,", ",1,", "beds must be a whole number from 2 to 99"),
    (",50", ",101", "late_fee must be a whole number from 0 to 100"),
    ("480.5", "-1", "price must be an amount such as 480.50, from 0 to a billion"),
    ("480.5", "0.001", "price must be an amount such as 480.50, from 0 to a billion"),
  )

  expect refusal(hotels_csv([xian_row.replace(good, bad)])) == "hotels.csv, line 2: {message}"
}

test "a bad file is refused" {
  expect refusal(hotels_csv([])) == "hotels.csv lists no hotel"
  expect refusal("id,nmae\n") == "hotels.csv has no column named name"
  expect refusal([0xce, 0xf7]) == `hotels.csv isn't UTF-8. Save it as "CSV UTF-8"`
  expect refusal(hotels_csv(["a,b"])).starts_with("hotels.csv: ")
}

test "the deadline's own day is still free" {
  terms = Terms { price: 333.33, free_until: april(1), late_fee: 50 }
  expect terms.cancellation_fee(april(1)) == 0
  expect terms.cancellation_fee(april(2)) == 166.67
  expect not terms.is_worth_keeping(april(2))
  expect Terms { ..terms, late_fee: 100 }.is_worth_keeping(april(2))
}

test "rooms is a whole number from 0, or blank or missing for no limit" {
  expect parse(hotels_csv([xian_row])).stays[0].room_limit is none
  (cell, limit) = each(("", none), ("0", some(0)), (" 1000000 ", 1_000_000))
  expect tour_of(["{xian_row},{cell},"]).stays[0].room_limit == limit
  expect refusal(hotels_csv(["{xian_row},{each("-1", "2.5", "many")},"]))
    == "hotels.csv, line 2: rooms must be a whole number from 0, or blank"
  expect refusal(hotels_csv(["{xian_row},,"]).replace("overflow_for", "Rooms"))
    == "hotels.csv has two columns named rooms"
}

// A row from one day to another. Day 1 is 1 April, and day 31 is 1 May.
fn row(id: Str, check_in: Int, check_out: Int, overflow_for: Str = "") -> Text {
  dates = [check_in, check_out].map(day => "{april(1).plus_days(day - 1) else panic("it's 2027")}")
  "{id},{id},G1,{dates.join(",")},2,400,2027-03-20,50,,{overflow_for}"
}

// Dali has the nights of 2, 3 and 5 April, and Shaxi has the one between.
fn main_rows() -> List<Text> {
  [row("dali", 2, 3), row("dali", 3, 4), row("shaxi", 4, 5), row("dali", 5, 6)]
}

test "an overflow row may stand anywhere, span two stays, and be a main hotel on another night" {
  var rows = main_rows()
  rows.insert(each(0..5), row("shaxi", 2, 4, overflow_for: "dali"))
  tour = parse(hotels_csv(rows + [row("lake", 4, 5, "shaxi"), row("lake", 5, 6, "dali")]))
  expect tour.stays == parse(hotels_csv(main_rows())).stays
  expect tour.overflows.map(stay => stay.hotel.id) == ["shaxi", "lake", "lake"]
  expect tour.hotel("lake")?.name == "lake"
  expect tour.stay_at("shaxi", april(3))?.check_in == april(2)
}

test "an overflow row is refused unless each of its nights is spent at its main hotel" {
  (check_in, check_out, main) = each(
    (1, 3, "dali"),
    (5, 7, "dali"),
    (7, 8, "dali"),
    (3, 6, "dali"),
    (2, 3, "shaxi"),
    (2, 3, "lugu"),
  )
  lake = row("lake", check_in, check_out, main)
  expect refusal(hotels_csv([lake] + each(main_rows(), [])))
    == "hotels.csv, line 2: overflow_for is {main}, but not all of this row's nights are spent there"
}

test "an overflow row is refused for itself, for another one, or as a night's second" {
  rows = main_rows() + [row("lake", 2, 4, "dali")]
  expect refusal(hotels_csv(rows + [row("dali", 5, 6, "dali").replace("G1", each("G1", "G2"))]))
    == "hotels.csv, line 7: overflow_for must be another hotel's id"
  expect refusal(hotels_csv(rows + [row("hill", 2, 4, "lake")]))
    .contains("overflow_for is lake, but")
  expect refusal(hotels_csv(rows + [row(each("hill", "lake"), 3, 4, "dali")]))
    == "hotels.csv, line 7: a row above already has overflow_for dali on one of these nights"
  expect refusal(hotels_csv(rows + [row("shaxi", 5, 6, "dali").replace("G1", "G2")]))
    == "hotels.csv, line 7: shaxi has another name or reference above"
}

type NightCount = Int where 1 <= it <= 70

test "a main or an overflow row has up to 30 nights, but a stay may have more" (
  nights: NightCount,
) {
  for count in [30, 31, nights] {
    expected = if count <= 30 {
      "accepted"
    } else {
      "hotels.csv, line 2: this row has {count} nights"
    }

    night_by_night = List.filled_by(count, at => row("dali", at + 1, at + 2))
    expect refusal(hotels_csv(night_by_night)) == "accepted"
    expect refusal(hotels_csv([row("dali", 1, count + 1), row("lugu", count + 1, count + 2)]))
      .starts_with(expected)
    expect refusal(hotels_csv([row("lake", 1, count + 1, "dali")] + night_by_night))
      .starts_with(expected)
  }
}

test "a row of 31 nights is refused, even in a dry run" with scenarios {
  with_no_files(() => {
    set_hotels([HotelRow { ..inn, check_out: may(2) }])
    set_traveler_rows(["A,Ann,F,adult,,,single,,,"])
    expect is_refused("t amend --today 2027-03-01 --dry-run", naming: "31 nights")
  })
}

test "a wrong year in the last check_out doesn't book a year of rooms" with scenarios {
  with_tour(() => {
    before = saved_files()
    (year, nights) = each((2028, 367), (2207, 65744))
    check_out = Date.of(year, 4, 4) else panic("every year has that day")
    set_hotels([xian, HotelRow { ..dali, check_out }])
    expect run_command("t amend --today 2027-03-02{each("", " --dry-run")}") == CommandResult {
      exit_code: 1,
      stderr: "rooming: hotels.csv, line 3: this row has {nights} nights, and the limit is 30. "
        + "Check its dates. A longer stay can be written as several rows\n",
    }

    expect saved_files() == before
  })
}

// The history keeps nights and not rows, so it's the same as if one long row had booked them.
test "a folder whose row is now too long still opens, and splitting it changes nothing"
    with scenarios {
  with_tour(() => {
    long = HotelRow { ..dali, check_out: may(10) }
    set_hotels([
      xian,
      HotelRow { ..long, check_out: april(20) },
      HotelRow { ..long, check_in: april(20) },
    ])
    expect run_command("t amend --today 2027-03-02").exit_code == 0

    set_hotels([xian, long])
    expect is_refused("t amend --today 2027-03-20", naming: "37 nights")
    for command in ["status", "list dali", "night 2027-05-09", "confirm dali 1"] {
      expect run_command("t {command}").exit_code == 0
    }

    set_hotels([
      xian,
      HotelRow { ..long, check_out: may(3) },
      HotelRow { ..long, check_in: may(3) },
    ])
    expect run_command("t amend --today 2027-03-20").stdout
      .starts_with("No hotel's list has changed")
  })
}
