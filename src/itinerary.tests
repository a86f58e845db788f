import ./fixtures { april, hotels_csv, limited_csv, limited_tour }

const xian = "xian,西安宾馆,G1,2027-04-01,2027-04-03,3,480.5,2027-03-20,50"

fn refusal(contents: [u8]) -> Text {
  _ = parse(contents) catch e { return e.message }
  "accepted"
}

test "reads a sheet as Excel saves it, with a hotel that's visited twice" {
  itinerary = parse(
    "\u{feff}ID, Name ,reference,check_in,check_out,beds,price,free_until,late_fee,phone\r\n"
      + "xian,\u{3000}西安宾馆 ,G1,2027/4/1,2027/4/3,3,480.5,2027/4/1,50,123\r\n"
      + ",,,,,,,,,\r\n"
      + "xian,西安宾馆,G1,2027/4/3,2027/4/4,2,500,2027/4/2,100,123\r\n"
  )

  expect (itinerary.start(), itinerary.end()) == (april(1), april(4))
  expect itinerary.stays[0].hotel == Hotel { id: "xian", name: "西安宾馆", reference: "G1" }
  expect itinerary.stays[0].terms == Terms { price: 480.50, free_until: april(1), late_fee: 50 }
  expect itinerary.stays[0].nights() == [april(1), april(2)]
}

test "a night with no hotel, or with two, is refused" {
  day = each(2, 4)
  expect refusal(hotels_csv([xian, "dali,Dali,G1,{april(day)},2027-04-05,2,1,2027-03-20,0"]))
    == "hotels.csv, line 3: check_in must be 2027-04-03, when the stay above it ends"
}

test "one id can't stand for two hotels" {
  expect refusal(hotels_csv([xian, "xian,Other,G1,2027-04-03,2027-04-05,2,1,2027-03-20,0"]))
    == "hotels.csv, line 3: xian has another name or reference above"
}

test "a bad cell is refused with its line" {
  (good, bad, message) = each(
    ("xian", "../x", "id must be at most 64 lower-case letters, digits and underscores"),
    ("G1", "", "reference is blank"),
    ("G1", "\"G\n1\"", "reference has a line break or another control character"),
    ("2027-04-03", "2027-04-01", "check_out must be after check_in"),
    ("2027-03-20", "20 March", "free_until must be a date such as 2027-04-01"),
    (",3,", ",1,", "beds must be a whole number from 2 to 99"),
    (",50", ",101", "late_fee must be a whole number from 0 to 100"),
    ("480.5", "-1", "price must be an amount such as 480.50, from 0 to a billion"),
    ("480.5", "0.001", "price must be an amount such as 480.50, from 0 to a billion"),
  )

  expect refusal(hotels_csv([xian.replace(good, bad)])) == "hotels.csv, line 2: {message}"
}

test "a bad file is refused" {
  expect refusal(hotels_csv([])) == "hotels.csv lists no hotel"
  expect refusal("id,nmae\n") == "hotels.csv has no column named name"
  expect refusal([0xce, 0xf7]) == `hotels.csv isn't UTF-8. Save it as "CSV UTF-8"`
  expect refusal(hotels_csv(["a,b"])).starts_with("hotels.csv: ")
}

test "the deadline's own day is still free" {
  terms = Terms { price: 333.33, free_until: april(1), late_fee: 50 }
  expect terms.cancellation_fee(april(1)) == 0
  expect terms.cancellation_fee(april(2)) == 166.67
  expect not terms.is_worth_keeping(april(2))
  expect Terms { ..terms, late_fee: 100 }.is_worth_keeping(april(2))
}

test "rooms is a whole number from 0, or blank or missing for no limit" {
  expect parse(hotels_csv([xian])).stays[0].room_limit is none
  (cell, limit) = each(("", none), ("0", some(0)), (" 1000000 ", 1_000_000))
  expect limited_tour(["{xian},{cell},"]).stays[0].room_limit == limit
  expect refusal(limited_csv(["{xian},{each("-1", "2.5", "many")},"]))
    == "hotels.csv, line 2: rooms must be a whole number from 0, or blank"
  expect refusal(limited_csv([]).replace("overflow_for", "Rooms"))
    == "hotels.csv has two columns named rooms"
}
