import ./fixtures { group_of, march, tour_of }
import ./history { History }

// One night in Xian, on these terms.
fn night_at(price: Str, free_until: Int = 20, late_fee: Int = 50) -> Itinerary {
  tour_of(["xian,Xian,G1,2027-04-01,2027-04-02,2,{price},{march(free_until)},{late_fee}"])
}

// The extra cost after each run, given the itinerary, the travelers and the day in March.
fn totals(runs: [(Itinerary, List<Text>, Int)]) -> List<Yuan> {
  var history = History(), amounts = List<Yuan>()
  for (tour, people, day) in runs {
    history = history.amended(tour, group_of(people, tour), march(day))
    amounts.push(total(history.extra_costs))
  }

  amounts
}

test "a new price counts for someone who is alone" {
  expect totals([(night_at("400"), ["a F"], 1), (night_at("500"), ["a F"], 2)]) == [200, 250]
}

test "a room is given up on the terms of that day's sheet" {
  (tour, fee) = each(
    (night_at("400"), 200),
    (night_at("600"), 300),
    (night_at("400", free_until: 21), 0),
    (night_at("400", late_fee: 10), 40),
  )

  expect totals([(night_at("400"), ["a F sharing=single"], 1), (tour, [], 21)]) == [0, Yuan(fee)]
}

test "a fee that's owed stays as it was, whatever the terms become" {
  single = "a F sharing=single"
  expect totals([
    (night_at("400"), [single], 1),
    (night_at("400"), [], 21),
    (night_at("900", free_until: 30), [single], 22),
  ]) == [0, 200, 200]
}

test "half a fen is rounded up" {
  (price, half) = each(("333.33", "166.67"), ("333.34", "166.67"), ("0.01", "0.01"))
  expect totals([(night_at(price), ["a F"], 1)])[0].text() == half
}

// The rooms that carry a fee when four singles were booked, and a late run has these people.
fn rooms_charged(rooms: Str, people: [Text]) -> List<Int> {
  row = "xian,Xian,G1,2027-04-01,2027-04-02,2,400,2027-03-20,50"
  (first, tour) = (tour_of(["{row},,"]), tour_of(["{row},{rooms},"]))
  history = History()
    .amended(first, group_of(["a F", "b F", "c F", "d F"], first), march(1))
    .amended(tour, group_of(people, tour), march(21))
  history.extra_costs.filter(cost => cost.reason is :late_cancellation).map(cost => cost.place.room)
}

test "as many rooms as were over the limit are canceled with no fee" {
  expect rooms_charged(each("", "4", "5"), ["d F"]) == [1, 2, 3]
  expect rooms_charged("3", ["d F"]) == [1, 2]
  expect rooms_charged("2", ["d F"]) == [1]
  expect rooms_charged("1", ["d F"]).is_empty()
  expect rooms_charged("1", []) == [1]
  expect rooms_charged("0", []).is_empty()
}

// Xian, at 400, has no room, and Lake takes its guests at this price.
fn lake_at(price: Str, late_fee: Int = 50) -> Itinerary {
  tour_of([
    "xian,Xian,G1,2027-04-01,2027-04-02,2,400,2027-03-30,10,0,",
    "lake,Lake,L1,2027-04-01,2027-04-02,2,{price},2027-03-20,{late_fee},,xian",
  ])
}

test "a dearer overflow room costs the difference, and a lone guest half the lower price" {
  (price, difference, half) = each(("500", 100, 200), ("400", 0, 200), ("300", 0, 150))
  tour = lake_at(price)
  expect totals([(tour, ["a F family=B1", "b F family=B1"], 1)]) == [Yuan(difference)]
  expect totals([(tour, ["a F sharing=single"], 1)]) == [Yuan(difference)]
  expect totals([(tour, ["a F"], 1)]) == [Yuan(difference + half)]
}

test "an empty overflow room and its late fee go by its own price alone" {
  (late_fee, cost) = each((100, 500), (50, 250))
  tour = lake_at("500", late_fee)
  expect totals([(tour, ["a F"], 1), (tour, [], 21)]) == [300, Yuan(cost)]
}
