import random
import ./fixtures { april, group_of, march, short_tour, tour_of }

test "the cost of two stays at one hotel is shown under the dates of each" {
  tour = tour_of([
    "xian,Xian,G1,2027-04-01,2027-04-02,2,400,2027-03-20,50",
    "train,Night train,G2,2027-04-02,2027-04-03,2,0,2027-03-20,50",
    "xian,Xian,G1,2027-04-03,2027-04-04,2,500,2027-03-20,50",
  ])

  expect extra_costs(History().amended(tour, group_of(["a F"], tour), march(1))) == """
    Hotel  Room  From        Nights  Reason               Yuan
    xian      1  2027-04-01       1  a has no roommate  200.00
    xian      1  2027-04-03       1  a has no roommate  250.00
    Extra cost for the operator: 450.00 yuan

    """
}

// Each row's hotel, room and reason, once for each of the nights that it names.
fn nights_named(text: Str) -> List<Text> {
  var named = List<Text>()
  for line in text.lines().filter(line => line.starts_with("xian")) {
    words = line.words().list()
    from = Date.parse(words[2]) else panic("the third column is a date")
    for offset in 0..(words[3].to_int() else panic("the fourth column is a count")) {
      night = from.plus_days(offset) else panic("it's 2027")
      named.push("{words[0]} {words[1]} {night} {words[4..words.size - 1].join(" ")}")
    }
  }

  named
}

test "the table names each night that's charged, as often as it's charged" (seed: u64) {
  var rng = random.new(seed), history = History()
  for _ in 0..5 {
    tour =
      tour_of(["xian,Xian,G1,2027-04-01,2027-04-07,2,400,2027-03-10,{[50, 100][rng.below(2)]}"])
    people = ["a", "b", "c"].map(id => {
      arrives = 1 + rng.below(5)
      departs = arrives + 1 + rng.below(7 - arrives)
      "{id} F sharing=anyone arrives={april(arrives)} departs={april(departs)}"
    })

    history = history.amended(tour, group_of(people, tour), march(15))
    charged = history.extra_costs.map(cost => {
      "{cost.hotel} {cost.place.room} {cost.place.night} {reason_text(cost.reason)}"
    })

    expect nights_named(extra_costs(history)).sorted() == charged.sorted()
  }
}

test "the leader's list has its rooms in the order of their numbers" {
  people = List.filled_by(11, number => "t{number + 1} F")
  history = History()
    .amended(short_tour(), group_of(people[1..]), march(1))
    .amended(short_tour(), group_of(["t1 F departs=2027-04-02"]), march(2))
    .amended(short_tour(), group_of(people), march(3))
  expect night(history, april(2)).lines()[1..].map(line => copy line.cut(':').0)
    == List.filled_by(11, number => "Room {number + 1}")
  expect night(History(), april(2)) == "No room is booked for that night.\n"
}

test "a dearer room's row follows any other that begins with its room and night" {
  tour = tour_of([
    "xian,Xian,G1,2027-04-01,2027-04-02,2,400,2027-03-20,50,0,",
    "xian,Xian,G1,2027-04-02,2027-04-03,2,500,2027-03-20,50,0,",
    "xian,Xian,G1,2027-04-03,2027-04-04,2,400,2027-03-20,50,0,",
    "lake,Lake,L1,2027-04-01,2027-04-04,2,500,2027-03-20,50,,xian",
  ])

  group = group_of(["a F family=B1", "b F family=B1 departs=2027-04-03"], tour)
  expect extra_costs(History().amended(tour, group, march(1))) == """
    Hotel  Room  From        Nights  Reason               Yuan
    lake      1  2027-04-01       1  dearer than xian   100.00
    lake      1  2027-04-03       1  a has no roommate  200.00
    lake      1  2027-04-03       1  dearer than xian   100.00
    Extra cost for the operator: 400.00 yuan

    """
}
