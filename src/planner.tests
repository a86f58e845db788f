import random
import server/scenarios { CommandResult, run_command }
import ./fixtures { a, april, b, c, d, group_of, list_from, march, short_tour, shown, tour_of }
import ./scenes { round_trip, set_hotels, with_round_trip }

// Plans for each group in turn: the first on 1 March, and the others on `today`.
fn replan(groups: [List<Text>], today: Date, tour: Itinerary = short_tour()) -> Lists {
  var planned: Lists = Map()
  for at, people in groups {
    planned = plan(
      planned,
      tour,
      group_of(people, tour),
      if at == 0 { march(1) } else { today },
    ) catch e {
      panic("{e.message}")
    }
  }

  planned
}

test "a first list has the same rooms every night" {
  planned =
    replan([[a, "kid M family=B1 own_adult=ma", "pa M family=B1", "ma F family=B1", b]], march(1))
  expect shown(planned, each(1, 2)) == "1:ma+pa+kid 2:a+b"
}

test "a room is booked only for its guests' nights, and keeps its number" {
  planned = replan([["m M departs=2027-04-02", "n M", "o M arrives=2027-04-02"]], march(1))
  expect shown(planned, 1) == "1:m 2:n"
  expect shown(planned, 2) == "2:n 3:o"
}

test "a guest who comes a night earlier keeps the room" {
  expect shown(replan([["m M arrives=2027-04-02"], ["m M"]], march(2))) == "1:m"
}

test "two who are left alone give up a room while that saves money" {
  (day, late_fee) = each((20, 100), (21, 99))
  expect shown(replan([[a, b, c, d], [a, c]], march(day), short_tour(late_fee))) == "1:a+c"
}

test "rooms that must be paid for in full are kept, and used for whoever joins" {
  expect shown(replan([[a, b, c, d], [a, c]], march(21))) == "1:a 2:c"
  expect shown(replan([[a, b, c, d], [c, d]], march(21))) == "1: 2:c+d"
  expect shown(replan([[a, b, c, d], [c, d], [c, d, "m M"]], march(21))) == "1:m 2:c+d"
  expect shown(replan([[a, b, c, d], [a, c, "m M"]], march(21))) == "1:a+c 2:m"
}

test "each hotel's own deadline counts" {
  tour = tour_of([
    "xian,Xian,G1,2027-04-01,2027-04-02,2,400,2027-03-10,100",
    "dali,Dali,G2,2027-04-02,2027-04-03,2,300,2027-03-20,100",
  ])

  planned = replan([[a, b, c, d], [a, c]], march(15), tour)
  expect (shown(planned, 1), shown(planned, 2, "dali")) == ("1:a 2:c", "1:a+c")
}

test "nights that are over don't change" {
  planned = replan([[a, b], [a, c]], april(2))
  expect (shown(planned, 1), shown(planned, 2)) == ("1:a+b", "1:a+c")
}

test "a hotel that the tour drops loses all its rooms" {
  tour = tour_of(["dali,Dali,G2,2027-04-01,2027-04-03,2,300,2027-03-20,100"])
  planned = plan(replan([[a, b]], march(1)), tour, group_of([a, b]), march(25))
  expect (shown(planned), shown(planned, 1, "dali")) == ("", "1:a+b")
}

test "roommates stay together when their night moves to another hotel" {
  dali = "dali,Dali,G2,2027-04-02,2027-04-03,2,300,2027-03-20,100"
  tour = tour_of(["xian,Xian,G1,2027-04-01,2027-04-02,2,400,2027-03-20,100", dali])
  people: List<Text> = [a, "c F sharing=anyone departs=2027-04-02", d]
  planned = replan([people], march(1), tour)
  moved = tour_of(["lugu,Lugu,G3,2027-04-01,2027-04-02,2,400,2027-03-20,100", dali])
  expect (shown(planned, 1), shown(planned, 2, "dali")) == ("1:a+c 2:d", "1:a+d")
  expect shown(plan(planned, moved, group_of(people), march(2)), 1, "lugu") == "1:a+c 2:d"
}

test "children who don't fit in their adult's room are refused" {
  group = group_of(["ma F family=B1", "k M family=B1 own_adult=ma", "l M family=B1 own_adult=ma"])
  expect plan(Map(), short_tour(beds: 2), group, march(1)) fails Refusal { .. }
  expect shown(plan(Map(), short_tour(beds: 3), group, march(1))) == "1:ma+k+l"
}

// Plans for Xian, whose first nights are booked as in "1:a+b 2:c".
fn plan_from(
  nights: [Str],
  people: [Text],
  tour: Itinerary = short_tour(),
  today: Date = march(2),
) -> Lists {
  plan(Map.of_pairs([("xian", list_from(nights))]), tour, group_of(people, tour), today)
}

test "someone who loses a roommate keeps the room, and the new pair takes the other" {
  expect shown(plan_from(["1:a+b 2:c+d"], [a, "b F", c])) == "1:b 2:a+c"
}

test "two who move together get a room that one of them has that night" {
  expect shown(plan_from(["1:x 2:a 3:b", "1:a+b"], [a, b])) == "2:a+b"
}

test "a guest who comes a night earlier takes over their own room, if that's free" {
  expect shown(plan_from(["1:x 2:y", "2:a"], [a])) == "2:a"
}

// The list has the night of 3 April before that of 2 April.
test "of the nights to come, the list's last gives the room, and the latest the roommate" {
  tour = tour_of(["xian,Xian,G1,2027-04-01,2027-04-04,2,400,2027-03-20,100"])
  rooms = list_from(["", "1:a+b", "2:a+c"]).entry_list().reversed()
  booked: Lists = Map.of_pairs([("xian", Map.of(rooms, room => (room.key, room.value)))])
  expect shown(plan(booked, tour, group_of([a], tour), march(2))) == "1:a"
  expect shown(plan(booked, tour, group_of([a, b, c], tour), march(2))) == "1:a+c 3:b"
}

test "strangers keep the roommate that they have on a later or an earlier night" {
  expect shown(plan_from(["1:a", "1:a 2:b+c"], [a, b, c])) == "1:a 2:b+c"
  expect shown(replan([["{a} arrives=2027-04-02", b, c]], march(1)), 2) == "1:b+c 2:a"
}

test "strangers are together again after one of them has spent a night with a relative" {
  tour = tour_of(["xian,Xian,G1,2027-04-01,2027-04-04,2,400,2027-03-20,100"])
  son = "son M family=B1 arrives=2027-04-02 departs=2027-04-03"
  planned = replan([["{c} arrives=2027-04-03", "{a} family=B1", b, son]], march(1), tour)
  expect [1, 2, 3].map(day => shown(planned, day)) == ["1:a+b", "1:a+son 2:b", "1:a+b 3:c"]
}

test "strangers who are together again don't go back to those they had in between" {
  tour = tour_of(["xian,Xian,G1,2027-04-01,2027-04-05,2,400,2027-03-20,100"])
  planned = plan_from(["1:a+b 2:c", "1:a+c 2:b", "1:a+b 2:c"], [a, c, b], tour)
  expect shown(planned, 4) == "1:a+b 2:c"
}

test "a guest keeps her latest roommate, even if that one has since had another who's gone" {
  tour = tour_of(["xian,Xian,G1,2027-04-01,2027-04-05,2,400,2027-03-20,100"])
  people: List<Text> = [a, b, c, "{d} arrives=2027-04-03 departs=2027-04-04"]
  planned = plan_from(["1:a+b 2:c", "1:a+c 2:b", "1:c+d 2:b 3:a"], people, tour, today: april(4))
  expect shown(planned, 4) == "2:b 3:a+c"
}

// A woman who would share with anyone, and at times a relative of hers, each on their own dates.
fn draw_people(edit rng: random.Rng, number: Int) -> List<Text> {
  var people: List<Text> = ["w{number} F sharing=anyone"]
  if rng.below(3) == 0 { people.push("m{number} M") }
  people.map(person => {
    arrives = 1 + rng.below(4)
    departs = arrives + 1 + rng.below(6 - arrives)
    "{person} family=F{number + 1} arrives={april(arrives)} departs={april(departs)}"
  })
}

// Each two who share on a night before `end`, in both orders.
fn pairs_before(list: RoomingList, end: Date) -> List<(Text, Text)> {
  var pairs = List<(Text, Text)>()
  for place, guests in list {
    if place.night < end and guests is [x, y] { pairs.append([(x.id, y.id), (y.id, x.id)]) }
  }

  pairs
}

test "two who have shared are apart only for a relative or another roommate of theirs" (seed: u64) {
  tour = tour_of(["xian,Xian,G1,2027-04-01,2027-04-06,2,400,2027-03-20,100"])
  var rng = random.new(seed), planned: Lists = Map()
  var people = List.filled_by(6, number => draw_people(edit rng, number))
  for _ in 0..4 {
    booked = copy planned.get("xian") else Map()
    group = group_of(people.join([]), tour)
    planned = plan(planned, tour, group, march(1))
    list = planned.get("xian") else panic("the tour has this hotel")
    for night in tour.stays[0].nights() {
      known = pairs_before(booked, tour.end()) + pairs_before(list, night)

      // The women who are alone tonight, or with a stranger who is new to them.
      var unattached = List<Text>()
      for place, guests in list {
        ids = guests.map(guest => guest.id)
        if place.night != night or ids.any(id => id.starts_with("m")) { continue }
        if not (ids is [x, y] and known.has((x, y))) { unattached.append(ids) }
      }

      expect not known.any(((x, y)) => unattached.has(x) and unattached.has(y))
    }

    number = rng.below(6)
    people[number] = draw_people(edit rng, number)
  }
}

// One night at each of these hotels, from 1 April. Giving up a room always saves money.
fn tour_through(hotels: [Str]) -> Itinerary {
  rows = List.filled_by(hotels.size, at => {
    "{hotels[at]},Hotel,G1,{april(at + 1)},{april(at + 2)},2,400,2027-03-20,50"
  })

  tour_of(rows)
}

// A group's lists, and the sheets that then give some of the group one more night.
data AddedNight { booked: Lists, tour: Itinerary, group: Group, night: Date }

// The lists have been through several amendments. The night is within the tour, or after its last.
fn draw_added_night(seed: u64) -> AddedNight {
  var rng = random.new(seed), booked: Lists = Map(), group: Group = Map()
  hotels = List.filled_by(6, _ => ["xian", "dali", "lugu"][rng.below(3)])
  tour = tour_through(hotels[..5])
  var people = List.filled_by(14, number => draw_people(edit rng, number))
  for _ in 0..4 {
    number = rng.below(people.size)
    people[number] = draw_people(edit rng, number)
    group = group_of(people.join([]), tour)
    booked = plan(booked, tour, group, march(1))
  }

  day = [3, 4, 5, 6, 6][rng.below(5)]
  for _, edit traveler in group {
    if traveler.departs == april(day) and rng.below(6) > 0 { traveler.departs = april(day + 1) }
  }

  AddedNight { booked, tour: tour_through(hotels), group, night: april(day) }
}

fn AddedNight.planned_on(self, today: Date) -> Lists { plan(@booked, @tour, @group, today) }

test "an added night has the same roommates and rooms, whichever day it's added" (seed: u64) {
  added = draw_added_night(seed)
  in_advance = added.planned_on(march(2))
  for today in april(1).through(added.night) { expect added.planned_on(today) == in_advance }
}

// The last night before `end` on which each two shared, in both orders.
fn last_shared(planned: Lists, end: Date) -> Map<(Text, Text), Date> {
  var nights = Map<(Text, Text), Date>()
  for night in april(1).through(end) {
    for _, list in planned {
      for place, guests in list {
        if place.night == night and night < end and guests is [x, y] {
          nights[(x.id, y.id)] = night
          nights[(y.id, x.id)] = night
        }
      }
    }
  }

  nights
}

test "on an added night, two who shared are apart only for a relative or a later roommate" (
  seed: u64,
) {
  added = draw_added_night(seed)
  shared = last_shared(added.booked, added.night)
  for today in [march(2), added.night] {
    var rooms = Map<Text, List<Text>>()
    for _, list in added.planned_on(today) {
      for place, guests in list {
        if place.night != added.night { continue }
        for guest in guests { rooms[guest.id] = guests.map(other => copy other.id) }
      }
    }

    // The night is an added one only for those who had no bed on it.
    for _, list in added.booked {
      for place, guests in list {
        if place.night == added.night { rooms.retain((id, _) => guests.all(g => g.id != id)) }
      }
    }

    for (x, y), night in shared {
      (some(first), some(second)) = (rooms.get(x), rooms.get(y)) else continue
      expect first == second or [first, second].any(room => {
        [one, other] = room else return false
        room.any(id => id.starts_with("m"))
          or (shared.get((one, other)) is some(later) and later > night)
      })
    }
  }
}

test "a night that's added on the day keeps the last night's roommates and rooms" with scenarios {
  with_round_trip(() => {
    set_hotels(round_trip(until: 7))
    today = april(each(5, 6))
    expect run_command("t amend --today {today} --dry-run") == CommandResult {
      stdout: """
        Would write letters/kunming-02-amendment.txt:

        ROOMING LIST AMENDMENT 2
        Hotel: Kunming
        Booking: R1
        Date: {today}

        Apply this after amendment 1. All other rooms and nights stay as they are.

        ADD Room 1, in 2027-04-06, out 2027-04-07
          now: Ann (A, F) + Cat (C, F)

        ADD Room 3, in 2027-04-06, out 2027-04-07
          now: Bea (B, F)

        The whole list has 10 room-nights and 15 guest-nights.
        Please confirm amendment 2.

        Hotel    Room  From        Nights  Reason               Yuan
        kunming     2  2027-04-01       1  C has no roommate  200.00
        dali        2  2027-04-02       1  C has no roommate  200.00
        kunming     3  2027-04-03       4  B has no roommate  800.00
        Extra cost for the operator: 1,200.00 yuan
        That's 200.00 yuan more than before.
        Note: the nights before {today} stay as they were.
        Note: earlier letters aren't confirmed yet by kunming, dali. Check that they were sent.

        """,
    }
  })
}

test "a man isn't put with his brother's wife when their partners go home early" {
  planned = replan(
    [
      [
        "a1 M family=B1 roommate=a2",
        "a2 F family=B1 roommate=a1 departs=2027-04-02",
        "a3 M family=B1 roommate=a4 departs=2027-04-02",
        "a4 F family=B1 roommate=a3",
      ],
    ],
    march(1),
  )
  expect (shown(planned, 1), shown(planned, 2)) == ("1:a1+a2 2:a3+a4", "1:a1 2:a4")
}

test "a man and a woman who share are parted from the day that one names someone else" {
  before: List<Text> = ["m M family=B1", "w F family=B1 sharing=anyone"]
  after: List<Text> = ["m M family=B1 roommate=gone", "w F family=B1 sharing=anyone"]
  planned = replan([before, after], april(2))
  expect (shown(planned, 1), shown(planned, 2)) == ("1:m+w", "1:m 2:w")
  expect shown(replan([before, after + [a]], march(2))) == "1:a+w 2:m"
  expect shown(replan([before, after + ["son M family=B1"]], march(2))) == "1:m+son 2:w"
}
