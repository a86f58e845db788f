import random
import ./fixtures { april, group_of, march, short_tour, tour_of }

test "the cost of two stays at one hotel is shown under the dates of each" {
  tour = tour_of([
    "xian,Xian,G1,2027-04-01,2027-04-02,2,400,2027-03-20,50",
    "train,Night train,G2,2027-04-02,2027-04-03,2,0,2027-03-20,50",
    "xian,Xian,G1,2027-04-03,2027-04-04,2,500,2027-03-20,50",
  ])

  expect extra_costs(History().amended(tour, group_of(["a F"], tour), march(1))) == """
    Hotel  Room  From        Nights  Reason               Yuan
    xian      1  2027-04-01       1  a has no roommate  200.00
    xian      1  2027-04-03       1  a has no roommate  250.00
    Extra cost for the operator: 450.00 yuan

    """
}

// Each row's hotel, room and reason, once for each of the nights that it names.
fn nights_named(text: Str) -> List<Text> {
  var named = List<Text>()
  for line in text.lines().filter(line => line.starts_with("xian")) {
    words = line.words().list()
    from = Date.parse(words[2]) else panic("the third column is a date")
    for offset in 0..(words[3].to_int() else panic("the fourth column is a count")) {
      night = from.plus_days(offset) else panic("it's 2027")
      named.push("{words[0]} {words[1]} {night} {words[4..words.size - 1].join(" ")}")
    }
  }

  named
}

test "the table names each night that's charged, as often as it's charged" (seed: u64) {
  var rng = random.new(seed), history = History()
  for _ in 0..5 {
    tour =
      tour_of(["xian,Xian,G1,2027-04-01,2027-04-07,2,400,2027-03-10,{[50, 100][rng.below(2)]}"])
    people = ["a", "b", "c"].map(id => {
      arrives = 1 + rng.below(5)
      departs = arrives + 1 + rng.below(7 - arrives)
      "{id} F sharing=anyone arrives={april(arrives)} departs={april(departs)}"
    })

    history = history.amended(tour, group_of(people, tour), march(15))
    charged = history.extra_costs.map(cost => {
      "{cost.hotel} {cost.place.room} {cost.place.night} {reason_text(cost.reason)}"
    })

    expect nights_named(extra_costs(history)).sorted() == charged.sorted()
  }
}

// Whom the notes name on `today`, as in "m and w", after a first run on 1 March.
fn noted(people: [Text], today: Date = march(1)) -> List<Text> {
  group = group_of(people)
  history = History().amended(short_tour(), group, march(1))
  unnamed_relatives(history, group, today).lines().map(line => {
    line.trim_prefix("Note: ").trim_suffix(" share as relatives, but haven't named each other.")
  })
}

test "a man and a woman are noted only if their family has more than two adults" {
  couple: List<Text> = ["a F family=B1", "b M family=B1"]
  expect noted(couple).is_empty()
  expect noted(couple + ["kid F family=B1 own_adult=a", "c F family=B2"]).is_empty()
  expect noted(couple + ["c F family=B1 sharing=single arrives=2027-04-02"]) == ["b and a"]
  expect noted(couple + ["c F family=B1", "kid F family=B1 own_adult=a"])
    == ["b and a", "the child kid shares with a and b, who haven't named each other."]
}

test "no note is given for one sex, for two who name each other, or for a child with one adult" {
  expect noted(["a F family=B1", "b F family=B1", "c M family=B1"]).is_empty()
  expect noted(["a F family=B1 roommate=b", "b M family=B1 roommate=a", "c M family=B1"]).is_empty()
  expect noted(["a F family=B1 roommate=b", "b M family=B1", "c M family=B1"]) == ["b and a"]
  expect noted(["a F family=B1", "b M family=B1 roommate=a", "c M family=B1"]) == ["b and a"]
  expect noted(["a F family=B1", "b F family=B1", "c M family=B1", "kid F family=B1 own_adult=c"])
    .is_empty()
}

test "each pair is noted once, in the order of text, until its last night is over" {
  people: List<Text> = [
    "m9 M family=B1",
    "a F family=B1 departs=2027-04-02",
    "m10 M family=B1",
    "z F family=B1",
    "b F family=B1 arrives=2027-04-02",
  ]

  expect noted(people, april(1)) == ["m10 and z", "m9 and a", "m9 and b"]
  expect noted(people, april(2)) == ["m10 and z", "m9 and b"]
  expect noted(people, april(3)).is_empty()
}

// Up to six adults in two families. Each may name another, and may bring one or two children.
fn draw_families(edit rng: random.Rng) -> List<Text> {
  var people = List<Text>()
  ids = ["a", "b", "c", "m9", "m10", "z"]
  for at, id in ids {
    if rng.below(6) == 0 { continue }
    trip = "family=B{[1, 1, 2][rng.below(3)]} {["", "", "arrives=2027-04-02", "departs=2027-04-02"][rng.below(4)]}"
    roommate = ["", ids[at ^ 1], ids[at ^ 1], "gone"][rng.below(4)]
    people.push("{id} {["M", "F"][rng.below(2)]} roommate={roommate} {trip}")
    for child in 0..[0, 0, 1, 2][rng.below(4)] {
      people.push("k{child}{id} F own_adult={id} {trip}")
    }
  }

  rng.shuffle(edit people)
  people
}

test "a larger family's child is noted exactly when with two who haven't named each other" (
  seed: u64,
) {
  var rng = random.new(seed), expected = List<Text>()
  tour = short_tour(beds: 4)
  group = group_of(draw_families(edit rng), tour)
  history = History().amended(tour, group, march(1))
  today = april(1 + rng.below(3))
  rooms = history.current_lists().values().flat_map(list => list.entry_list())
  adults = group.values().filter(traveler => traveler.role is :adult(_))
  for id, child in group {
    :child(own) = child.role else continue
    for other in adults {
      is_together = rooms.any(room => {
        room.key.night >= today
          and [id, other.id].all(wanted => room.value.any(guest => guest.id == wanted))
      })

      if other.id != own
          and is_together
          and adults.count(adult => adult.family == child.family) > 2
          and (other.roommate() != own or group.get(own)?.roommate() != other.id) {
        expected.push(
          "Note: the child {id} shares with {own} and {other.id}, who haven't named each other."
        )
      }
    }
  }

  lines = unnamed_relatives(history, group, today).lines().map(line => copy line)
  expect lines == lines.filter(line => line.contains("share as relatives")) + expected.sorted()
}

test "the leader's list has its rooms in the order of their numbers" {
  people = List.filled_by(11, number => "t{number + 1} F")
  history = History()
    .amended(short_tour(), group_of(people[1..]), march(1))
    .amended(short_tour(), group_of(["t1 F departs=2027-04-02"]), march(2))
    .amended(short_tour(), group_of(people), march(3))
  expect night(history, april(2)).lines()[1..].map(line => copy line.cut(':').0)
    == List.filled_by(11, number => "Room {number + 1}")
  expect night(History(), april(2)) == "No room is booked for that night.\n"
}

test "a dearer room's row follows any other that begins with its room and night" {
  tour = tour_of([
    "xian,Xian,G1,2027-04-01,2027-04-02,2,400,2027-03-20,50,0,",
    "xian,Xian,G1,2027-04-02,2027-04-03,2,500,2027-03-20,50,0,",
    "xian,Xian,G1,2027-04-03,2027-04-04,2,400,2027-03-20,50,0,",
    "lake,Lake,L1,2027-04-01,2027-04-04,2,500,2027-03-20,50,,xian",
  ])

  group = group_of(["a F family=B1", "b F family=B1 departs=2027-04-03"], tour)
  expect extra_costs(History().amended(tour, group, march(1))) == """
    Hotel  Room  From        Nights  Reason               Yuan
    lake      1  2027-04-01       1  dearer than xian   100.00
    lake      1  2027-04-03       1  a has no roommate  200.00
    lake      1  2027-04-03       1  dearer than xian   100.00
    Extra cost for the operator: 400.00 yuan

    """
}
