import ./fixtures { april, family, group_of, march, short_tour, tour_of }
import ./lists { RoomNight }

// Audits these rooms, such as "a+b", for the tour's last night.
fn fault_in(people: [Text], rooms: [Str], hotel: Str = "xian", today: Date = april(2)) -> Fault? {
  group = group_of(people)
  var list: lists.RoomingList = Map()
  for room, ids in rooms {
    list[RoomNight { night: april(2), room }] = ids.split('+').map(id => {
      group.get(id)?.guest() else Guest { id, name: id, sex: :male, is_child: false }
    })
  }

  find_fault(Map(), Map.of_pairs([(copy hotel, list)]), short_tour(), group, today)
}

test "fair lists pass" {
  expect fault_in(family, ["ma+pa+kid"]) is none
  expect fault_in(["a F sharing=anyone", "b F sharing=anyone"], ["a+b"]) is none
  expect fault_in(["a F roommate=b", "b M roommate=a"], ["a+b"]) is none
}

test "a missing, double or needless bed is found" {
  expect fault_in(["a F", "b F"], ["a"]) == :wrong_bed_count
  expect fault_in(["a F"], ["a"], today: march(1)) == :wrong_bed_count
  expect fault_in(["a F"], ["a", "a"]) == :wrong_bed_count
  expect fault_in(["a F"], ["a", "gone"]) == :wrong_guest
  expect fault_in(["a F departs=2027-04-02"], ["a"]) == :wrong_guest
  expect fault_in(["a F"], ["a"], hotel: "dali") == :wrong_room
  expect fault_in(family + ["gran F family=B1"], ["ma+pa+kid+gran"]) == :wrong_room
}

test "a child in the wrong room is found" {
  expect fault_in(family, ["ma", "pa+kid"]) == :child_apart
  expect fault_in(
    ["ma F family=B1 sharing=anyone", "kid F family=B1 own_adult=ma", "a F sharing=anyone"],
    ["ma+kid+a"],
  ) == :no_consent
}

test "sharing that wasn't agreed to is found" {
  (first, second) = each(
    ("a F sharing=anyone", "b F"),
    ("a F sharing=anyone", "b M sharing=anyone"),
    ("a F roommate=b", "b F"),
    ("a F family=B1 sharing=single", "b F family=B1"),
  )

  expect fault_in([first, second], ["a+b"]) == :no_consent
}

test "a man and a woman of one family are found together if either names someone else" {
  expect fault_in(["m M family=B1 roommate=gone", "w F family=B1"], [each("m+w", "w+m")])
    == :wrong_relative
  expect fault_in(["m M family=B1", "w F family=B1 roommate=gone"], ["m+w"]) == :wrong_relative
  expect fault_in(["m M family=B1 roommate=w", "w F family=B1"], ["m+w"]) is none
  expect fault_in(["m M family=B1 roommate=gone", "n M family=B1"], ["m+n"]) is none
  expect fault_in(["m M family=B1 roommate=gone", "kid F family=B1 own_adult=m"], ["m+kid"]) is none
}

test "a guest who isn't as the sheet says is found" {
  group = group_of(["a F arrives=2027-04-02"])
  right = Guest { id: "a", name: "A", sex: :female, is_child: false }
  guest = each(
    right,
    Guest { ..right, name: "B" },
    Guest { ..right, sex: :male },
    Guest { ..right, is_child: true },
  )

  list: RoomingList = Map.of_pairs([(RoomNight { night: april(2), room: 1 }, [guest])])
  expect find_fault(Map(), Map.of_pairs([("xian", list)]), short_tour(), group, march(1))
    == if guest == right { none } else { Fault.wrong_guest }
}

test "nights that are over aren't judged" {
  expect fault_in(["a F"], ["gone"], today: april(3)) is none
}

test "a room over the limit is found, even an empty one, until its night is over" {
  tour = tour_of(["xian,Xian,G1,2027-04-01,2027-04-03,3,400,2027-03-20,100,1,"])
  var list: RoomingList = Map.of([1, 2], day => (RoomNight { night: april(day), room: day }, []))
  expect find_fault(Map(), Map.of_pairs([("xian", list)]), tour, Map(), april(1)) is none
  list[RoomNight { night: april(1), room: 2 }] = []
  expect find_fault(Map(), Map.of_pairs([("xian", list)]), tour, Map(), april(1)) == :over_limit
  expect find_fault(Map(), Map.of_pairs([("xian", list)]), tour, Map(), april(2)) is none
}

test "an overflow hotel has its own nights, beds and limit" {
  tour = tour_of([
    "xian,Xian,G1,2027-04-01,2027-04-03,3,400,2027-03-20,100,,",
    "lake,Lake,L1,2027-04-02,2027-04-03,2,400,2027-03-20,100,1,xian",
  ])

  guest = Guest { id: "a", name: "A", sex: :female, is_child: false }
  (day, room_count, guest_count, fault) = each(
    (2, 1, 0, none),
    (1, 1, 0, some(Fault.wrong_room)),
    (2, 1, 3, Fault.wrong_room),
    (2, 2, 0, Fault.over_limit),
  )
  list: RoomingList = Map.of_pairs(List.filled_by(room_count, room => {
    (RoomNight { night: april(day), room }, List.filled(guest_count, guest))
  }))

  booked: Lists = Map.of_pairs([("lake", list)])
  expect find_fault(booked, booked, tour, Map(), march(1)) == fault
}

test "an overflow room that's added while the main hotel has one to spare is found" {
  (rooms, at_main, fault) = each(
    ("1", "m", none),
    ("1", "", some(Fault.needless_overflow)),
    ("2", "m", Fault.needless_overflow),
    ("", "m", Fault.needless_overflow),
  )
  tour = tour_of([
    "xian,Xian,G1,2027-04-01,2027-04-02,3,400,2027-03-20,100,{rooms},",
    "lake,Lake,L1,2027-04-01,2027-04-02,2,400,2027-03-20,100,,xian",
  ])

  group = group_of(if at_main.is_empty() { ["a F"] } else { ["a F", "m M"] }, tour)
  var after: Lists = Map()
  for (hotel, id) in [("xian", at_main), ("lake", "a")] {
    guests = group.values().filter(traveler => traveler.id == id).map(traveler => traveler.guest())
    after[hotel] = Map.of_pairs([(RoomNight { night: april(1), room: 1 }, guests)])
  }

  expect find_fault(Map(), after, tour, group, april(1)) == fault
  expect find_fault(after, after, tour, group, april(1)) is none
  expect find_fault(Map(), after, tour, group, april(2)) is none
}
