import ./fixtures { april }

type Few = Int where 1 <= it <= 3

fn list_of(rooms: [(Few, Few, List<Few>)]) -> RoomingList {
  Map.of(
    rooms,
    ((day, room, ids)) => (
      RoomNight { night: april(day), room },
      ids.map(id => Guest { id: "{id}", name: "Guest {id}", sex: :male, is_child: false }),
    ),
  )
}

test "the changes turn one list into the other" (
  first: List<(Few, Few, List<Few>)>,
  second: List<(Few, Few, List<Few>)>,
) {
  var list = list_of(first)
  changes = changes_between(list, list_of(second))
  apply(edit list, changes)
  expect list == list_of(second)
  expect changes_between(list, list_of(second)).is_empty()
}

test "an empty room differs from a canceled one" {
  place = RoomNight { night: april(1), room: 1 }
  expect changes_between(list_of([(1, 1, [])]), Map()) == Map.of_pairs([(place, Change.cancel)])
  expect changes_between(Map(), list_of([(1, 1, [])])) == Map.of_pairs([(place, Change.lodge([]))])
}
