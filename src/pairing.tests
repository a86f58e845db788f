import random
import ./fixtures { a, april, b, c, d, group_of }

// `rooms` says who is in each booked room, as in "a+b", and `usual` who shares on other nights.
fn paired(people: [Text], rooms: [Str] = [], usual: [Text] = [], paid_rooms: Int = 0) -> Text {
  lodgers = sharing.parties_on(group_of(people), april(1)).map(party => {
    id = party.adult.id
    pairs = usual.filter(ids => ids.split('+').has(id))
    room =
      rooms.find_where(ids => ids.split('+').has(id)).map(number => Room { hotel: "xian", number })
    Lodger {
      party: Frozen.of(party),
      rank: 0,
      booked_room: room,
      is_newcomer: room is none,
      roommates: pairs.map(ids => ids.split('+').filter(other => other != id).join("")),
    }
  })

  var chosen = pair_up(lodgers, beds: 3, has_paid_rooms: paid_rooms > 0)
  chosen.move_together((_, _) => true, rooms_to_save: chosen.room_count() - paid_rooms)
  chosen.rooms().map(room => room.map(lodger => lodger.party.adult.id).join("+")).sorted().join(" ")
}

test "a chosen roommate comes before family, and family before strangers" {
  expect paired([a, "b F family=B1 sharing=anyone", "c M family=B1"]) == "a b+c"
  expect paired(["a F family=B1", "b F family=B1 roommate=c", "c F roommate=b"]) == "a b+c"
  expect paired([a, "b F family=B1 sharing=anyone", "c M family=B1"], ["a+b"]) == "a b+c"
}

test "roommates stay together" {
  expect paired([a, b, c, d], ["a+d", "b+c"], usual: ["a+b", "c+d"]) == "a+d b+c"
  expect paired(["a F family=B1", "b F family=B1", "c F family=B1"], ["a", "b+c"]) == "a b+c"
}

test "roommates part when one no longer agrees" { expect paired([a, "b F"], ["a+b"]) == "a b" }

test "newcomers fill free beds, so that nobody moves" {
  expect paired([a, b, c, d], ["a", "b"]) == "a+c b+d"
}

test "people keep the roommate they have on other nights" {
  expect paired([a, b, c], usual: ["b+c"]) == "a b+c"
  expect paired([a, b, c], ["a"], usual: ["b+c"]) == "a b+c"
}

test "the latest roommate comes before an earlier one" {
  expect paired([a, b, c], usual: ["a+b", "a+c"]) == "a+c b"
  expect paired([a, b, c], usual: ["a+c", "a+b"]) == "a+b c"
}

test "two who are each other's very latest move together before two who fall back" {
  usual: List<Text> = ["a+b", "a+gone", "c+d"]
  expect paired([a, b, c, d], ["a", "b", "c", "d"], usual, paid_rooms: 3) == "a b c+d"
}

test "two who shared are apart only for a later roommate, whoever has gone" (seed: u64) {
  var rng = random.new(seed), usual = List<Text>()
  ids = ["a", "b", "c", "d", "e", "f"]
  for at, first in ids {
    for second in ids[at + 1..] {
      if rng.below(2) == 0 { usual.push("{first}+{second}") }
    }
  }

  rng.shuffle(edit usual)
  here = ids.filter(_ => rng.below(3) > 0)
  people = here.map(id => "{id} F sharing=anyone")
  outcome = paired(people, usual: usual)
  rooms = outcome.words().list()
  for at, pair in usual {
    two = pair.split('+').list()
    if not two.all(id => here.has(id)) { continue }
    expect usual[at..].any(kept => rooms.has(kept) and two.any(id => kept.contains(id)))
  }
}

test "two who are left alone move together only if that saves a room" {
  expect paired([a, b], ["a", "b"]) == "a+b"
  expect paired([a, b], ["a", "b"], paid_rooms: 2) == "a b"
  expect paired([a, b, "m M"], ["a", "b"], paid_rooms: 2) == "a+b m"
  expect paired([a, b, c, d, "m M"], ["a", "b", "c", "d"], paid_rooms: 4) == "a+b c d m"
}

test "relatives keep the roommate they have on other nights" {
  expect paired(["a F family=B1", "b F family=B1", "c F family=B1"], usual: ["b+c"]) == "a b+c"
}

test "newcomers share with each other before anyone is moved" {
  people = [a, b, "m M sharing=anyone", "n M sharing=anyone"]
  expect paired(people, ["a", "b"], paid_rooms: 3) == "a b m+n"
}
