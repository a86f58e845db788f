import ./fixtures { april, group_of, limited_tour, march }
import ./lists { Guest, Lists, RoomNight }
import ./planner

const a = "a F sharing=anyone"
const b = "b F sharing=anyone"

// A hotel on the night of 1 April, which is free to cancel until 20 March. Its booked rooms are
// given as in "1:a+b 2:c 3:".
data Inn { booked: Str = "", rooms: Str = "", price: Int = 400, late_fee: Int = 50, beds: Int = 3 }

fn Inn.row(self, id: Str, overflow_for: Str) -> Text {
  "{id},{id},G1,2027-04-01,2027-04-02,{@beds},{@price},2027-03-20,{@late_fee},{@rooms},{overflow_for}"
}

fn Inn.list(self) -> lists.RoomingList {
  Map.of_pairs(@booked.words().map(room => {
    (number, some(ids)) = room.cut(':') else panic("a room has a number")
    place = RoomNight { night: april(1), room: number.to_int() else panic("it's a number") }
    guests = ids.split('+').filter(id => not id.is_empty())
    (place, guests.map(id => Guest { id, name: id, sex: :female, is_child: false }))
  }))
}

fn shown(planned: Lists, hotel: Str) -> Text {
  list = planned.get(hotel) else return ""
  list.map((place, guests) => "{place.room}:{guests.map(g => g.id).join("+")}").sorted().join(" ")
}

// The rooms that a run on 21 March leaves, or its refusal.
fn alone(dali: Inn, people: [Str]) -> Text {
  tour = limited_tour([dali.row("dali", "")])
  booked: Lists = Map.of_pairs([("dali", dali.list())])
  planned = planner.plan(booked, tour, group_of(people, tour), march(21)) catch e {
    return e.message
  }

  shown(planned, "dali")
}

test "a night whose rooms run out is refused" {
  expect alone(Inn { rooms: "2" }, [a, b, "m M"]) == "1:a+b 2:m"
  expect alone(Inn { rooms: "0" }, []) == ""
  expect alone(Inn { rooms: each("0", "1") }, [a, b, "m M"])
    == "dali has too few rooms for the night of 2027-04-01. Ask for more, and raise rooms in hotels.csv"
}

test "a lower limit takes the rooms that nobody needs, even if they're wholly paid" {
  paid = Inn { booked: "1: 2:a 3: 4:b", late_fee: 100 }
  expect alone(Inn { ..paid, rooms: "4" }, [a, b]) == "1: 2:a 3: 4:b"
  expect alone(Inn { ..paid, rooms: "3" }, [a, b]) == "1: 2:a 4:b"
  expect alone(Inn { ..paid, rooms: "3" }, [a, b, "m M"]) == "1:m 2:a 4:b"
  expect alone(Inn { ..paid, rooms: "2" }, [a, b]) == "2:a 4:b"
  expect alone(Inn { ..paid, rooms: "1" }, [a, b]) == "2:a+b"
}
