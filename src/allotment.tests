import ./fixtures { a, b, family, group_of, list_from, march, shown, tour_of }
import ./lists { Lists }
import ./planner

const full = "dali has too few rooms for the night of 2027-04-01"

// A hotel on the night of 1 April, which is free to cancel until 20 March. Its booked rooms are
// given as in "1:a+b 2:c 3:".
data Inn { booked: Str = "", rooms: Str = "", price: Int = 400, late_fee: Int = 50, beds: Int = 3 }

fn Inn.row(self, id: Str, overflow_for: Str) -> Text {
  "{id},{id},G1,2027-04-01,2027-04-02,{@beds},{@price},2027-03-20,{@late_fee},{@rooms},{overflow_for}"
}

// Returns the rooms that a run on that day in March leaves at each hotel, or else its refusal.
fn planned(rows: [Text], booked: Lists, people: [Text], day: Int) -> Text {
  tour = tour_of(rows)
  lists = planner.plan(booked, tour, group_of(people, tour), march(day)) catch e {
    return e.message
  }

  hotels = ["dali", "lake"].filter(hotel => lists.has(hotel))
  hotels.map(hotel => shown(lists, hotel: hotel)).join(" | ").trim_suffix("| ").trim()
}

fn alone(dali: Inn, people: [Text]) -> Text {
  planned([dali.row("dali", "")], Map.of_pairs([("dali", list_from([dali.booked]))]), people, 21)
}

fn lists_of(dali: Inn, lake: Inn) -> Lists {
  Map.of_pairs([("dali", list_from([dali.booked])), ("lake", list_from([lake.booked]))])
}

fn both(dali: Inn, lake: Inn, people: [Text], day: Int = 21) -> Text {
  planned([dali.row("dali", ""), lake.row("lake", "dali")], lists_of(dali, lake), people, day)
}

test "a night whose rooms run out is refused" {
  expect alone(Inn { rooms: "2" }, [a, b, "m M"]) == "1:a+b 2:m"
  expect alone(Inn { rooms: "0" }, []) == ""
  expect alone(Inn { rooms: each("0", "1") }, [a, b, "m M"])
    == "{full}. Ask for more and raise rooms in hotels.csv, or add an overflow hotel"
  expect both(Inn { rooms: "1" }, Inn { rooms: "1" }, ["m M", "n M", "o M"])
    == "{full}, and so has lake. Ask for more and raise rooms in hotels.csv"
}

test "a lower limit takes the rooms that nobody needs, even if they're wholly paid" {
  paid = Inn { booked: "1: 2:a 3: 4:b", late_fee: 100 }
  expect alone(Inn { ..paid, rooms: "4" }, [a, b]) == "1: 2:a 3: 4:b"
  expect alone(Inn { ..paid, rooms: "3" }, [a, b]) == "1: 2:a 4:b"
  expect alone(Inn { ..paid, rooms: "3" }, [a, b, "m M"]) == "1:m 2:a 4:b"
  expect alone(Inn { ..paid, rooms: "2" }, [a, b]) == "2:a 4:b"
  expect alone(Inn { ..paid, rooms: "1" }, [a, b]) == "2:a+b"
}

test "the main hotel's guests come first, and then newcomers by each room's first adult" {
  expect both(Inn { rooms: "2" }, Inn {}, ["m M", a, "n M", b]) == "1:a+b 2:m | 1:n"
  expect both(Inn { booked: "1:n", rooms: "2" }, Inn {}, ["m M", a, "n M", b]) == "1:n 2:m | 1:a+b"
  expect both(Inn { rooms: "0" }, Inn {}, ["m M", a, b]) == "| 1:a+b 2:m"
  expect both(Inn {}, Inn {}, ["m M", a, b]) == "1:a+b 2:m"
}

test "roommates who part both come before a newcomer, and so does a child's new adult" {
  people: List<Text> = ["m M", "a F", "b F"]
  expect both(Inn { booked: "1:a+b", rooms: "2" }, Inn {}, people) == "1:a 2:b | 1:m"
  expect both(Inn { booked: "1:a+b", rooms: "1" }, Inn {}, people) == "1:a | 1:m 2:b"
  expect both(Inn { booked: "1:pa+kid", rooms: "1" }, Inn {}, ["m M", family[0], family[2]])
    == "1:ma+kid | 1:m"
}

test "a lower limit sends away the highest numbers, once no other room is left to take" {
  people: List<Text> = ["o M", "n M", "m M"]
  expect both(Inn { booked: "1:m 2:x 3:n 4:o", rooms: "3" }, Inn {}, ["p M"] + people)
    == "1:m 3:n 4:o | 1:p"
  expect both(Inn { booked: "1:m 2:x 3:n 4:o", rooms: "2" }, Inn {}, people) == "1:m 3:n | 1:o"
  expect both(Inn { rooms: "1" }, Inn { booked: "1:m 2:n 3:o", rooms: "2" }, people)
    == "1:o | 1:m 2:n"
}

test "roommates are chosen across both hotels, and equal numbers aren't one room" {
  expect both(Inn { booked: "1:a", rooms: "1" }, Inn { booked: "1:b" }, [b, a]) == "1:a+b"
  expect both(Inn { booked: "1:m", rooms: "1" }, Inn { booked: "1:a" }, ["m M", b, a])
    == "1:m | 1:a+b"
  expect both(Inn { booked: "1:a", rooms: "1" }, Inn { booked: "1:b" }, [
    a,
    b,
    "c F sharing=anyone",
  ]) == "1:a+c | 1:b"
  chosen: List<Text> = ["b F roommate=c", "c F roommate=b", a]
  expect both(Inn { booked: "1:a+b", rooms: "1" }, Inn { booked: "1:c" }, chosen) == "1:a | 1:b+c"
}

test "newcomers take an empty, wholly paid room that they fit before one is added" {
  paid = Inn { booked: "1:x", late_fee: 100, beds: 2 }
  expect both(Inn {}, paid, ["m M", "n M"]) == "1:n | 1:m"
  expect both(Inn { booked: "1:y", late_fee: each(50, 100) }, paid, ["m M"]) == "1:m | 1:"
  expect both(Inn {}, paid, family) == "1:ma+pa+kid | 1:"
  expect both(Inn {}, Inn { ..paid, late_fee: 99 }, ["m M"]) == "1:m"
  expect both(Inn { booked: "1:a+b" }, paid, ["a F", "b F"]) == "1:a 2:b | 1:"
}

test "a room that has to go is refused if it doesn't fit, and isn't parted" {
  too_small = "{full}, and ma + pa + kid don't fit in the 2 beds of a room at lake. "
    + "Ask for another room, or a larger one"
  expect both(Inn { rooms: "1" }, Inn { beds: 2 }, ["m M"] + family) == too_small
  expect both(Inn { rooms: "1" }, Inn { beds: 2 }, family + ["m M"]) == "1:ma+pa+kid | 1:m"
  lake = Inn { booked: "1:ma+pa", beds: 2, late_fee: 100 }
  expect both(Inn { rooms: "0" }, lake, family) == too_small
  expect both(Inn { rooms: "1" }, lake, family) == "1:ma+pa+kid | 1:"
}

test "roommates stay together when their overflow hotel is dropped" {
  (dali, lake) = (Inn { booked: "1:a" }, Inn { booked: "1:b+d 2:c+e" })
  people = ["a", "b", "c", "d", "e"].map(id => "{id} F sharing=anyone")
  expect planned([dali.row("dali", "")], lists_of(dali, lake), people, 21) == "1:a 2:b+d 3:c+e"
}

test "overflow guests come back in the sheet's order, after the newcomers" {
  lake = Inn { booked: "1:m 2:n", price: 300 }
  expect both(Inn { rooms: "1" }, lake, ["n M", "m M"], day: 20) == "1:n | 1:m"
  expect both(Inn { rooms: "1" }, lake, ["n M", "m M", "o M"], day: 20) == "1:o | 1:m 2:n"
  expect both(Inn {}, Inn { ..lake, late_fee: 0 }, ["n M", "m M"]) == "1:n 2:m"
}

test "those who would owe a fee come back only if the two hotels are paid less" {
  // Giving up the overflow room saves half its price.
  (dali, break_even) = each((Inn {}, 800), (Inn { booked: "1:x" }, 400))
  expect both(dali, Inn { booked: "1:m", price: break_even }, ["m M"]) == "| 1:m"
  expect both(dali, Inn { booked: "1:m", price: break_even + 1 }, ["m M"]) == "1:m"
}

test "an empty, wholly paid room brings back one roomful, unless theirs is wholly paid too" {
  dali = Inn { booked: "1:", late_fee: 100 }
  expect both(dali, Inn { booked: "1:m 2:n", late_fee: 99 }, ["n M", "m M"]) == "1:n | 1:m"
  expect both(dali, Inn { booked: "1:m", late_fee: 100 }, ["m M"]) == "1: | 1:m"
  expect both(dali, Inn { booked: "1:m", price: 0 }, ["m M"]) == "1: | 1:m"
}

test "an overflow guest who needs another room gets the main hotel's spare one, at any price" {
  expect both(Inn { price: 900 }, Inn { booked: "1:a+b" }, ["a F", "b F"]) == "1:b | 1:a"
  expect both(Inn { price: 900 }, Inn { booked: "1:a+b 2:x" }, ["a F", "b F"]) == "| 1:a 2:b"
}

test "two strangers aren't moved together just to leave a wholly paid overflow room empty" {
  lake = Inn { booked: "1:a 2:b", late_fee: 100 }
  expect both(Inn { booked: "1:m" }, lake, [a, b, "m M"]) == "1:m | 1:a 2:b"
  expect both(Inn { booked: "1:x" }, lake, [a, b, "m M"]) == "1:m | 1:a 2:b"
  expect both(Inn { booked: "1:a" }, Inn { ..lake, booked: "1:b" }, [a, b]) == "1:a | 1:b"
}

test "they are moved together to free a room that someone needs, at either hotel" {
  lake = Inn { booked: "1:a 2:b", late_fee: 100 }
  expect both(Inn { rooms: each("0", "") }, lake, [a, b, "m M"]) == "| 1:a+b 2:m"
  dali = Inn { ..lake, rooms: "2" }
  expect both(dali, Inn { booked: "1:m" }, [a, b, "m M"]) == "1:a+b 2:m"
  empty = Inn { booked: "1:", late_fee: 100, beds: 2 }
  expect both(dali, empty, [a, b, "m M"]) == "1:a 2:b | 1:m"
  expect both(dali, empty, [a, b] + family) == "1:a+b 2:ma+pa+kid | 1:"
}

test "an empty overflow room doesn't keep two apart who can give up a room at the main hotel" {
  expect both(Inn { booked: "1:a 2:b" }, Inn { booked: "1: 2:", late_fee: 100 }, [a, b])
    == "1:a+b | 1: 2:"
}

type Few = Int where 0 <= it <= 4

// Everyone here needs a room of their own.
test "a run is refused exactly when the two limits together are too few" (
  at_main: Few,
  at_lake: Few,
  newcomers: Few,
  limits: (Few, Few),
  paid: (Bool, Bool),
) {
  ids = List.filled_by(at_main + at_lake + newcomers, number => "t{number}")
  rooms = List.filled_by(ids.size, at => "{at + 1}:{ids[at]}")
  (main_rooms, lake_rooms) =
    (rooms[..at_main].join(" "), rooms[at_main..at_main + at_lake].join(" "))
  (main_limit, lake_limit) = ("{limits.0}", "{limits.1}")
  people = ids.reversed().map(id => "{id} M")
  outcome = both(
    Inn { booked: main_rooms, rooms: main_limit, late_fee: if paid.0 { 100 } else { 50 } },
    Inn { booked: lake_rooms, rooms: lake_limit, late_fee: if paid.1 { 100 } else { 50 } },
    people,
  )

  expect outcome.starts_with(full) == (ids.size > limits.0 + limits.1)
}
