import ./fixtures { group_of, march, short_tour }
import ./history { History }

// The last letter, when the group is `first` on 1 March and `second` on this day.
fn last_letter(first: [Text], second: [Text], day: Int = 2) -> Text {
  history = History()
    .amended(short_tour(), group_of(first), march(1))
    .amended(short_tour(), group_of(second), march(day))
  written = history.account("xian").letters
  text(written, written.size - 1)
}

test "the first list has a line for each run of nights with the same guests" {
  people: List<Text> = ["ma F family=B1", "kid M family=B1 own_adult=ma departs=2027-04-02", "bo M"]
  expect last_letter(people, people) == """
    FIRST ROOMING LIST
    Hotel: Xi'an Hotel
    Booking: G1
    Date: 2027-03-01

    Room 1, in 2027-04-01, out 2027-04-02: MA (ma, F) + KID (kid, M, child)
    Room 1, in 2027-04-02, out 2027-04-03: MA (ma, F)
    Room 2, in 2027-04-01, out 2027-04-03: BO (bo, M)

    The whole list has 4 room-nights and 5 guest-nights.
    Please confirm the first list.

    """
}

test "an amendment has only the rooms and nights that changed" {
  expect last_letter(
    ["a F", "b F departs=2027-04-02", "c F arrives=2027-04-02", "d F arrives=2027-04-02"],
    ["a F", "b F departs=2027-04-02", "e M departs=2027-04-02", "f F arrives=2027-04-02"],
  ) == """
    ROOMING LIST AMENDMENT 1
    Hotel: Xi'an Hotel
    Booking: G1
    Date: 2027-03-02

    Apply this after the first list. All other rooms and nights stay as they are.

    CHANGE Room 3, in 2027-04-02, out 2027-04-03
      was: C (c, F)
      now: F (f, F)

    CANCEL Room 4, in 2027-04-02, out 2027-04-03
      was: D (d, F)

    ADD Room 5, in 2027-04-01, out 2027-04-02
      now: E (e, M)

    This amendment carries no cancellation fee.
    The whole list has 5 room-nights and 5 guest-nights.
    Please confirm amendment 1.

    """
}

test "a room that's paid for is emptied, and not canceled" {
  expect last_letter(["a F"], [], day: 21).contains("now: no guests, but please keep the room\n")
}

test "an amendment that only adds, changes or empties rooms says nothing of a fee" {
  expect not last_letter(["a F"], each(["a F", "b F"], ["b F"]), each(2, 21)).contains("fee")
  expect not last_letter(["a F"], [], day: 21).contains("fee")
}

test "a letter's file name gives back its hotel and number" {
  (hotel, number) = (each("xian", "7_days"), each(0, 1, 10, 100))
  expect parse_file_name(file_name(hotel, number)) == (hotel, number)
}
