// The commands, on tours that have an overflow hotel. allotment.tests has the rules for one night.
import server/scenarios { CommandResult, run_command }
import ./fixtures { a, april, b, c, d, march }
import ./scenes {
  HotelRow, inn, is_refused, lodge, saved_files, set_hotels, set_traveler_rows, set_travelers,
  with_no_files, xian,
}

const old_town_inn = HotelRow {
  id: "shaxi",
  name: "Old Town Inn",
  reference: "S1",
  check_in: april(2),
  check_out: april(3),
  beds: 3,
  price: "360",
  free_until: march(10),
  late_fee: 100,
}

test "a guest goes to the overflow hotel, and comes back once that's cheaper" with scenarios {
  with_no_files(() => {
    couple: List<Text> = ["A1,Zhang Wei,M,adult,B1,,known,,,", "A2,Li Na,F,adult,B1,,known,,,"]
    women: List<Text> = ["A3,Wang Fang,F,adult,,,anyone,,,", "A4,Liu Yang,F,adult,,,anyone,,,"]
    man: List<Text> = ["A5,Zhao Lei,M,adult,,,anyone,,,"]
    set_hotels([HotelRow { ..inn, rooms: 3 }, lodge])
    set_traveler_rows(couple + women + man)
    expect run_command("t amend --today 2027-03-10") == CommandResult {
      stdout: """
        Wrote letters/dali-00-list.txt

        Hotel  Room  From        Nights  Reason                Yuan
        dali      3  2027-04-01       2  A5 has no roommate  400.00
        Extra cost for the operator: 400.00 yuan
        That's 400.00 yuan more than before.

        """,
    }

    small_inn = HotelRow { ..inn, rooms: 2 }
    set_hotels([small_inn, lodge])
    expect run_command("t amend --today 2027-03-20") == CommandResult {
      stdout: """
        Wrote letters/dali-01-amendment.txt
        Wrote letters/lake-00-list.txt

        Hotel  Room  From        Nights  Reason                Yuan
        lake      1  2027-04-01       2  A5 has no roommate  400.00
        lake      1  2027-04-01       2  dearer than dali    200.00
        Extra cost for the operator: 600.00 yuan
        That's 200.00 yuan more than before.
        Note: earlier letters aren't confirmed yet by dali. Check that they were sent.

        """,
    }

    expect run_command("t night 2027-04-02") == CommandResult {
      stdout: """
        Erhai Inn (dali)
        Room 1: Zhang Wei (A1, M) + Li Na (A2, F)
        Room 2: Wang Fang (A3, F) + Liu Yang (A4, F)

        Lake Lodge (lake)
        Room 1: Zhao Lei (A5, M)

        """,
    }

    set_hotels([small_inn, HotelRow { ..lodge, rooms: 1 }])
    set_traveler_rows(couple + women + man + ["A6,Chen Jing,F,adult,,,known,,,"])
    before = saved_files()
    expect before.keys().sorted() == [
      "history.json", "letters/dali-00-list.txt", "letters/dali-01-amendment.txt",
      "letters/lake-00-list.txt",
    ]
    for option in ["", " --dry-run"] {
      expect is_refused(
        "t amend --today 2027-03-21{option}",
        naming: "dali has too few rooms for the night of 2027-04-01",
      )
    }

    expect saved_files() == before
    set_hotels([small_inn, HotelRow { ..lodge, rooms: 1, late_fee: 60 }])
    set_traveler_rows(couple + man)
    expect run_command("t amend --today 2027-03-26 --dry-run") == CommandResult {
      stdout: """
        Would write letters/dali-02-amendment.txt:

        ROOMING LIST AMENDMENT 2
        Hotel: Erhai Inn
        Booking: R1
        Date: 2027-03-26

        Apply this after amendment 1. All other rooms and nights stay as they are.

        CANCEL Room 2, in 2027-04-01, out 2027-04-03
          was: Wang Fang (A3, F) + Liu Yang (A4, F)

        The cancellation fee for this amendment is 400.00 yuan.
        The whole list has 2 room-nights and 4 guest-nights.
        Please confirm amendment 2.

        Hotel  Room  From        Nights  Reason                         Yuan
        lake      1  2027-04-01       2  A5 has no roommate           400.00
        lake      1  2027-04-01       2  dearer than dali             200.00
        dali      2  2027-04-01       2  canceled after the deadline  400.00
        Extra cost for the operator: 1,000.00 yuan
        That's 400.00 yuan more than before.
        Note: earlier letters aren't confirmed yet by dali, lake. Check that they were sent.

        """,
    }

    set_hotels([small_inn, HotelRow { ..lodge, rooms: 1 }])
    expect run_command("t amend --today 2027-03-26") == CommandResult {
      stdout: """
        Wrote letters/dali-02-amendment.txt
        Wrote letters/lake-01-amendment.txt

        Hotel  Room  From        Nights  Reason                         Yuan
        lake      1  2027-04-01       2  canceled after the deadline  300.00
        dali      2  2027-04-01       2  A5 has no roommate           400.00
        Extra cost for the operator: 700.00 yuan
        That's 100.00 yuan more than before.
        Note: earlier letters aren't confirmed yet by dali, lake. Check that they were sent.

        """,
    }
  })
}

test "each night has its own limit, and an overflow row stands anywhere" with scenarios {
  with_no_files(() => {
    lake = HotelRow { ..lodge, price: "300" }
    first_night = HotelRow { ..inn, check_out: april(2) }
    var rows: List<HotelRow> = [first_night, HotelRow { ..inn, check_in: april(2), rooms: 1 }]
    rows.insert(each(0..3), lake)
    set_hotels(rows)
    set_traveler_rows([
      "S1,Zhou Min,F,adult,,,single,,,",
      "C1,Chen Jun,M,adult,B2,,known,,,",
      "C2,Liu Yang,F,adult,B2,,known,,,",
      "C3,Chen Yu,F,child,B2,C2,,,,",
    ])
    expect run_command("t amend --today 2027-03-10 --dry-run") == CommandResult {
      stdout: """
        Would write letters/dali-00-list.txt:

        FIRST ROOMING LIST
        Hotel: Erhai Inn
        Booking: R1
        Date: 2027-03-10

        Room 1, in 2027-04-01, out 2027-04-02: Chen Jun (C1, M) + Liu Yang (C2, F) + Chen Yu (C3, F, child)
        Room 2, in 2027-04-01, out 2027-04-03: Zhou Min (S1, F)

        The whole list has 3 room-nights and 5 guest-nights.
        Please confirm the first list.

        Would write letters/lake-00-list.txt:

        FIRST ROOMING LIST
        Hotel: Lake Lodge
        Booking: L1
        Date: 2027-03-10

        Room 1, in 2027-04-02, out 2027-04-03: Chen Jun (C1, M) + Liu Yang (C2, F) + Chen Yu (C3, F, child)

        The whole list has 1 room-night and 3 guest-nights.
        Please confirm the first list.

        No extra cost for the operator.

        """,
    }

    set_hotels([HotelRow { ..first_night, rooms: 2 }, lake, old_town_inn])
    expect is_refused("t amend --today 2027-03-10", naming: "overflow_for")
  })
}

test "an overflow hotel that has a letter is treated like any other" with scenarios {
  with_no_files(() => {
    one_night = HotelRow { ..xian, check_out: april(2) }
    lake = HotelRow {
      ..one_night,
      id: "lake",
      name: "Lake",
      reference: "L1",
      late_fee: 25,
      overflow_for: "xian",
    }

    set_hotels([HotelRow { ..one_night, rooms: 1 }, lake])
    set_travelers([a, b, c, d])
    expect run_command("t amend --today 2027-03-01").exit_code == 0
    expect run_command("t confirm lake 0").exit_code == 0
    expect run_command("t list lake --confirmed").stdout.contains("C (c, F) + D (d, F)")

    set_hotels([HotelRow { ..one_night, rooms: 1 }, HotelRow { ..lake, name: "Lodge" }])
    expect is_refused("t amend --today 2027-03-02", naming: "--renamed lake")
    expect run_command("t amend --today 2027-03-02 --renamed lake").exit_code == 0
    expect run_command("t night 2027-04-01").stdout
      == "Lodge (lake)\nRoom 1: C (c, F) + D (d, F)\n\nXian (xian)\nRoom 1: A (a, F) + B (b, F)\n"

    set_hotels([HotelRow { ..one_night, rooms: 2 }])
    expect is_refused("t amend --today 2027-03-11 --drop xian", naming: "--drop lake")
    expect run_command("t amend --today 2027-03-11 --drop lake").stdout
      .contains("lake      1  2027-04-01       1  canceled after the deadline  100.00\n")
  })
}

test "two who stay on fill the free beds of wholly paid rooms at both hotels" with scenarios {
  with_no_files(() => {
    set_hotels([
      HotelRow { ..inn, check_out: april(2), free_until: march(25) },
      HotelRow { ..old_town_inn, rooms: 1 },
      HotelRow {
        ..lodge,
        check_in: april(2),
        free_until: march(10),
        late_fee: 100,
        overflow_for: "shaxi",
      },
    ])
    first_night: List<Text> = [
      "A,Ann,F,adult,,,anyone,,,2027-04-02", "B,Bea,F,adult,,,anyone,,,2027-04-02",
    ]
    cat = "C,Cat,F,adult,,,anyone,,2027-04-02,"
    dee = "D,Dee,F,adult,,,anyone,,2027-04-02,"
    eve = "E,Eve,F,adult,,,anyone,,2027-04-02,"
    fay = "F,Fay,F,adult,,,anyone,,2027-04-02,"
    set_traveler_rows(first_night + [cat, dee, eve, fay])
    expect run_command("t amend --today 2027-03-01") == CommandResult {
      stdout: """
        Wrote letters/dali-00-list.txt
        Wrote letters/shaxi-00-list.txt
        Wrote letters/lake-00-list.txt

        Hotel  Room  From        Nights  Reason               Yuan
        lake      1  2027-04-02       1  dearer than shaxi  140.00
        Extra cost for the operator: 140.00 yuan
        That's 140.00 yuan more than before.

        """,
    }

    set_traveler_rows(first_night + [cat, eve])
    expect run_command("t amend --today 2027-03-20") == CommandResult {
      stdout: """
        Wrote letters/shaxi-01-amendment.txt
        Wrote letters/lake-01-amendment.txt

        Hotel  Room  From        Nights  Reason               Yuan
        shaxi     1  2027-04-02       1  C has no roommate  180.00
        lake      1  2027-04-02       1  E has no roommate  180.00
        lake      1  2027-04-02       1  dearer than shaxi  140.00
        Extra cost for the operator: 500.00 yuan
        That's 360.00 yuan more than before.
        Note: earlier letters aren't confirmed yet by dali, shaxi, lake. Check that they were sent.

        """,
    }

    set_traveler_rows(["A,Ann,F,adult,,,anyone,,,", "B,Bea,F,adult,,,anyone,,,", cat, eve])
    expect run_command("t amend --today 2027-03-21 --dry-run") == CommandResult {
      stdout: """
        Would write letters/shaxi-02-amendment.txt:

        ROOMING LIST AMENDMENT 2
        Hotel: Old Town Inn
        Booking: S1
        Date: 2027-03-21

        Apply this after amendment 1. All other rooms and nights stay as they are.

        CHANGE Room 1, in 2027-04-02, out 2027-04-03
          was: Cat (C, F)
          now: Ann (A, F) + Cat (C, F)

        The whole list has 1 room-night and 2 guest-nights.
        Please confirm amendment 2.

        Would write letters/lake-02-amendment.txt:

        ROOMING LIST AMENDMENT 2
        Hotel: Lake Lodge
        Booking: L1
        Date: 2027-03-21

        Apply this after amendment 1. All other rooms and nights stay as they are.

        CHANGE Room 1, in 2027-04-02, out 2027-04-03
          was: Eve (E, F)
          now: Bea (B, F) + Eve (E, F)

        The whole list has 1 room-night and 2 guest-nights.
        Please confirm amendment 2.

        Hotel  Room  From        Nights  Reason               Yuan
        lake      1  2027-04-02       1  dearer than shaxi  140.00
        Extra cost for the operator: 140.00 yuan
        That's 360.00 yuan less than before.
        Note: earlier letters aren't confirmed yet by dali, shaxi, lake. Check that they were sent.

        """,
    }
  })
}
