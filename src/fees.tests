// Late fees, as the commands print them and the letters state them.
import server/scenarios { CommandResult, read_file, remove_file, run_command, write_file }
import ./fixtures { a, april, b, march }
import ./main { with_files }
import ./scenes {
  HotelRow, dali, inn, is_refused, lodge, set_hotels, set_traveler_rows, set_travelers,
  with_no_files, with_tour, xian,
}

// The table of extra costs.

test "late cancellations are weighed for each hotel, and their cost is shown" with scenarios {
  with_tour(() => {
    set_travelers([a, "c F sharing=anyone roommate=d"])
    expect run_command("t amend --today 2027-03-15").stdout == """
      Wrote letters/xian-01-amendment.txt
      Wrote letters/dali-01-amendment.txt

      Hotel  Room  From        Nights  Reason                         Yuan
      xian      1  2027-04-01       2  a has no roommate            400.00
      xian      2  2027-04-01       2  c has no roommate            400.00
      dali      2  2027-04-03       1  canceled after the deadline  150.00
      Extra cost for the operator: 950.00 yuan
      That's 950.00 yuan more than before.
      Note: c asks for d, who isn't in the group.
      Note: earlier letters aren't confirmed yet by xian, dali. Check that they were sent.

      """
    expect run_command("t amend --today 2027-03-16").stdout
      .starts_with("No hotel's list has changed")
  })
}

test "a fee has its own line, and stays when an empty bed is filled" with scenarios {
  with_tour(() => {
    set_travelers([a, b])
    expect run_command("t amend --today 2027-03-15").exit_code == 0
    set_travelers([a, b, "m M sharing=single"])
    expect run_command("t amend --today 2027-03-16").stdout.contains("800.00 yuan less than before")
    set_travelers([a, b, "m M"])
    expect run_command("t amend --today 2027-03-17").stdout.contains("""
      Hotel  Room  From        Nights  Reason                         Yuan
      xian      2  2027-04-01       2  m has no roommate            400.00
      dali      2  2027-04-03       1  canceled after the deadline  150.00
      dali      2  2027-04-03       1  m has no roommate            150.00
      Extra cost for the operator: 700.00 yuan
      """)
  })
}

// The fee that a letter states.

// The two hotels of `with_six`.
const dear_inn = HotelRow { ..inn, check_out: april(4), price: "800" }

const shaxi = HotelRow {
  id: "shaxi",
  name: "Old Town Inn",
  reference: "S1",
  check_in: april(4),
  check_out: april(6),
  beds: 3,
  price: "333.33",
  free_until: march(10),
  late_fee: 50,
}

// A couple, two women who share, and two who each paid for a single.
fn set_six(without: [Str], a6_departs: Str = "") {
  rows: List<Text> = [
    "A1,Zhang Wei,M,adult,B1,,known,,,",
    "A2,Li Na,F,adult,B1,,known,,,",
    "A3,Wang Fang,F,adult,,,anyone,,,",
    "A4,Liu Yang,F,adult,,,anyone,,,",
    "A5,Zhao Lei,M,adult,,,single,,,",
    "A6,Zhou Min,F,adult,,,single,,,{a6_departs}",
  ]

  coming = rows.filter(row => not without.has(row[..2]))
  set_traveler_rows(coming)
}

// Runs a test's commands once all six have their first lists at Dali and Shaxi.
fn with_six(scene: fn()) {
  with_no_files(() => {
    set_hotels([dear_inn, shaxi])
    set_six(without: [])
    expect run_command("t amend --today 2027-03-01") == CommandResult {
      stdout: """
        Wrote letters/dali-00-list.txt
        Wrote letters/shaxi-00-list.txt

        No extra cost for the operator.

        """,
    }

    scene()
  })
}

test "each hotel is told its own fee, which is none on the deadline's day" with scenarios {
  with_six(() => {
    set_six(without: ["A5"])
    expect run_command("t amend --today 2027-03-18 --dry-run") == CommandResult {
      stdout: """
        Would write letters/dali-01-amendment.txt:

        ROOMING LIST AMENDMENT 1
        Hotel: Erhai Inn
        Booking: R1
        Date: 2027-03-18

        Apply this after the first list. All other rooms and nights stay as they are.

        CANCEL Room 3, in 2027-04-01, out 2027-04-04
          was: Zhao Lei (A5, M)

        This amendment carries no cancellation fee.
        The whole list has 9 room-nights and 15 guest-nights.
        Please confirm amendment 1.

        Would write letters/shaxi-01-amendment.txt:

        ROOMING LIST AMENDMENT 1
        Hotel: Old Town Inn
        Booking: S1
        Date: 2027-03-18

        Apply this after the first list. All other rooms and nights stay as they are.

        CANCEL Room 3, in 2027-04-04, out 2027-04-06
          was: Zhao Lei (A5, M)

        The cancellation fee for this amendment is 333.34 yuan.
        The whole list has 6 room-nights and 10 guest-nights.
        Please confirm amendment 1.

        Hotel  Room  From        Nights  Reason                         Yuan
        shaxi     3  2027-04-04       2  canceled after the deadline  333.34
        Extra cost for the operator: 333.34 yuan
        That's 333.34 yuan more than before.
        Note: earlier letters aren't confirmed yet by dali, shaxi. Check that they were sent.

        """,
    }
  })
}

test "a guest who is left alone costs money, but brings no line about a fee" with scenarios {
  with_six(() => {
    set_six(without: ["A4"])
    expect run_command("t amend --today 2027-03-19 --dry-run") == CommandResult {
      stdout: """
        Would write letters/dali-01-amendment.txt:

        ROOMING LIST AMENDMENT 1
        Hotel: Erhai Inn
        Booking: R1
        Date: 2027-03-19

        Apply this after the first list. All other rooms and nights stay as they are.

        CHANGE Room 2, in 2027-04-01, out 2027-04-04
          was: Wang Fang (A3, F) + Liu Yang (A4, F)
          now: Wang Fang (A3, F)

        The whole list has 12 room-nights and 15 guest-nights.
        Please confirm amendment 1.

        Would write letters/shaxi-01-amendment.txt:

        ROOMING LIST AMENDMENT 1
        Hotel: Old Town Inn
        Booking: S1
        Date: 2027-03-19

        Apply this after the first list. All other rooms and nights stay as they are.

        CHANGE Room 2, in 2027-04-04, out 2027-04-06
          was: Wang Fang (A3, F) + Liu Yang (A4, F)
          now: Wang Fang (A3, F)

        The whole list has 8 room-nights and 10 guest-nights.
        Please confirm amendment 1.

        Hotel  Room  From        Nights  Reason                  Yuan
        dali      2  2027-04-01       3  A3 has no roommate  1,200.00
        shaxi     2  2027-04-04       2  A3 has no roommate    333.34
        Extra cost for the operator: 1,533.34 yuan
        That's 1,533.34 yuan more than before.
        Note: earlier letters aren't confirmed yet by dali, shaxi. Check that they were sent.

        """,
    }
  })
}

test "a room that the hotel took back adds nothing to the letter's fee" with scenarios {
  with_six(() => {
    set_hotels([HotelRow { ..dear_inn, rooms: 3 }, shaxi])
    set_six(without: ["A5", "A6"])
    expect run_command("t amend --today 2027-03-19 --dry-run") == CommandResult {
      stdout: """
        Would write letters/dali-01-amendment.txt:

        ROOMING LIST AMENDMENT 1
        Hotel: Erhai Inn
        Booking: R1
        Date: 2027-03-19

        Apply this after the first list. All other rooms and nights stay as they are.

        CANCEL Room 3, in 2027-04-01, out 2027-04-04
          was: Zhao Lei (A5, M)

        CANCEL Room 4, in 2027-04-01, out 2027-04-04
          was: Zhou Min (A6, F)

        The cancellation fee for this amendment is 1,200.00 yuan.
        The whole list has 6 room-nights and 12 guest-nights.
        Please confirm amendment 1.

        Would write letters/shaxi-01-amendment.txt:

        ROOMING LIST AMENDMENT 1
        Hotel: Old Town Inn
        Booking: S1
        Date: 2027-03-19

        Apply this after the first list. All other rooms and nights stay as they are.

        CANCEL Room 3, in 2027-04-04, out 2027-04-06
          was: Zhao Lei (A5, M)

        CANCEL Room 4, in 2027-04-04, out 2027-04-06
          was: Zhou Min (A6, F)

        The cancellation fee for this amendment is 666.68 yuan.
        The whole list has 4 room-nights and 8 guest-nights.
        Please confirm amendment 1.

        Hotel  Room  From        Nights  Reason                           Yuan
        dali      3  2027-04-01       3  canceled after the deadline  1,200.00
        shaxi     3  2027-04-04       2  canceled after the deadline    333.34
        shaxi     4  2027-04-04       2  canceled after the deadline    333.34
        Extra cost for the operator: 1,866.68 yuan
        That's 1,866.68 yuan more than before.
        Note: earlier letters aren't confirmed yet by dali, shaxi. Check that they were sent.

        """,
    }
  })
}

test "a hotel that's removed is told its fee, on the terms that it last had" with scenarios {
  with_six(() => {
    lake = HotelRow {
      ..lodge,
      check_in: april(4),
      check_out: april(6),
      price: "300",
      overflow_for: "",
    }

    set_hotels([dear_inn, lake])
    expect is_refused("t amend --today 2027-03-19 --dry-run", naming: "--drop shaxi")
    expect run_command("t amend --today 2027-03-19 --dry-run --drop shaxi") == CommandResult {
      stdout: """
        Would write letters/shaxi-01-amendment.txt:

        ROOMING LIST AMENDMENT 1
        Hotel: Old Town Inn
        Booking: S1
        Date: 2027-03-19

        Apply this after the first list. All other rooms and nights stay as they are.

        CANCEL Room 1, in 2027-04-04, out 2027-04-06
          was: Zhang Wei (A1, M) + Li Na (A2, F)

        CANCEL Room 2, in 2027-04-04, out 2027-04-06
          was: Wang Fang (A3, F) + Liu Yang (A4, F)

        CANCEL Room 3, in 2027-04-04, out 2027-04-06
          was: Zhao Lei (A5, M)

        CANCEL Room 4, in 2027-04-04, out 2027-04-06
          was: Zhou Min (A6, F)

        The cancellation fee for this amendment is 1,333.36 yuan.
        The whole list has 0 room-nights and 0 guest-nights.
        Please confirm amendment 1.

        Would write letters/lake-00-list.txt:

        FIRST ROOMING LIST
        Hotel: Lake Lodge
        Booking: L1
        Date: 2027-03-19

        Room 1, in 2027-04-04, out 2027-04-06: Zhang Wei (A1, M) + Li Na (A2, F)
        Room 2, in 2027-04-04, out 2027-04-06: Wang Fang (A3, F) + Liu Yang (A4, F)
        Room 3, in 2027-04-04, out 2027-04-06: Zhao Lei (A5, M)
        Room 4, in 2027-04-04, out 2027-04-06: Zhou Min (A6, F)

        The whole list has 8 room-nights and 12 guest-nights.
        Please confirm the first list.

        Hotel  Room  From        Nights  Reason                         Yuan
        shaxi     1  2027-04-04       2  canceled after the deadline  333.34
        shaxi     2  2027-04-04       2  canceled after the deadline  333.34
        shaxi     3  2027-04-04       2  canceled after the deadline  333.34
        shaxi     4  2027-04-04       2  canceled after the deadline  333.34
        Extra cost for the operator: 1,333.36 yuan
        That's 1,333.36 yuan more than before.
        Note: earlier letters aren't confirmed yet by dali, shaxi. Check that they were sent.

        """,
    }
  })
}

test "the files state their fees, and a later letter counts only its own" with scenarios {
  with_six(() => {
    set_six(without: ["A5"])
    preview = run_command("t amend --today 2027-03-19 --dry-run").stdout
    expect run_command("t amend --today 2027-03-19") == CommandResult {
      stdout: """
        Wrote letters/dali-01-amendment.txt
        Wrote letters/shaxi-01-amendment.txt

        Hotel  Room  From        Nights  Reason                           Yuan
        dali      3  2027-04-01       3  canceled after the deadline  1,200.00
        shaxi     3  2027-04-04       2  canceled after the deadline    333.34
        Extra cost for the operator: 1,533.34 yuan
        That's 1,533.34 yuan more than before.
        Note: earlier letters aren't confirmed yet by dali, shaxi. Check that they were sent.

        """,
    }

    for (hotel, amount) in [("dali", "1,200.00"), ("shaxi", "333.34")] {
      text = read_file("t/letters/{hotel}-01-amendment.txt") else panic("that run wrote it")
      expect preview.contains(text)
        and text.contains(
          "\nThe cancellation fee for this amendment is {amount} yuan.\nThe whole list has "
        )
    }

    set_six(without: ["A4", "A5"], a6_departs: "2027-04-03")
    expect run_command("t amend --today 2027-03-20 --dry-run") == CommandResult {
      stdout: """
        Would write letters/dali-02-amendment.txt:

        ROOMING LIST AMENDMENT 2
        Hotel: Erhai Inn
        Booking: R1
        Date: 2027-03-20

        Apply this after amendment 1. All other rooms and nights stay as they are.

        CHANGE Room 2, in 2027-04-01, out 2027-04-04
          was: Wang Fang (A3, F) + Liu Yang (A4, F)
          now: Wang Fang (A3, F)

        CANCEL Room 4, in 2027-04-03, out 2027-04-04
          was: Zhou Min (A6, F)

        The cancellation fee for this amendment is 400.00 yuan.
        The whole list has 8 room-nights and 11 guest-nights.
        Please confirm amendment 2.

        Would write letters/shaxi-02-amendment.txt:

        ROOMING LIST AMENDMENT 2
        Hotel: Old Town Inn
        Booking: S1
        Date: 2027-03-20

        Apply this after amendment 1. All other rooms and nights stay as they are.

        CHANGE Room 2, in 2027-04-04, out 2027-04-06
          was: Wang Fang (A3, F) + Liu Yang (A4, F)
          now: Wang Fang (A3, F)

        CANCEL Room 4, in 2027-04-04, out 2027-04-06
          was: Zhou Min (A6, F)

        The cancellation fee for this amendment is 333.34 yuan.
        The whole list has 4 room-nights and 6 guest-nights.
        Please confirm amendment 2.

        Hotel  Room  From        Nights  Reason                           Yuan
        dali      2  2027-04-01       3  A3 has no roommate           1,200.00
        dali      3  2027-04-01       3  canceled after the deadline  1,200.00
        dali      4  2027-04-03       1  canceled after the deadline    400.00
        shaxi     2  2027-04-04       2  A3 has no roommate             333.34
        shaxi     3  2027-04-04       2  canceled after the deadline    333.34
        shaxi     4  2027-04-04       2  canceled after the deadline    333.34
        Extra cost for the operator: 3,800.02 yuan
        That's 2,266.68 yuan more than before.
        Note: earlier letters aren't confirmed yet by dali, shaxi. Check that they were sent.

        """,
    }

    expect run_command("t list dali") == CommandResult {
      stdout: """
        Erhai Inn, as of amendment 1

        Room 1, in 2027-04-01, out 2027-04-04: Zhang Wei (A1, M) + Li Na (A2, F)
        Room 2, in 2027-04-01, out 2027-04-04: Wang Fang (A3, F) + Liu Yang (A4, F)
        Room 4, in 2027-04-01, out 2027-04-04: Zhou Min (A6, F)

        The whole list has 9 room-nights and 15 guest-nights.

        """,
    }
  })
}

// Letters that are written again.

test "a lost letter is written again with the fee that it stated" with scenarios {
  with_tour(() => {
    name = "t/letters/dali-01-amendment.txt"
    set_travelers([a, b])
    expect run_command("t amend --today 2027-03-15").exit_code == 0
    letter = read_file(name) else panic("that run wrote it")
    expect letter.contains("\nThe cancellation fee for this amendment is 150.00 yuan.\n")

    // The next letter, on the same day and on other terms, has only its own fee.
    remove_file(name)
    set_hotels([xian, HotelRow { ..dali, price: "900", late_fee: 10 }])
    set_travelers([])
    expect run_command("t amend --today 2027-03-15 --cancel-most").exit_code == 0
    expect read_file(name) == letter
    expect read_file("t/letters/dali-02-amendment.txt") is some(text)
      and text.contains("\nThe cancellation fee for this amendment is 90.00 yuan.\n")
  })
}

// A release whose letters stated no fees wrote these two. The canceled room cost 200 yuan.
const history_before_fees =
  `{"checksum":"46661032b894dad35c0de94cbd3e5d002e0c7f5d4666dad3cdbdbe95913207dd","history":{`
    + `"accounts":{"dali":{"letters":[{"hotel":{"id":"dali","name":"Erhai Inn","reference":"R1"},`
    + `"date":"2027-03-01","changes":[[{"night":"2027-04-01","room":1},{"lodge":[{"id":"a","name"`
    + `:"A","sex":"female","is_child":false}]}],[{"night":"2027-04-01","room":2},{"lodge":[{"id":`
    + `"b","name":"B","sex":"female","is_child":false}]}]]},{"hotel":{"id":"dali","name":"Erhai I`
    + `nn","reference":"R1"},"date":"2027-03-19","changes":[[{"night":"2027-04-01","room":2},"can`
    + `cel"]]}],"confirmed_count":0,"name":"Erhai Inn"}},"rates":[[["dali","2027-04-01"],{"price"`
    + `:400.00,"free_until":"2027-03-18","late_fee":50}]],"extra_costs":[{"hotel":"dali","place":`
    + `{"night":"2027-04-01","room":2},"reason":"late_cancellation","amount":200.00}],"amended_on`
    + `":"2027-03-19"}}`

const letter_before_fees = """
  ROOMING LIST AMENDMENT 1
  Hotel: Erhai Inn
  Booking: R1
  Date: 2027-03-19

  Apply this after the first list. All other rooms and nights stay as they are.

  CANCEL Room 2, in 2027-04-01, out 2027-04-02
    was: B (b, F)

  The whole list has 1 room-night and 1 guest-night.
  Please confirm amendment 1.

  """

test "a letter from before fees were stated keeps its words, even if it's lost" with scenarios {
  with_files([("t/history.json", history_before_fees.bytes)], () => {
    name = "t/letters/dali-01-amendment.txt"
    if each(false, true) { write_file(name, letter_before_fees) }
    set_hotels([inn])
    set_travelers([])
    expect run_command("t amend --today 2027-03-20 --cancel-most").exit_code == 0
    expect read_file(name) == letter_before_fees
    expect read_file("t/letters/dali-02-amendment.txt") is some(text)
      and text.contains("\nThe cancellation fee for this amendment is 200.00 yuan.\n")
    expect run_command("t status").stdout.contains("operator: 400.00 yuan")
  })
}
