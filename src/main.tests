// These tests run the real main on a simulated machine.
import server/scenarios {
  CommandResult, move_clock, read_file, remove_file, run_command, start_command, write_file,
}
import ./fixtures { a, april, b, c, d, march, may }
import ./scenes {
  HotelRow, dali, inn, is_refused, lodge, round_trip, saved_files, set_hotels, set_traveler_rows,
  set_travelers, with_no_files, with_round_trip, with_tour, xian,
}

// Runs a test's commands on a machine that begins with these files. Only this file can name `main`.
pub fn with_files(files: [(Str, [u8])], scene: fn()) {
  scenarios.run(main, autostart: false, files: files, scene)
}

test "late cancellations are weighed for each hotel, and their cost is shown" with scenarios {
  with_tour(() => {
    set_travelers([a, "c F sharing=anyone roommate=d"])
    expect run_command("t amend --today 2027-03-15").stdout == """
      Wrote letters/xian-01-amendment.txt
      Wrote letters/dali-01-amendment.txt

      Hotel  Room  From        Nights  Reason                         Yuan
      xian      1  2027-04-01       2  a has no roommate            400.00
      xian      2  2027-04-01       2  c has no roommate            400.00
      dali      2  2027-04-03       1  canceled after the deadline  150.00
      Extra cost for the operator: 950.00 yuan
      That's 950.00 yuan more than before.
      Note: c asks for d, who isn't in the group.
      Note: earlier letters aren't confirmed yet by xian, dali. Check that they were sent.

      """
    expect run_command("t amend --today 2027-03-16").stdout
      .starts_with("No hotel's list has changed")
  })
}

test "a fee has its own line, and stays when an empty bed is filled" with scenarios {
  with_tour(() => {
    set_travelers([a, b])
    expect run_command("t amend --today 2027-03-15").exit_code == 0
    set_travelers([a, b, "m M sharing=single"])
    expect run_command("t amend --today 2027-03-16").stdout.contains("800.00 yuan less than before")
    set_travelers([a, b, "m M"])
    expect run_command("t amend --today 2027-03-17").stdout.contains("""
      Hotel  Room  From        Nights  Reason                         Yuan
      xian      2  2027-04-01       2  m has no roommate            400.00
      dali      2  2027-04-03       1  canceled after the deadline  150.00
      dali      2  2027-04-03       1  m has no roommate            150.00
      Extra cost for the operator: 700.00 yuan
      """)
  })
}

test "a run says so when some nights are over" with scenarios {
  with_tour(() => {
    expect not run_command("t amend --today 2027-04-01").stdout.contains("stay as they were")
    expect run_command("t amend --today 2027-04-02").stdout
      .contains("Note: the nights before 2027-04-02 stay as they were.\n")
  })
}

test "the note on relatives comes before the other notes, in a dry run too" with scenarios {
  with_tour(() => {
    set_travelers(["{a} family=B1", "m M family=B1", "n M family=B1", "{b} roommate=gone", c, d])
    expect run_command("t amend --today 2027-04-02{each("", " --dry-run")}").stdout.ends_with("""
      Note: m and a share as relatives, but haven't named each other.
      Note: b asks for gone, who isn't in the group.
      Note: the nights before 2027-04-02 stay as they were.
      Note: earlier letters aren't confirmed yet by xian, dali. Check that they were sent.

      """)
  })
}

test "only a hotel whose list changed gets a letter" with scenarios {
  with_tour(() => {
    for hotel in ["xian", "dali"] { expect run_command("t confirm {hotel} 0").exit_code == 0 }
    set_travelers([a, b, c, d, "m M sharing=single arrives=2027-04-03"])
    expect run_command("t amend --today 2027-03-02").stdout
      == "Wrote letters/dali-01-amendment.txt\n\nNo extra cost for the operator.\n"
  })
}

test "a dry run shows the letters that a real one writes, and saves nothing" with scenarios {
  with_tour(() => {
    set_travelers([a, b])
    saved = read_file("t/history.json")
    preview = run_command("t amend --today 2027-03-02 --dry-run").stdout
    expect read_file("t/history.json") == saved
    expect read_file("t/letters/xian-01-amendment.txt") is none
    expect run_command("t amend --today 2027-03-02").exit_code == 0
    expect read_file("t/letters/xian-01-amendment.txt") is some(text) and preview.contains(text)
  })
}

test "a deadline passes at midnight in China" with scenarios {
  with_tour(() => {
    set_travelers([a, b])
    move_clock(march(10).start_of_day() + 15h + 59m - Clock.now())
    expect run_command("t amend --dry-run").stdout.contains("No extra cost")
    move_clock(2m)
    expect run_command("t amend --dry-run").stdout.contains("operator: 800.00 yuan")
  })
}

test "bad input changes nothing" with scenarios {
  with_tour(() => {
    saved = read_file("t/history.json")
    set_travelers([a, "kid F family=B1 own_adult=ma"])
    expect run_command("t amend --today 2027-03-02") == CommandResult {
      exit_code: 1,
      stderr: "rooming: travelers.csv, line 3: own_adult ma isn't in the group\n",
    }

    expect read_file("t/history.json") == saved
    expect run_command("elsewhere amend").exit_code == 2
  })
}

test "a reader that goes away ends the tool with 141" with scenarios {
  with_tour(() => {
    process = start_command("t amend --today 2027-03-02")
    process.close_output()
    expect process.wait_for_exit(1m) == 141
  })
}

test "what a hotel confirmed is remembered" with scenarios {
  with_tour(() => {
    expect run_command("t confirm xian 0").exit_code == 0
    set_travelers([a, b])
    expect run_command("t amend --today 2027-03-11").exit_code == 0
    expect run_command("t status").stdout == """
      Hotel  Written      Confirmed       To do
      xian   amendment 1  the first list  get it confirmed
      dali   amendment 1  nothing         get it confirmed by 2027-03-12, as it cancels rooms

      Hotel  Room  From        Nights  Reason                 Yuan
      xian      2  2027-04-01       2  empty, but paid for  800.00
      Extra cost for the operator: 800.00 yuan

      """
    expect run_command("t list xian --confirmed").stdout == """
      Xian, as of the first list

      Room 1, in 2027-04-01, out 2027-04-03: A (a, F) + B (b, F)
      Room 2, in 2027-04-01, out 2027-04-03: C (c, F) + D (d, F)

      The whole list has 4 room-nights and 8 guest-nights.

      """
    expect run_command("t list dali --confirmed").stdout
      == "The hotel hasn't confirmed a list yet.\n"
    expect run_command("t confirm xian 1").stdout
      .contains("xian   amendment 1  amendment 1  nothing")
    expect run_command("t list xian --confirmed") == run_command("t list xian")
  })
}

test "only a letter that was written can be confirmed" with scenarios {
  with_tour(() => {
    expect run_command("t confirm xian 1")
      == CommandResult { exit_code: 1, stderr: "rooming: that hotel has no letter 1\n" }
    expect run_command("t confirm lhasa 0")
      == CommandResult { exit_code: 1, stderr: "rooming: no list has been written for lhasa\n" }
  })
}

test "of two families, only the one with three adults gets a note" with scenarios {
  with_no_files(() => {
    set_hotels([inn])
    set_traveler_rows([
      "C1,Chen Jun,M,adult,B2,,known,,,",
      "C2,Liu Yang,F,adult,B2,,known,,,",
      "C3,Chen Lei,M,adult,B2,,known,,,",
      "D1,Zhao Lei,M,adult,B3,,known,,,",
      "D2,Zhou Min,F,adult,B3,,known,,,",
      "D3,Zhao Yu,F,child,B3,D2,,,,",
    ])
    expect run_command("t amend --today 2027-03-10") == CommandResult {
      stdout: """
        Wrote letters/dali-00-list.txt

        Hotel  Room  From        Nights  Reason                Yuan
        dali      3  2027-04-01       2  C3 has no roommate  400.00
        Extra cost for the operator: 400.00 yuan
        That's 400.00 yuan more than before.
        Note: C1 and C2 share as relatives, but haven't named each other.

        """,
    }
  })
}

test "the leader's list has the letters' rooms and the last accepted name" with scenarios {
  with_tour(() => {
    set_travelers([c, d])
    set_hotels([HotelRow { ..xian, name: "Bell Tower" }])
    expect run_command("t amend --today 2027-03-11 --renamed xian --drop dali").exit_code == 0
    set_hotels([HotelRow { ..xian, name: "Wall Inn" }])
    expect run_command("t amend --today 2027-03-11 --renamed xian").exit_code == 0

    // It doesn't read the sheets, or write a missing letter.
    for name in ["hotels.csv", "travelers.csv", "letters/xian-00-list.txt"] {
      remove_file("t/{name}")
    }

    before = saved_files()
    expect run_command("t night 2027-04-02") == CommandResult {
      stdout: """
        Wall Inn (xian)
        Room 1: no guests, but please keep the room
        Room 2: C (c, F) + D (d, F)

        """,
    }

    expect run_command("t night {each("2027-03-31", "2027-04-03")}")
      == CommandResult { stdout: "No room is booked for that night.\n" }
    expect run_command("t night tomorrow").exit_code == 2
    expect saved_files() == before
  })
}

const old_town_inn = HotelRow {
  id: "shaxi",
  name: "Old Town Inn",
  reference: "S1",
  check_in: april(2),
  check_out: april(3),
  beds: 3,
  price: "360",
  free_until: march(10),
  late_fee: 100,
}

test "a guest goes to the overflow hotel, and comes back once that's cheaper" with scenarios {
  with_no_files(() => {
    couple: List<Text> = ["A1,Zhang Wei,M,adult,B1,,known,,,", "A2,Li Na,F,adult,B1,,known,,,"]
    women: List<Text> = ["A3,Wang Fang,F,adult,,,anyone,,,", "A4,Liu Yang,F,adult,,,anyone,,,"]
    man: List<Text> = ["A5,Zhao Lei,M,adult,,,anyone,,,"]
    set_hotels([HotelRow { ..inn, rooms: 3 }, lodge])
    set_traveler_rows(couple + women + man)
    expect run_command("t amend --today 2027-03-10") == CommandResult {
      stdout: """
        Wrote letters/dali-00-list.txt

        Hotel  Room  From        Nights  Reason                Yuan
        dali      3  2027-04-01       2  A5 has no roommate  400.00
        Extra cost for the operator: 400.00 yuan
        That's 400.00 yuan more than before.

        """,
    }

    small_inn = HotelRow { ..inn, rooms: 2 }
    set_hotels([small_inn, lodge])
    expect run_command("t amend --today 2027-03-20") == CommandResult {
      stdout: """
        Wrote letters/dali-01-amendment.txt
        Wrote letters/lake-00-list.txt

        Hotel  Room  From        Nights  Reason                Yuan
        lake      1  2027-04-01       2  A5 has no roommate  400.00
        lake      1  2027-04-01       2  dearer than dali    200.00
        Extra cost for the operator: 600.00 yuan
        That's 200.00 yuan more than before.
        Note: earlier letters aren't confirmed yet by dali. Check that they were sent.

        """,
    }

    expect run_command("t night 2027-04-02") == CommandResult {
      stdout: """
        Erhai Inn (dali)
        Room 1: Zhang Wei (A1, M) + Li Na (A2, F)
        Room 2: Wang Fang (A3, F) + Liu Yang (A4, F)

        Lake Lodge (lake)
        Room 1: Zhao Lei (A5, M)

        """,
    }

    set_hotels([small_inn, HotelRow { ..lodge, rooms: 1 }])
    set_traveler_rows(couple + women + man + ["A6,Chen Jing,F,adult,,,known,,,"])
    before = saved_files()
    expect before.keys().sorted() == [
      "history.json", "letters/dali-00-list.txt", "letters/dali-01-amendment.txt",
      "letters/lake-00-list.txt",
    ]
    for option in ["", " --dry-run"] {
      expect is_refused(
        "t amend --today 2027-03-21{option}",
        naming: "dali has too few rooms for the night of 2027-04-01",
      )
    }

    expect saved_files() == before
    set_hotels([small_inn, HotelRow { ..lodge, rooms: 1, late_fee: 60 }])
    set_traveler_rows(couple + man)
    expect run_command("t amend --today 2027-03-26 --dry-run") == CommandResult {
      stdout: """
        Would write letters/dali-02-amendment.txt:

        ROOMING LIST AMENDMENT 2
        Hotel: Erhai Inn
        Booking: R1
        Date: 2027-03-26

        Apply this after amendment 1. All other rooms and nights stay as they are.

        CANCEL Room 2, in 2027-04-01, out 2027-04-03
          was: Wang Fang (A3, F) + Liu Yang (A4, F)

        The cancellation fee for this amendment is 400.00 yuan.
        The whole list has 2 room-nights and 4 guest-nights.
        Please confirm amendment 2.

        Hotel  Room  From        Nights  Reason                         Yuan
        lake      1  2027-04-01       2  A5 has no roommate           400.00
        lake      1  2027-04-01       2  dearer than dali             200.00
        dali      2  2027-04-01       2  canceled after the deadline  400.00
        Extra cost for the operator: 1,000.00 yuan
        That's 400.00 yuan more than before.
        Note: earlier letters aren't confirmed yet by dali, lake. Check that they were sent.

        """,
    }

    set_hotels([small_inn, HotelRow { ..lodge, rooms: 1 }])
    expect run_command("t amend --today 2027-03-26") == CommandResult {
      stdout: """
        Wrote letters/dali-02-amendment.txt
        Wrote letters/lake-01-amendment.txt

        Hotel  Room  From        Nights  Reason                         Yuan
        lake      1  2027-04-01       2  canceled after the deadline  300.00
        dali      2  2027-04-01       2  A5 has no roommate           400.00
        Extra cost for the operator: 700.00 yuan
        That's 100.00 yuan more than before.
        Note: earlier letters aren't confirmed yet by dali, lake. Check that they were sent.

        """,
    }
  })
}

test "each night has its own limit, and an overflow row stands anywhere" with scenarios {
  with_no_files(() => {
    lake = HotelRow { ..lodge, price: "300" }
    first_night = HotelRow { ..inn, check_out: april(2) }
    var rows: List<HotelRow> = [first_night, HotelRow { ..inn, check_in: april(2), rooms: 1 }]
    rows.insert(each(0..3), lake)
    set_hotels(rows)
    set_traveler_rows([
      "S1,Zhou Min,F,adult,,,single,,,",
      "C1,Chen Jun,M,adult,B2,,known,,,",
      "C2,Liu Yang,F,adult,B2,,known,,,",
      "C3,Chen Yu,F,child,B2,C2,,,,",
    ])
    expect run_command("t amend --today 2027-03-10 --dry-run") == CommandResult {
      stdout: """
        Would write letters/dali-00-list.txt:

        FIRST ROOMING LIST
        Hotel: Erhai Inn
        Booking: R1
        Date: 2027-03-10

        Room 1, in 2027-04-01, out 2027-04-02: Chen Jun (C1, M) + Liu Yang (C2, F) + Chen Yu (C3, F, child)
        Room 2, in 2027-04-01, out 2027-04-03: Zhou Min (S1, F)

        The whole list has 3 room-nights and 5 guest-nights.
        Please confirm the first list.

        Would write letters/lake-00-list.txt:

        FIRST ROOMING LIST
        Hotel: Lake Lodge
        Booking: L1
        Date: 2027-03-10

        Room 1, in 2027-04-02, out 2027-04-03: Chen Jun (C1, M) + Liu Yang (C2, F) + Chen Yu (C3, F, child)

        The whole list has 1 room-night and 3 guest-nights.
        Please confirm the first list.

        No extra cost for the operator.

        """,
    }

    set_hotels([HotelRow { ..first_night, rooms: 2 }, lake, old_town_inn])
    expect is_refused("t amend --today 2027-03-10", naming: "overflow_for")
  })
}

test "an overflow hotel that has a letter is treated like any other" with scenarios {
  with_no_files(() => {
    one_night = HotelRow { ..xian, check_out: april(2) }
    lake = HotelRow {
      ..one_night,
      id: "lake",
      name: "Lake",
      reference: "L1",
      late_fee: 25,
      overflow_for: "xian",
    }

    set_hotels([HotelRow { ..one_night, rooms: 1 }, lake])
    set_travelers([a, b, c, d])
    expect run_command("t amend --today 2027-03-01").exit_code == 0
    expect run_command("t confirm lake 0").exit_code == 0
    expect run_command("t list lake --confirmed").stdout.contains("C (c, F) + D (d, F)")

    set_hotels([HotelRow { ..one_night, rooms: 1 }, HotelRow { ..lake, name: "Lodge" }])
    expect is_refused("t amend --today 2027-03-02", naming: "--renamed lake")
    expect run_command("t amend --today 2027-03-02 --renamed lake").exit_code == 0
    expect run_command("t night 2027-04-01").stdout
      == "Lodge (lake)\nRoom 1: C (c, F) + D (d, F)\n\nXian (xian)\nRoom 1: A (a, F) + B (b, F)\n"

    set_hotels([HotelRow { ..one_night, rooms: 2 }])
    expect is_refused("t amend --today 2027-03-11 --drop xian", naming: "--drop lake")
    expect run_command("t amend --today 2027-03-11 --drop lake").stdout
      .contains("lake      1  2027-04-01       1  canceled after the deadline  100.00\n")
  })
}

test "a lost letter is written again with the fee that it stated" with scenarios {
  with_tour(() => {
    name = "t/letters/dali-01-amendment.txt"
    set_travelers([a, b])
    expect run_command("t amend --today 2027-03-15").exit_code == 0
    letter = read_file(name) else panic("that run wrote it")
    expect letter.contains("\nThe cancellation fee for this amendment is 150.00 yuan.\n")

    // The next letter, on the same day and on other terms, has only its own fee.
    remove_file(name)
    set_hotels([xian, HotelRow { ..dali, price: "900", late_fee: 10 }])
    set_travelers([])
    expect run_command("t amend --today 2027-03-15 --cancel-most").exit_code == 0
    expect read_file(name) == letter
    expect read_file("t/letters/dali-02-amendment.txt") is some(text)
      and text.contains("\nThe cancellation fee for this amendment is 90.00 yuan.\n")
  })
}

// A release whose letters stated no fees wrote these two. The canceled room cost 200 yuan.
const history_before_fees =
  `{"checksum":"46661032b894dad35c0de94cbd3e5d002e0c7f5d4666dad3cdbdbe95913207dd","history":{`
    + `"accounts":{"dali":{"letters":[{"hotel":{"id":"dali","name":"Erhai Inn","reference":"R1"},`
    + `"date":"2027-03-01","changes":[[{"night":"2027-04-01","room":1},{"lodge":[{"id":"a","name"`
    + `:"A","sex":"female","is_child":false}]}],[{"night":"2027-04-01","room":2},{"lodge":[{"id":`
    + `"b","name":"B","sex":"female","is_child":false}]}]]},{"hotel":{"id":"dali","name":"Erhai I`
    + `nn","reference":"R1"},"date":"2027-03-19","changes":[[{"night":"2027-04-01","room":2},"can`
    + `cel"]]}],"confirmed_count":0,"name":"Erhai Inn"}},"rates":[[["dali","2027-04-01"],{"price"`
    + `:400.00,"free_until":"2027-03-18","late_fee":50}]],"extra_costs":[{"hotel":"dali","place":`
    + `{"night":"2027-04-01","room":2},"reason":"late_cancellation","amount":200.00}],"amended_on`
    + `":"2027-03-19"}}`

const letter_before_fees = """
  ROOMING LIST AMENDMENT 1
  Hotel: Erhai Inn
  Booking: R1
  Date: 2027-03-19

  Apply this after the first list. All other rooms and nights stay as they are.

  CANCEL Room 2, in 2027-04-01, out 2027-04-02
    was: B (b, F)

  The whole list has 1 room-night and 1 guest-night.
  Please confirm amendment 1.

  """

test "a letter from before fees were stated keeps its words, even if it's lost" with scenarios {
  with_files([("t/history.json", history_before_fees.bytes)], () => {
    name = "t/letters/dali-01-amendment.txt"
    if each(false, true) { write_file(name, letter_before_fees) }
    set_hotels([inn])
    set_travelers([])
    expect run_command("t amend --today 2027-03-20 --cancel-most").exit_code == 0
    expect read_file(name) == letter_before_fees
    expect read_file("t/letters/dali-02-amendment.txt") is some(text)
      and text.contains("\nThe cancellation fee for this amendment is 200.00 yuan.\n")
    expect run_command("t status").stdout.contains("operator: 400.00 yuan")
  })
}

// The two hotels of `with_six`.
const dear_inn = HotelRow { ..inn, check_out: april(4), price: "800" }

const shaxi = HotelRow {
  id: "shaxi",
  name: "Old Town Inn",
  reference: "S1",
  check_in: april(4),
  check_out: april(6),
  beds: 3,
  price: "333.33",
  free_until: march(10),
  late_fee: 50,
}

// A couple, two women who share, and two who each paid for a single.
fn set_six(without: [Str], a6_departs: Str = "") {
  rows: List<Text> = [
    "A1,Zhang Wei,M,adult,B1,,known,,,",
    "A2,Li Na,F,adult,B1,,known,,,",
    "A3,Wang Fang,F,adult,,,anyone,,,",
    "A4,Liu Yang,F,adult,,,anyone,,,",
    "A5,Zhao Lei,M,adult,,,single,,,",
    "A6,Zhou Min,F,adult,,,single,,,{a6_departs}",
  ]

  coming = rows.filter(row => not without.has(row[..2]))
  set_traveler_rows(coming)
}

// Runs a test's commands once all six have their first lists at Dali and Shaxi.
fn with_six(scene: fn()) {
  with_no_files(() => {
    set_hotels([dear_inn, shaxi])
    set_six(without: [])
    expect run_command("t amend --today 2027-03-01") == CommandResult {
      stdout: """
        Wrote letters/dali-00-list.txt
        Wrote letters/shaxi-00-list.txt

        No extra cost for the operator.

        """,
    }

    scene()
  })
}

test "each hotel is told its own fee, which is none on the deadline's day" with scenarios {
  with_six(() => {
    set_six(without: ["A5"])
    expect run_command("t amend --today 2027-03-18 --dry-run") == CommandResult {
      stdout: """
        Would write letters/dali-01-amendment.txt:

        ROOMING LIST AMENDMENT 1
        Hotel: Erhai Inn
        Booking: R1
        Date: 2027-03-18

        Apply this after the first list. All other rooms and nights stay as they are.

        CANCEL Room 3, in 2027-04-01, out 2027-04-04
          was: Zhao Lei (A5, M)

        This amendment carries no cancellation fee.
        The whole list has 9 room-nights and 15 guest-nights.
        Please confirm amendment 1.

        Would write letters/shaxi-01-amendment.txt:

        ROOMING LIST AMENDMENT 1
        Hotel: Old Town Inn
        Booking: S1
        Date: 2027-03-18

        Apply this after the first list. All other rooms and nights stay as they are.

        CANCEL Room 3, in 2027-04-04, out 2027-04-06
          was: Zhao Lei (A5, M)

        The cancellation fee for this amendment is 333.34 yuan.
        The whole list has 6 room-nights and 10 guest-nights.
        Please confirm amendment 1.

        Hotel  Room  From        Nights  Reason                         Yuan
        shaxi     3  2027-04-04       2  canceled after the deadline  333.34
        Extra cost for the operator: 333.34 yuan
        That's 333.34 yuan more than before.
        Note: earlier letters aren't confirmed yet by dali, shaxi. Check that they were sent.

        """,
    }
  })
}

test "a guest who is left alone costs money, but brings no line about a fee" with scenarios {
  with_six(() => {
    set_six(without: ["A4"])
    expect run_command("t amend --today 2027-03-19 --dry-run") == CommandResult {
      stdout: """
        Would write letters/dali-01-amendment.txt:

        ROOMING LIST AMENDMENT 1
        Hotel: Erhai Inn
        Booking: R1
        Date: 2027-03-19

        Apply this after the first list. All other rooms and nights stay as they are.

        CHANGE Room 2, in 2027-04-01, out 2027-04-04
          was: Wang Fang (A3, F) + Liu Yang (A4, F)
          now: Wang Fang (A3, F)

        The whole list has 12 room-nights and 15 guest-nights.
        Please confirm amendment 1.

        Would write letters/shaxi-01-amendment.txt:

        ROOMING LIST AMENDMENT 1
        Hotel: Old Town Inn
        Booking: S1
        Date: 2027-03-19

        Apply this after the first list. All other rooms and nights stay as they are.

        CHANGE Room 2, in 2027-04-04, out 2027-04-06
          was: Wang Fang (A3, F) + Liu Yang (A4, F)
          now: Wang Fang (A3, F)

        The whole list has 8 room-nights and 10 guest-nights.
        Please confirm amendment 1.

        Hotel  Room  From        Nights  Reason                  Yuan
        dali      2  2027-04-01       3  A3 has no roommate  1,200.00
        shaxi     2  2027-04-04       2  A3 has no roommate    333.34
        Extra cost for the operator: 1,533.34 yuan
        That's 1,533.34 yuan more than before.
        Note: earlier letters aren't confirmed yet by dali, shaxi. Check that they were sent.

        """,
    }
  })
}

test "a room that the hotel took back adds nothing to the letter's fee" with scenarios {
  with_six(() => {
    set_hotels([HotelRow { ..dear_inn, rooms: 3 }, shaxi])
    set_six(without: ["A5", "A6"])
    expect run_command("t amend --today 2027-03-19 --dry-run") == CommandResult {
      stdout: """
        Would write letters/dali-01-amendment.txt:

        ROOMING LIST AMENDMENT 1
        Hotel: Erhai Inn
        Booking: R1
        Date: 2027-03-19

        Apply this after the first list. All other rooms and nights stay as they are.

        CANCEL Room 3, in 2027-04-01, out 2027-04-04
          was: Zhao Lei (A5, M)

        CANCEL Room 4, in 2027-04-01, out 2027-04-04
          was: Zhou Min (A6, F)

        The cancellation fee for this amendment is 1,200.00 yuan.
        The whole list has 6 room-nights and 12 guest-nights.
        Please confirm amendment 1.

        Would write letters/shaxi-01-amendment.txt:

        ROOMING LIST AMENDMENT 1
        Hotel: Old Town Inn
        Booking: S1
        Date: 2027-03-19

        Apply this after the first list. All other rooms and nights stay as they are.

        CANCEL Room 3, in 2027-04-04, out 2027-04-06
          was: Zhao Lei (A5, M)

        CANCEL Room 4, in 2027-04-04, out 2027-04-06
          was: Zhou Min (A6, F)

        The cancellation fee for this amendment is 666.68 yuan.
        The whole list has 4 room-nights and 8 guest-nights.
        Please confirm amendment 1.

        Hotel  Room  From        Nights  Reason                           Yuan
        dali      3  2027-04-01       3  canceled after the deadline  1,200.00
        shaxi     3  2027-04-04       2  canceled after the deadline    333.34
        shaxi     4  2027-04-04       2  canceled after the deadline    333.34
        Extra cost for the operator: 1,866.68 yuan
        That's 1,866.68 yuan more than before.
        Note: earlier letters aren't confirmed yet by dali, shaxi. Check that they were sent.

        """,
    }
  })
}

test "a hotel that's removed is told its fee, on the terms that it last had" with scenarios {
  with_six(() => {
    lake = HotelRow {
      ..lodge,
      check_in: april(4),
      check_out: april(6),
      price: "300",
      overflow_for: "",
    }

    set_hotels([dear_inn, lake])
    expect is_refused("t amend --today 2027-03-19 --dry-run", naming: "--drop shaxi")
    expect run_command("t amend --today 2027-03-19 --dry-run --drop shaxi") == CommandResult {
      stdout: """
        Would write letters/shaxi-01-amendment.txt:

        ROOMING LIST AMENDMENT 1
        Hotel: Old Town Inn
        Booking: S1
        Date: 2027-03-19

        Apply this after the first list. All other rooms and nights stay as they are.

        CANCEL Room 1, in 2027-04-04, out 2027-04-06
          was: Zhang Wei (A1, M) + Li Na (A2, F)

        CANCEL Room 2, in 2027-04-04, out 2027-04-06
          was: Wang Fang (A3, F) + Liu Yang (A4, F)

        CANCEL Room 3, in 2027-04-04, out 2027-04-06
          was: Zhao Lei (A5, M)

        CANCEL Room 4, in 2027-04-04, out 2027-04-06
          was: Zhou Min (A6, F)

        The cancellation fee for this amendment is 1,333.36 yuan.
        The whole list has 0 room-nights and 0 guest-nights.
        Please confirm amendment 1.

        Would write letters/lake-00-list.txt:

        FIRST ROOMING LIST
        Hotel: Lake Lodge
        Booking: L1
        Date: 2027-03-19

        Room 1, in 2027-04-04, out 2027-04-06: Zhang Wei (A1, M) + Li Na (A2, F)
        Room 2, in 2027-04-04, out 2027-04-06: Wang Fang (A3, F) + Liu Yang (A4, F)
        Room 3, in 2027-04-04, out 2027-04-06: Zhao Lei (A5, M)
        Room 4, in 2027-04-04, out 2027-04-06: Zhou Min (A6, F)

        The whole list has 8 room-nights and 12 guest-nights.
        Please confirm the first list.

        Hotel  Room  From        Nights  Reason                         Yuan
        shaxi     1  2027-04-04       2  canceled after the deadline  333.34
        shaxi     2  2027-04-04       2  canceled after the deadline  333.34
        shaxi     3  2027-04-04       2  canceled after the deadline  333.34
        shaxi     4  2027-04-04       2  canceled after the deadline  333.34
        Extra cost for the operator: 1,333.36 yuan
        That's 1,333.36 yuan more than before.
        Note: earlier letters aren't confirmed yet by dali, shaxi. Check that they were sent.

        """,
    }
  })
}

test "the files state their fees, and a later letter counts only its own" with scenarios {
  with_six(() => {
    set_six(without: ["A5"])
    preview = run_command("t amend --today 2027-03-19 --dry-run").stdout
    expect run_command("t amend --today 2027-03-19") == CommandResult {
      stdout: """
        Wrote letters/dali-01-amendment.txt
        Wrote letters/shaxi-01-amendment.txt

        Hotel  Room  From        Nights  Reason                           Yuan
        dali      3  2027-04-01       3  canceled after the deadline  1,200.00
        shaxi     3  2027-04-04       2  canceled after the deadline    333.34
        Extra cost for the operator: 1,533.34 yuan
        That's 1,533.34 yuan more than before.
        Note: earlier letters aren't confirmed yet by dali, shaxi. Check that they were sent.

        """,
    }

    for (hotel, amount) in [("dali", "1,200.00"), ("shaxi", "333.34")] {
      text = read_file("t/letters/{hotel}-01-amendment.txt") else panic("that run wrote it")
      expect preview.contains(text)
        and text.contains(
          "\nThe cancellation fee for this amendment is {amount} yuan.\nThe whole list has "
        )
    }

    set_six(without: ["A4", "A5"], a6_departs: "2027-04-03")
    expect run_command("t amend --today 2027-03-20 --dry-run") == CommandResult {
      stdout: """
        Would write letters/dali-02-amendment.txt:

        ROOMING LIST AMENDMENT 2
        Hotel: Erhai Inn
        Booking: R1
        Date: 2027-03-20

        Apply this after amendment 1. All other rooms and nights stay as they are.

        CHANGE Room 2, in 2027-04-01, out 2027-04-04
          was: Wang Fang (A3, F) + Liu Yang (A4, F)
          now: Wang Fang (A3, F)

        CANCEL Room 4, in 2027-04-03, out 2027-04-04
          was: Zhou Min (A6, F)

        The cancellation fee for this amendment is 400.00 yuan.
        The whole list has 8 room-nights and 11 guest-nights.
        Please confirm amendment 2.

        Would write letters/shaxi-02-amendment.txt:

        ROOMING LIST AMENDMENT 2
        Hotel: Old Town Inn
        Booking: S1
        Date: 2027-03-20

        Apply this after amendment 1. All other rooms and nights stay as they are.

        CHANGE Room 2, in 2027-04-04, out 2027-04-06
          was: Wang Fang (A3, F) + Liu Yang (A4, F)
          now: Wang Fang (A3, F)

        CANCEL Room 4, in 2027-04-04, out 2027-04-06
          was: Zhou Min (A6, F)

        The cancellation fee for this amendment is 333.34 yuan.
        The whole list has 4 room-nights and 6 guest-nights.
        Please confirm amendment 2.

        Hotel  Room  From        Nights  Reason                           Yuan
        dali      2  2027-04-01       3  A3 has no roommate           1,200.00
        dali      3  2027-04-01       3  canceled after the deadline  1,200.00
        dali      4  2027-04-03       1  canceled after the deadline    400.00
        shaxi     2  2027-04-04       2  A3 has no roommate             333.34
        shaxi     3  2027-04-04       2  canceled after the deadline    333.34
        shaxi     4  2027-04-04       2  canceled after the deadline    333.34
        Extra cost for the operator: 3,800.02 yuan
        That's 2,266.68 yuan more than before.
        Note: earlier letters aren't confirmed yet by dali, shaxi. Check that they were sent.

        """,
    }

    expect run_command("t list dali") == CommandResult {
      stdout: """
        Erhai Inn, as of amendment 1

        Room 1, in 2027-04-01, out 2027-04-04: Zhang Wei (A1, M) + Li Na (A2, F)
        Room 2, in 2027-04-01, out 2027-04-04: Wang Fang (A3, F) + Liu Yang (A4, F)
        Room 4, in 2027-04-01, out 2027-04-04: Zhou Min (A6, F)

        The whole list has 9 room-nights and 15 guest-nights.

        """,
    }
  })
}

test "a girl isn't put with a strange man who has the same filler for a family" with scenarios {
  with_no_files(() => {
    set_hotels([inn])
    set_traveler_rows([
      "A,Li Na,F,adult,散客,,known,,,",
      "K,Li Yu,F,child,散客,A,,,,",
      "M,Zhao Lei,M,adult,散客,,known,,,",
    ])
    expect run_command("t amend --today 2027-03-01{each("", " --dry-run")}") == CommandResult {
      exit_code: 1,
      stderr: "rooming: travelers.csv, line 2: the family 散客 has no digit from 1 to 9. "
        + "Use a booking number, or leave it blank\n",
    }

    expect saved_files().is_empty()
  })
}

test "a night that's added on the day keeps the last night's roommates and rooms" with scenarios {
  with_round_trip(() => {
    set_hotels(round_trip(until: 7))
    today = april(each(5, 6))
    expect run_command("t amend --today {today} --dry-run") == CommandResult {
      stdout: """
        Would write letters/kunming-02-amendment.txt:

        ROOMING LIST AMENDMENT 2
        Hotel: Kunming
        Booking: R1
        Date: {today}

        Apply this after amendment 1. All other rooms and nights stay as they are.

        ADD Room 1, in 2027-04-06, out 2027-04-07
          now: Ann (A, F) + Cat (C, F)

        ADD Room 3, in 2027-04-06, out 2027-04-07
          now: Bea (B, F)

        The whole list has 10 room-nights and 15 guest-nights.
        Please confirm amendment 2.

        Hotel    Room  From        Nights  Reason               Yuan
        kunming     2  2027-04-01       1  C has no roommate  200.00
        dali        2  2027-04-02       1  C has no roommate  200.00
        kunming     3  2027-04-03       4  B has no roommate  800.00
        Extra cost for the operator: 1,200.00 yuan
        That's 200.00 yuan more than before.
        Note: the nights before {today} stay as they were.
        Note: earlier letters aren't confirmed yet by kunming, dali. Check that they were sent.

        """,
    }
  })
}

test "a wrong year in the last check_out doesn't book a year of rooms" with scenarios {
  with_tour(() => {
    before = saved_files()
    (year, nights) = each((2028, 367), (2207, 65744))
    check_out = Date.of(year, 4, 4) else panic("every year has that day")
    set_hotels([xian, HotelRow { ..dali, check_out }])
    expect run_command("t amend --today 2027-03-02{each("", " --dry-run")}") == CommandResult {
      exit_code: 1,
      stderr: "rooming: hotels.csv, line 3: this row has {nights} nights, and the limit is 30. "
        + "Check its dates. A longer stay can be written as several rows\n",
    }

    expect saved_files() == before
  })
}

// The history keeps nights and not rows, so it's the same as if one long row had booked them.
test "a folder whose row is now too long still opens, and splitting it changes nothing"
    with scenarios {
  with_tour(() => {
    long = HotelRow { ..dali, check_out: may(10) }
    set_hotels([
      xian,
      HotelRow { ..long, check_out: april(20) },
      HotelRow { ..long, check_in: april(20) },
    ])
    expect run_command("t amend --today 2027-03-02").exit_code == 0

    set_hotels([xian, long])
    expect is_refused("t amend --today 2027-03-20", naming: "37 nights")
    for command in ["status", "list dali", "night 2027-05-09", "confirm dali 1"] {
      expect run_command("t {command}").exit_code == 0
    }

    set_hotels([
      xian,
      HotelRow { ..long, check_out: may(3) },
      HotelRow { ..long, check_in: may(3) },
    ])
    expect run_command("t amend --today 2027-03-20").stdout
      .starts_with("No hotel's list has changed")
  })
}

test "a girl who shares with her uncle is noted, after the relatives" with scenarios {
  with_no_files(() => {
    set_hotels([HotelRow { ..inn, check_out: may(1) }])
    set_traveler_rows([
      "H,Zhang Wei,M,adult,家庭1,,known,W,,",
      "W,Li Na,F,adult,家庭1,,known,H,,",
      "G,Zhang Yu,F,child,家庭1,H,,,,",
      "S,Zhang Le,M,child,家庭1,W,,,,",
      "U,Zhang Qiang,M,adult,家庭1,,known,,,",
      "C1,Chen Jun,M,adult,B2,,known,,,",
      "C2,Liu Yang,F,adult,B2,,known,,,",
      "C3,Chen Lei,M,adult,B2,,known,Z9,,",
      "C4,Chen Yu,F,child,B2,C2,,,,",
      "D1,Zhao Lei,M,adult,B3,,known,,,",
      "D2,Zhou Min,F,adult,B3,,known,,,",
      "D3,Zhao Yu,F,child,B3,D2,,,,",
    ])
    outcome = """
      Hotel  Room  From        Nights  Reason                  Yuan
      dali      5  2027-04-01      30  C3 has no roommate  6,000.00
      Extra cost for the operator: 6,000.00 yuan
      That's 6,000.00 yuan more than before.
      Note: C1 and C2 share as relatives, but haven't named each other.
      Note: the child C4 shares with C2 and C1, who haven't named each other.
      Note: the child G shares with H and U, who haven't named each other.
      Note: C3 asks for Z9, who isn't in the group.

      """
    expect run_command("t amend --today 2027-03-01 --dry-run").stdout.ends_with(outcome)
    expect run_command("t amend --today 2027-03-01")
      == CommandResult { stdout: "Wrote letters/dali-00-list.txt\n\n{outcome}" }
  })
}

test "a row of 31 nights is refused, even in a dry run" with scenarios {
  with_no_files(() => {
    set_hotels([HotelRow { ..inn, check_out: may(2) }])
    set_traveler_rows(["A,Ann,F,adult,,,single,,,"])
    expect is_refused("t amend --today 2027-03-01 --dry-run", naming: "31 nights")
  })
}
