// These tests run the real main on a simulated machine.
import server/scenarios {
  CommandResult, move_clock, read_file, remove_file, run_command, start_command,
}
import ./fixtures { a, april, b, c, d, march, may }
import ./scenes {
  HotelRow, dali, inn, is_refused, round_trip, saved_files, set_hotels, set_traveler_rows,
  set_travelers, with_no_files, with_round_trip, with_tour, xian,
}

// Runs a test's commands on a machine that begins with these files. Only this file can name `main`.
pub fn with_files(files: [(Str, [u8])], scene: fn()) {
  scenarios.run(main, autostart: false, files: files, scene)
}

test "a run says so when some nights are over" with scenarios {
  with_tour(() => {
    expect not run_command("t amend --today 2027-04-01").stdout.contains("stay as they were")
    expect run_command("t amend --today 2027-04-02").stdout
      .contains("Note: the nights before 2027-04-02 stay as they were.\n")
  })
}

test "the note on relatives comes before the other notes, in a dry run too" with scenarios {
  with_tour(() => {
    set_travelers(["{a} family=B1", "m M family=B1", "n M family=B1", "{b} roommate=gone", c, d])
    expect run_command("t amend --today 2027-04-02{each("", " --dry-run")}").stdout.ends_with("""
      Note: m and a share as relatives, but haven't named each other.
      Note: b asks for gone, who isn't in the group.
      Note: the nights before 2027-04-02 stay as they were.
      Note: earlier letters aren't confirmed yet by xian, dali. Check that they were sent.

      """)
  })
}

test "only a hotel whose list changed gets a letter" with scenarios {
  with_tour(() => {
    for hotel in ["xian", "dali"] { expect run_command("t confirm {hotel} 0").exit_code == 0 }
    set_travelers([a, b, c, d, "m M sharing=single arrives=2027-04-03"])
    expect run_command("t amend --today 2027-03-02").stdout
      == "Wrote letters/dali-01-amendment.txt\n\nNo extra cost for the operator.\n"
  })
}

test "a dry run shows the letters that a real one writes, and saves nothing" with scenarios {
  with_tour(() => {
    set_travelers([a, b])
    saved = read_file("t/history.json")
    preview = run_command("t amend --today 2027-03-02 --dry-run").stdout
    expect read_file("t/history.json") == saved
    expect read_file("t/letters/xian-01-amendment.txt") is none
    expect run_command("t amend --today 2027-03-02").exit_code == 0
    expect read_file("t/letters/xian-01-amendment.txt") is some(text) and preview.contains(text)
  })
}

test "a deadline passes at midnight in China" with scenarios {
  with_tour(() => {
    set_travelers([a, b])
    move_clock(march(10).start_of_day() + 15h + 59m - Clock.now())
    expect run_command("t amend --dry-run").stdout.contains("No extra cost")
    move_clock(2m)
    expect run_command("t amend --dry-run").stdout.contains("operator: 800.00 yuan")
  })
}

test "bad input changes nothing" with scenarios {
  with_tour(() => {
    saved = read_file("t/history.json")
    set_travelers([a, "kid F family=B1 own_adult=ma"])
    expect run_command("t amend --today 2027-03-02") == CommandResult {
      exit_code: 1,
      stderr: "rooming: travelers.csv, line 3: own_adult ma isn't in the group\n",
    }

    expect read_file("t/history.json") == saved
    expect run_command("elsewhere amend").exit_code == 2
  })
}

test "a reader that goes away ends the tool with 141" with scenarios {
  with_tour(() => {
    process = start_command("t amend --today 2027-03-02")
    process.close_output()
    expect process.wait_for_exit(1m) == 141
  })
}

test "what a hotel confirmed is remembered" with scenarios {
  with_tour(() => {
    expect run_command("t confirm xian 0").exit_code == 0
    set_travelers([a, b])
    expect run_command("t amend --today 2027-03-11").exit_code == 0
    expect run_command("t status").stdout == """
      Hotel  Written      Confirmed       To do
      xian   amendment 1  the first list  get it confirmed
      dali   amendment 1  nothing         get it confirmed by 2027-03-12, as it cancels rooms

      Hotel  Room  From        Nights  Reason                 Yuan
      xian      2  2027-04-01       2  empty, but paid for  800.00
      Extra cost for the operator: 800.00 yuan

      """
    expect run_command("t list xian --confirmed").stdout == """
      Xian, as of the first list

      Room 1, in 2027-04-01, out 2027-04-03: A (a, F) + B (b, F)
      Room 2, in 2027-04-01, out 2027-04-03: C (c, F) + D (d, F)

      The whole list has 4 room-nights and 8 guest-nights.

      """
    expect run_command("t list dali --confirmed").stdout
      == "The hotel hasn't confirmed a list yet.\n"
    expect run_command("t confirm xian 1").stdout
      .contains("xian   amendment 1  amendment 1  nothing")
    expect run_command("t list xian --confirmed") == run_command("t list xian")
  })
}

test "only a letter that was written can be confirmed" with scenarios {
  with_tour(() => {
    expect run_command("t confirm xian 1")
      == CommandResult { exit_code: 1, stderr: "rooming: that hotel has no letter 1\n" }
    expect run_command("t confirm lhasa 0")
      == CommandResult { exit_code: 1, stderr: "rooming: no list has been written for lhasa\n" }
  })
}

test "of two families, only the one with three adults gets a note" with scenarios {
  with_no_files(() => {
    set_hotels([inn])
    set_traveler_rows([
      "C1,Chen Jun,M,adult,B2,,known,,,",
      "C2,Liu Yang,F,adult,B2,,known,,,",
      "C3,Chen Lei,M,adult,B2,,known,,,",
      "D1,Zhao Lei,M,adult,B3,,known,,,",
      "D2,Zhou Min,F,adult,B3,,known,,,",
      "D3,Zhao Yu,F,child,B3,D2,,,,",
    ])
    expect run_command("t amend --today 2027-03-10") == CommandResult {
      stdout: """
        Wrote letters/dali-00-list.txt

        Hotel  Room  From        Nights  Reason                Yuan
        dali      3  2027-04-01       2  C3 has no roommate  400.00
        Extra cost for the operator: 400.00 yuan
        That's 400.00 yuan more than before.
        Note: C1 and C2 share as relatives, but haven't named each other.

        """,
    }
  })
}

test "the leader's list has the letters' rooms and the last accepted name" with scenarios {
  with_tour(() => {
    set_travelers([c, d])
    set_hotels([HotelRow { ..xian, name: "Bell Tower" }])
    expect run_command("t amend --today 2027-03-11 --renamed xian --drop dali").exit_code == 0
    set_hotels([HotelRow { ..xian, name: "Wall Inn" }])
    expect run_command("t amend --today 2027-03-11 --renamed xian").exit_code == 0

    // It doesn't read the sheets, or write a missing letter.
    for name in ["hotels.csv", "travelers.csv", "letters/xian-00-list.txt"] {
      remove_file("t/{name}")
    }

    before = saved_files()
    expect run_command("t night 2027-04-02") == CommandResult {
      stdout: """
        Wall Inn (xian)
        Room 1: no guests, but please keep the room
        Room 2: C (c, F) + D (d, F)

        """,
    }

    expect run_command("t night {each("2027-03-31", "2027-04-03")}")
      == CommandResult { stdout: "No room is booked for that night.\n" }
    expect run_command("t night tomorrow").exit_code == 2
    expect saved_files() == before
  })
}

test "a girl isn't put with a strange man who has the same filler for a family" with scenarios {
  with_no_files(() => {
    set_hotels([inn])
    set_traveler_rows([
      "A,Li Na,F,adult,散客,,known,,,",
      "K,Li Yu,F,child,散客,A,,,,",
      "M,Zhao Lei,M,adult,散客,,known,,,",
    ])
    expect run_command("t amend --today 2027-03-01{each("", " --dry-run")}") == CommandResult {
      exit_code: 1,
      stderr: "rooming: travelers.csv, line 2: the family 散客 has no digit from 1 to 9. "
        + "Use a booking number, or leave it blank\n",
    }

    expect saved_files().is_empty()
  })
}

test "a night that's added on the day keeps the last night's roommates and rooms" with scenarios {
  with_round_trip(() => {
    set_hotels(round_trip(until: 7))
    today = april(each(5, 6))
    expect run_command("t amend --today {today} --dry-run") == CommandResult {
      stdout: """
        Would write letters/kunming-02-amendment.txt:

        ROOMING LIST AMENDMENT 2
        Hotel: Kunming
        Booking: R1
        Date: {today}

        Apply this after amendment 1. All other rooms and nights stay as they are.

        ADD Room 1, in 2027-04-06, out 2027-04-07
          now: Ann (A, F) + Cat (C, F)

        ADD Room 3, in 2027-04-06, out 2027-04-07
          now: Bea (B, F)

        The whole list has 10 room-nights and 15 guest-nights.
        Please confirm amendment 2.

        Hotel    Room  From        Nights  Reason               Yuan
        kunming     2  2027-04-01       1  C has no roommate  200.00
        dali        2  2027-04-02       1  C has no roommate  200.00
        kunming     3  2027-04-03       4  B has no roommate  800.00
        Extra cost for the operator: 1,200.00 yuan
        That's 200.00 yuan more than before.
        Note: the nights before {today} stay as they were.
        Note: earlier letters aren't confirmed yet by kunming, dali. Check that they were sent.

        """,
    }
  })
}

test "a wrong year in the last check_out doesn't book a year of rooms" with scenarios {
  with_tour(() => {
    before = saved_files()
    (year, nights) = each((2028, 367), (2207, 65744))
    check_out = Date.of(year, 4, 4) else panic("every year has that day")
    set_hotels([xian, HotelRow { ..dali, check_out }])
    expect run_command("t amend --today 2027-03-02{each("", " --dry-run")}") == CommandResult {
      exit_code: 1,
      stderr: "rooming: hotels.csv, line 3: this row has {nights} nights, and the limit is 30. "
        + "Check its dates. A longer stay can be written as several rows\n",
    }

    expect saved_files() == before
  })
}

// The history keeps nights and not rows, so it's the same as if one long row had booked them.
test "a folder whose row is now too long still opens, and splitting it changes nothing"
    with scenarios {
  with_tour(() => {
    long = HotelRow { ..dali, check_out: may(10) }
    set_hotels([
      xian,
      HotelRow { ..long, check_out: april(20) },
      HotelRow { ..long, check_in: april(20) },
    ])
    expect run_command("t amend --today 2027-03-02").exit_code == 0

    set_hotels([xian, long])
    expect is_refused("t amend --today 2027-03-20", naming: "37 nights")
    for command in ["status", "list dali", "night 2027-05-09", "confirm dali 1"] {
      expect run_command("t {command}").exit_code == 0
    }

    set_hotels([
      xian,
      HotelRow { ..long, check_out: may(3) },
      HotelRow { ..long, check_in: may(3) },
    ])
    expect run_command("t amend --today 2027-03-20").stdout
      .starts_with("No hotel's list has changed")
  })
}

test "a girl who shares with her uncle is noted, after the relatives" with scenarios {
  with_no_files(() => {
    set_hotels([HotelRow { ..inn, check_out: may(1) }])
    set_traveler_rows([
      "H,Zhang Wei,M,adult,家庭1,,known,W,,",
      "W,Li Na,F,adult,家庭1,,known,H,,",
      "G,Zhang Yu,F,child,家庭1,H,,,,",
      "S,Zhang Le,M,child,家庭1,W,,,,",
      "U,Zhang Qiang,M,adult,家庭1,,known,,,",
      "C1,Chen Jun,M,adult,B2,,known,,,",
      "C2,Liu Yang,F,adult,B2,,known,,,",
      "C3,Chen Lei,M,adult,B2,,known,Z9,,",
      "C4,Chen Yu,F,child,B2,C2,,,,",
      "D1,Zhao Lei,M,adult,B3,,known,,,",
      "D2,Zhou Min,F,adult,B3,,known,,,",
      "D3,Zhao Yu,F,child,B3,D2,,,,",
    ])
    outcome = """
      Hotel  Room  From        Nights  Reason                  Yuan
      dali      5  2027-04-01      30  C3 has no roommate  6,000.00
      Extra cost for the operator: 6,000.00 yuan
      That's 6,000.00 yuan more than before.
      Note: C1 and C2 share as relatives, but haven't named each other.
      Note: the child C4 shares with C2 and C1, who haven't named each other.
      Note: the child G shares with H and U, who haven't named each other.
      Note: C3 asks for Z9, who isn't in the group.

      """
    expect run_command("t amend --today 2027-03-01 --dry-run").stdout.ends_with(outcome)
    expect run_command("t amend --today 2027-03-01")
      == CommandResult { stdout: "Wrote letters/dali-00-list.txt\n\n{outcome}" }
  })
}

test "a row of 31 nights is refused, even in a dry run" with scenarios {
  with_no_files(() => {
    set_hotels([HotelRow { ..inn, check_out: may(2) }])
    set_traveler_rows(["A,Ann,F,adult,,,single,,,"])
    expect is_refused("t amend --today 2027-03-01 --dry-run", naming: "31 nights")
  })
}
