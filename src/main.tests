// The commands themselves. Their other tests are with each subject: fees.tests, folder.tests,
// notes.tests, overflow.tests and slips.tests. The helpers that they share are in scenes.tests.
import server/scenarios {
  CommandResult, move_clock, read_file, remove_file, run_command, start_command, write_file,
}
import ./fixtures { a, b, c, d, march }
import ./scenes { HotelRow, saved_files, set_hotels, set_travelers, with_no_files, with_tour, xian }

// Runs a test's commands on a machine that begins with these files. Only this file can name `main`.
pub fn with_files(files: [(Str, [u8])], scene: fn()) {
  scenarios.run(main, autostart: false, files: files, scene)
}

test "only a hotel whose list changed gets a letter" with scenarios {
  with_tour(() => {
    for hotel in ["xian", "dali"] { expect run_command("t confirm {hotel} 0").exit_code == 0 }
    set_travelers([a, b, c, d, "m M sharing=single arrives=2027-04-03"])
    expect run_command("t amend --today 2027-03-02").stdout
      == "Wrote letters/dali-01-amendment.txt\n\nNo extra cost for the operator.\n"
  })
}

test "a dry run shows the letters that a real one writes, and saves nothing" with scenarios {
  with_tour(() => {
    set_travelers([a, b])
    saved = read_file("t/history.json")
    preview = run_command("t amend --today 2027-03-02 --dry-run").stdout
    expect read_file("t/history.json") == saved
    expect read_file("t/letters/xian-01-amendment.txt") is none
    expect run_command("t amend --today 2027-03-02").exit_code == 0
    expect read_file("t/letters/xian-01-amendment.txt") is some(text) and preview.contains(text)
  })
}

test "a deadline passes at midnight in China" with scenarios {
  with_tour(() => {
    set_travelers([a, b])
    move_clock(march(10).start_of_day() + 15h + 59m - Clock.now())
    expect run_command("t amend --dry-run").stdout.contains("No extra cost")
    move_clock(2m)
    expect run_command("t amend --dry-run").stdout.contains("operator: 800.00 yuan")
  })
}

test "bad input changes nothing" with scenarios {
  with_tour(() => {
    saved = read_file("t/history.json")
    set_travelers([a, "kid F family=B1 own_adult=ma"])
    expect run_command("t amend --today 2027-03-02") == CommandResult {
      exit_code: 1,
      stderr: "rooming: travelers.csv, line 3: own_adult ma isn't in the group\n",
    }

    expect read_file("t/history.json") == saved
    expect run_command("elsewhere amend").exit_code == 2
  })
}

test "a reader that goes away ends the tool with 141" with scenarios {
  with_tour(() => {
    process = start_command("t amend --today 2027-03-02")
    process.close_output()
    expect process.wait_for_exit(1m) == 141
  })
}

test "what a hotel confirmed is remembered" with scenarios {
  with_tour(() => {
    expect run_command("t confirm xian 0").exit_code == 0
    set_travelers([a, b])
    expect run_command("t amend --today 2027-03-11").exit_code == 0
    expect run_command("t status").stdout == """
      Hotel  Written      Confirmed       To do
      xian   amendment 1  the first list  get it confirmed
      dali   amendment 1  nothing         get it confirmed by 2027-03-12, as it cancels rooms

      Hotel  Room  From        Nights  Reason                 Yuan
      xian      2  2027-04-01       2  empty, but paid for  800.00
      Extra cost for the operator: 800.00 yuan

      """
    expect run_command("t list xian --confirmed").stdout == """
      Xian, as of the first list

      Room 1, in 2027-04-01, out 2027-04-03: A (a, F) + B (b, F)
      Room 2, in 2027-04-01, out 2027-04-03: C (c, F) + D (d, F)

      The whole list has 4 room-nights and 8 guest-nights.

      """
    expect run_command("t list dali --confirmed").stdout
      == "The hotel hasn't confirmed a list yet.\n"
    expect run_command("t confirm xian 1").stdout
      .contains("xian   amendment 1  amendment 1  nothing")
    expect run_command("t list xian --confirmed") == run_command("t list xian")
  })
}

test "only a letter that was written can be confirmed" with scenarios {
  with_tour(() => {
    expect run_command("t confirm xian 1")
      == CommandResult { exit_code: 1, stderr: "rooming: that hotel has no letter 1\n" }
    expect run_command("t confirm lhasa 0")
      == CommandResult { exit_code: 1, stderr: "rooming: no list has been written for lhasa\n" }
  })
}

test "the leader's list has the letters' rooms and the last accepted name" with scenarios {
  with_tour(() => {
    set_travelers([c, d])
    set_hotels([HotelRow { ..xian, name: "Bell Tower" }])
    expect run_command("t amend --today 2027-03-11 --renamed xian --drop dali").exit_code == 0
    set_hotels([HotelRow { ..xian, name: "Wall Inn" }])
    expect run_command("t amend --today 2027-03-11 --renamed xian").exit_code == 0

    // It doesn't read the sheets, or write a missing letter.
    for name in ["hotels.csv", "travelers.csv", "letters/xian-00-list.txt"] {
      remove_file("t/{name}")
    }

    before = saved_files()
    expect run_command("t night 2027-04-02") == CommandResult {
      stdout: """
        Wall Inn (xian)
        Room 1: no guests, but please keep the room
        Room 2: C (c, F) + D (d, F)

        """,
    }

    expect run_command("t night {each("2027-03-31", "2027-04-03")}")
      == CommandResult { stdout: "No room is booked for that night.\n" }
    expect run_command("t night tomorrow").exit_code == 2
    expect saved_files() == before
  })
}

// Excel begins a sheet with a byte-order mark, and ends each line with CR LF.
fn save_from_excel(name: Str, lines: [Text]) {
  write_file("t/{name}", "\u{feff}{lines.join("\r\n")}\r\n")
}

test "sheets that Excel saved go through amend, confirm, status and list" with scenarios {
  with_no_files(() => {
    save_from_excel("hotels.csv", [
      "id,name,reference,check_in,check_out,beds,price,free_until,late_fee",
      "kunming,Green Lake,K1,2027/4/1,2027/4/2,3,480,2027/3/15,100",
      "dali,Erhai Inn,R1,2027/4/2,2027/4/4,3,420,2027/3/18,50",
    ])
    var lines: List<Text> = [
      "id,name,sex,type,family,own_adult,sharing,roommate,arrives,departs,备注",
      "A,Ann,女,Adult,,,anyone,,,,素食",
      "B,Bea,女,Adult,,,anyone,,,,",
      "C,Cat,女,Adult,,,anyone,,,,",
      "D,Dee,女,Adult,,,anyone,,,,",
      ",,,,,,,,,,",
    ]

    save_from_excel("travelers.csv", lines)
    expect run_command("t amend --today 2027-03-01") == CommandResult {
      stdout: """
        Wrote letters/kunming-00-list.txt
        Wrote letters/dali-00-list.txt

        No extra cost for the operator.

        """,
    }

    expect run_command("t confirm kunming 0") == CommandResult {
      stdout: """
        Hotel    Written         Confirmed       To do
        kunming  the first list  the first list  nothing
        dali     the first list  nothing         get it confirmed

        """,
    }

    lines.retain(line => not line.starts_with("C,") and not line.starts_with("D,"))
    save_from_excel("travelers.csv", lines)
    expect run_command("t amend --today 2027-03-16") == CommandResult {
      stdout: """
        Wrote letters/kunming-01-amendment.txt
        Wrote letters/dali-01-amendment.txt

        Hotel    Room  From        Nights  Reason                 Yuan
        kunming     2  2027-04-01       1  empty, but paid for  480.00
        Extra cost for the operator: 480.00 yuan
        That's 480.00 yuan more than before.
        Note: earlier letters aren't confirmed yet by dali. Check that they were sent.

        """,
    }

    expect run_command("t status") == CommandResult {
      stdout: """
        Hotel    Written      Confirmed       To do
        kunming  amendment 1  the first list  get it confirmed
        dali     amendment 1  nothing         get it confirmed by 2027-03-18, as it cancels rooms

        Hotel    Room  From        Nights  Reason                 Yuan
        kunming     2  2027-04-01       1  empty, but paid for  480.00
        Extra cost for the operator: 480.00 yuan

        """,
    }

    expect run_command("t list kunming --confirmed") == CommandResult {
      stdout: """
        Green Lake, as of the first list

        Room 1, in 2027-04-01, out 2027-04-02: Ann (A, F) + Bea (B, F)
        Room 2, in 2027-04-01, out 2027-04-02: Cat (C, F) + Dee (D, F)

        The whole list has 2 room-nights and 4 guest-nights.

        """,
    }
  })
}
