// The notes that `amend` prints.
import server/scenarios { CommandResult, run_command }
import ./fixtures { a, b, c, d, may }
import ./scenes {
  HotelRow, inn, set_hotels, set_traveler_rows, set_travelers, with_no_files, with_tour,
}

test "a run says so when some nights are over" with scenarios {
  with_tour(() => {
    expect not run_command("t amend --today 2027-04-01").stdout.contains("stay as they were")
    expect run_command("t amend --today 2027-04-02").stdout
      .contains("Note: the nights before 2027-04-02 stay as they were.\n")
  })
}

test "the note on relatives comes before the other notes, in a dry run too" with scenarios {
  with_tour(() => {
    set_travelers(["{a} family=B1", "m M family=B1", "n M family=B1", "{b} roommate=gone", c, d])
    expect run_command("t amend --today 2027-04-02{each("", " --dry-run")}").stdout.ends_with("""
      Note: m and a share as relatives, but haven't named each other.
      Note: b asks for gone, who isn't in the group.
      Note: the nights before 2027-04-02 stay as they were.
      Note: earlier letters aren't confirmed yet by xian, dali. Check that they were sent.

      """)
  })
}

test "of two families, only the one with three adults gets a note" with scenarios {
  with_no_files(() => {
    set_hotels([inn])
    set_traveler_rows([
      "C1,Chen Jun,M,adult,B2,,known,,,",
      "C2,Liu Yang,F,adult,B2,,known,,,",
      "C3,Chen Lei,M,adult,B2,,known,,,",
      "D1,Zhao Lei,M,adult,B3,,known,,,",
      "D2,Zhou Min,F,adult,B3,,known,,,",
      "D3,Zhao Yu,F,child,B3,D2,,,,",
    ])
    expect run_command("t amend --today 2027-03-10") == CommandResult {
      stdout: """
        Wrote letters/dali-00-list.txt

        Hotel  Room  From        Nights  Reason                Yuan
        dali      3  2027-04-01       2  C3 has no roommate  400.00
        Extra cost for the operator: 400.00 yuan
        That's 400.00 yuan more than before.
        Note: C1 and C2 share as relatives, but haven't named each other.

        """,
    }
  })
}

test "a girl who shares with her uncle is noted, after the relatives" with scenarios {
  with_no_files(() => {
    set_hotels([HotelRow { ..inn, check_out: may(1) }])
    set_traveler_rows([
      "H,Zhang Wei,M,adult,家庭1,,known,W,,",
      "W,Li Na,F,adult,家庭1,,known,H,,",
      "G,Zhang Yu,F,child,家庭1,H,,,,",
      "S,Zhang Le,M,child,家庭1,W,,,,",
      "U,Zhang Qiang,M,adult,家庭1,,known,,,",
      "C1,Chen Jun,M,adult,B2,,known,,,",
      "C2,Liu Yang,F,adult,B2,,known,,,",
      "C3,Chen Lei,M,adult,B2,,known,Z9,,",
      "C4,Chen Yu,F,child,B2,C2,,,,",
      "D1,Zhao Lei,M,adult,B3,,known,,,",
      "D2,Zhou Min,F,adult,B3,,known,,,",
      "D3,Zhao Yu,F,child,B3,D2,,,,",
    ])
    outcome = """
      Hotel  Room  From        Nights  Reason                  Yuan
      dali      5  2027-04-01      30  C3 has no roommate  6,000.00
      Extra cost for the operator: 6,000.00 yuan
      That's 6,000.00 yuan more than before.
      Note: C1 and C2 share as relatives, but haven't named each other.
      Note: the child C4 shares with C2 and C1, who haven't named each other.
      Note: the child G shares with H and U, who haven't named each other.
      Note: C3 asks for Z9, who isn't in the group.

      """
    expect run_command("t amend --today 2027-03-01 --dry-run").stdout.ends_with(outcome)
    expect run_command("t amend --today 2027-03-01")
      == CommandResult { stdout: "Wrote letters/dali-00-list.txt\n\n{outcome}" }
  })
}
