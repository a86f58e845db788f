// Helpers for the tests that run the real main on a simulated machine. The tour's folder is t/.
import time { Date }
import server/scenarios { CommandResult, main_host, run_command, write_file }
import ./fixtures { a, april, b, c, d, hotels_csv, march, travelers_csv, travelers_from }
import ./main { with_files }

// A row of hotels.csv.
pub data HotelRow {
  id: Text,
  name: Text,
  reference: Text,
  check_in: Date,
  check_out: Date,
  beds: Int,
  price: Text,
  free_until: Date,
  late_fee: Int,
  rooms: Int? = none,
  overflow_for: Text = "",
}

// The two hotels of `with_tour`.
pub const xian = HotelRow {
  id: "xian",
  name: "Xian",
  reference: "G1",
  check_in: april(1),
  check_out: april(3),
  beds: 2,
  price: "400",
  free_until: march(10),
  late_fee: 100,
}

pub const dali = HotelRow {
  id: "dali",
  name: "Dali",
  reference: "G2",
  check_in: april(3),
  check_out: april(4),
  beds: 2,
  price: "300",
  free_until: march(12),
  late_fee: 50,
}

// A main hotel and its overflow hotel, for the tests that begin with no lists.
pub const inn = HotelRow {
  id: "dali",
  name: "Erhai Inn",
  reference: "R1",
  check_in: april(1),
  check_out: april(3),
  beds: 3,
  price: "400",
  free_until: march(18),
  late_fee: 50,
}

pub const lodge = HotelRow {
  id: "lake",
  name: "Lake Lodge",
  reference: "L1",
  check_in: april(1),
  check_out: april(3),
  beds: 3,
  price: "500",
  free_until: march(25),
  late_fee: 30,
  overflow_for: "dali",
}

// The optional columns are left out unless a row uses one.
fn sheet_of(rows: [HotelRow]) -> Text {
  has_optional = rows.any(row => row.rooms is not none or not row.overflow_for.is_empty())
  hotels_csv(rows.map(row => {
    cells = "{row.id},{row.name},{row.reference},{row.check_in},{row.check_out},{row.beds},"
      + "{row.price},{row.free_until},{row.late_fee}"
    rooms = row.rooms.map(count => "{count}") else ""
    if has_optional { "{cells},{rooms},{row.overflow_for}" } else { cells }
  }))
}

pub fn set_hotels(rows: [HotelRow]) { write_file("t/hotels.csv", sheet_of(rows)) }

// Each traveler is given as `travelers_from` takes them.
pub fn set_travelers(people: [Text]) { write_file("t/travelers.csv", travelers_from(people)) }

pub fn set_traveler_rows(rows: [Text]) { write_file("t/travelers.csv", travelers_csv(rows)) }

// Runs a test's commands on a machine that has no files yet.
pub fn with_no_files(scene: fn()) { with_files([], scene) }

// Runs a test's commands on a tour of four women, whose first lists were written on 1 March.
pub fn with_tour(scene: fn()) {
  (hotels, people) = (sheet_of([xian, dali]), travelers_from([a, b, c, d]))
  with_files([("t/hotels.csv", hotels.bytes), ("t/travelers.csv", people.bytes)], () => {
    expect run_command("t amend --today 2027-03-01").stdout == """
      Wrote letters/xian-00-list.txt
      Wrote letters/dali-00-list.txt

      No extra cost for the operator.

      """
    scene()
  })
}

pub fn is_refused(command: Str, naming: Str) -> Bool {
  outcome = run_command(command)
  outcome.exit_code == 1 and outcome.stdout.is_empty() and outcome.stderr.contains(naming)
}

// Every file in the tour's folder but the two sheets, by a name such as letters/xian-00-list.txt.
pub fn saved_files() -> Map<Text, Text> {
  files = main_host().edit_disk(disk => copy disk.files)
  Map.of_pairs(files.filter_map((path, contents) => {
    name = try path.strip_prefix("t/")
    if name is "hotels.csv" | "travelers.csv" { return none }
    (copy name, contents.utf8_lossy())
  }))
}

const kunming = HotelRow { ..inn, id: "kunming", name: "Kunming", beds: 2, free_until: march(25) }

// A night at Kunming, one at Dali, and then Kunming again until this day in April.
pub fn round_trip(until: Int) -> List<HotelRow> {
  second = HotelRow { ..kunming, id: "dali", name: "Dali", reference: "R2" }
  [
    HotelRow { ..kunming, check_out: april(2) },
    HotelRow { ..second, check_in: april(2), check_out: april(3) },
    HotelRow { ..kunming, check_in: april(3), check_out: april(until) },
  ]
}

fn set_three(bea_departs: Str) {
  bea = "B,Bea,F,adult,,,anyone,,,{bea_departs}"
  set_traveler_rows(["A,Ann,F,adult,,,anyone,,,", bea, "C,Cat,F,adult,,,anyone,,,"])
}

// Runs a test's commands once Ann shares with Bea on two nights, and then with Cat on three.
pub fn with_round_trip(scene: fn()) {
  with_no_files(() => {
    set_hotels(round_trip(until: 6))
    set_three(bea_departs: "2027-04-03")
    expect run_command("t amend --today 2027-03-01") == CommandResult {
      stdout: """
        Wrote letters/kunming-00-list.txt
        Wrote letters/dali-00-list.txt

        Hotel    Room  From        Nights  Reason               Yuan
        kunming     2  2027-04-01       1  C has no roommate  200.00
        dali        2  2027-04-02       1  C has no roommate  200.00
        Extra cost for the operator: 400.00 yuan
        That's 400.00 yuan more than before.

        """,
    }

    set_three(bea_departs: "")
    expect run_command("t amend --today 2027-03-10") == CommandResult {
      stdout: """
        Wrote letters/kunming-01-amendment.txt

        Hotel    Room  From        Nights  Reason               Yuan
        kunming     2  2027-04-01       1  C has no roommate  200.00
        dali        2  2027-04-02       1  C has no roommate  200.00
        kunming     3  2027-04-03       3  B has no roommate  600.00
        Extra cost for the operator: 1,000.00 yuan
        That's 600.00 yuan more than before.
        Note: earlier letters aren't confirmed yet by kunming, dali. Check that they were sent.

        """,
    }

    scene()
  })
}
