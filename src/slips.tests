// The slips that `amend` refuses, and the option that lifts each refusal.
import random
import server/scenarios { CommandResult, move_clock, read_file, remove_file, run_command }
import ./fixtures { a, april, b, c, d, march }
import ./main { with_files }
import ./scenes {
  HotelRow, dali, inn, is_refused, round_trip, saved_files, set_hotels, set_traveler_rows,
  set_travelers, with_no_files, with_round_trip, with_tour, xian,
}

// Another name, and --renamed.

test "another hotel under an id that has a letter is refused" with scenarios {
  with_tour(() => {
    set_hotels([xian, HotelRow { ..dali, name: "洱海 Inn", reference: "G9" }])
    expect run_command("t amend --today 2027-03-02") == CommandResult {
      exit_code: 1,
      stderr: `rooming: dali was "Dali", and hotels.csv now calls it "洱海 Inn". `
        + "Give a different hotel a new id, or add --renamed dali if it's the same one\n",
    }
  })
}

test "a new name causes no letter, and is used even after the hotel is dropped" with scenarios {
  with_tour(() => {
    set_hotels([xian, HotelRow { ..dali, name: "Erhai" }])
    expect run_command("t amend --today 2027-03-02 --renamed dali").stdout
      .starts_with("No hotel's list has changed")
    set_hotels([xian])
    expect run_command("t amend --today 2027-03-02 --drop dali").exit_code == 0
    expect read_file("t/letters/dali-01-amendment.txt") is some(text)
      and text.contains("Hotel: Erhai\n")
  })
}

test "a letter has the hotel's latest name and reference, even if it's dropped" with scenarios {
  with_tour(() => {
    set_hotels([xian, HotelRow { ..dali, name: "Erhai", reference: "G9" }])
    set_travelers([a, b])
    expect run_command("t amend --today 2027-03-02 --renamed dali").exit_code == 0
    set_hotels([xian])
    expect run_command("t amend --today 2027-03-03 --drop dali").exit_code == 0
    for name in ["dali-01-amendment.txt", "dali-02-amendment.txt"] {
      expect read_file("t/letters/{name}") is some(text)
        and text.contains("Hotel: Erhai\nBooking: G9\n")
    }

    expect run_command("t list dali").stdout.starts_with("Erhai, as of amendment 2\n")
  })
}

test "a hotel that has no letter may be given any name" with scenarios {
  with_tour(() => {
    set_travelers([a, b, c, d].map(person => "{person} departs=2027-04-03"))
    for name in ["Lugu", "Lake Inn"] {
      set_hotels([xian, HotelRow { ..dali, id: "lugu", name, reference: "G3" }])
      expect run_command("t amend --today 2027-03-02 --drop dali").exit_code == 0
    }
  })
}

// Nights that have no row, and --drop.

test "a hotel whose row is lost or given another id isn't canceled" with scenarios {
  with_tour(() => {
    before = saved_files()
    set_hotels(each([xian], [xian, HotelRow { ..dali, id: "erhai" }]))
    expect run_command("t amend --today 2027-04-02{each("", " --dry-run")}") == CommandResult {
      exit_code: 1,
      stderr: "rooming: dali has a room booked for the night of 2027-04-03, "
        + "which no row of hotels.csv gives it. Restore the row, or add --drop dali if you're "
        + "canceling. If the hotel took the rooms back, keep the row with rooms 0\n",
    }

    expect saved_files() == before
    set_hotels([xian, dali])
    expect run_command("t amend --today 2027-04-02").stdout
      .starts_with("No hotel's list has changed.\n\nNo extra cost for the operator.\n")
  })
}

test "an empty room needs --drop too, until its night is over" with scenarios {
  with_tour(() => {
    set_travelers([])
    expect run_command("t amend --today 2027-03-11 --cancel-most").stdout
      .contains("empty, but paid")
    set_hotels([HotelRow { ..dali, id: "lugu", name: "Lugu", reference: "G3", check_in: april(1) }])
    expect run_command("t amend --today 2027-03-11 --drop xian --dry-run").exit_code == 0
    for day in [1, 2] {
      expect is_refused(
        "t amend --today {april(day)}",
        naming: "xian has a room booked for the night of {april(day)}",
      )
    }

    expect run_command("t amend --today 2027-04-03").stdout
      .starts_with("No hotel's list has changed")
  })
}

test "a hotel that keeps its row with no rooms needs no --drop, and is owed nothing"
    with scenarios {
  with_tour(() => {
    lake = HotelRow { ..dali, id: "lake", name: "Lake", reference: "L1", overflow_for: "dali" }
    set_hotels([xian, HotelRow { ..dali, rooms: 0 }, lake])
    expect run_command("t amend --today 2027-04-02{each("", " --drop dali --drop xian")}").stdout
      .starts_with("""
        Wrote letters/dali-01-amendment.txt
        Wrote letters/lake-00-list.txt

        No extra cost for the operator.
        """)
  })
}

test "each hotel that has lost a night from today on needs its own --drop" with scenarios {
  with_round_trip(() => {
    set_hotels(round_trip(until: 6)[..2])
    expect is_refused("t amend --today 2027-04-04 --drop dali", naming: "2027-04-04")
    expect run_command("t amend --today 2027-04-04 --drop dali --drop kunming") == CommandResult {
      stdout: """
        Wrote letters/kunming-02-amendment.txt

        Hotel    Room  From        Nights  Reason                         Yuan
        kunming     2  2027-04-01       1  C has no roommate            200.00
        dali        2  2027-04-02       1  C has no roommate            200.00
        kunming     3  2027-04-03       1  B has no roommate            200.00
        kunming     1  2027-04-04       2  canceled after the deadline  400.00
        kunming     3  2027-04-04       2  canceled after the deadline  400.00
        Extra cost for the operator: 1,400.00 yuan
        That's 400.00 yuan more than before.
        Note: the nights before 2027-04-04 stay as they were.
        Note: earlier letters aren't confirmed yet by kunming, dali. Check that they were sent.

        """,
    }
  })
}

// Travelers who have no row, and --cancel-most.

test "a sheet that has lost its rows is refused, and leaves no fee behind" with scenarios {
  with_tour(() => {
    set_travelers([])
    expect run_command("t amend --today 2027-03-29") == CommandResult {
      exit_code: 1,
      stderr: "rooming: travelers.csv has no row for 4 of 4 travelers who have a bed booked. "
        + "Restore the rows, or add --cancel-most if they have canceled\n",
    }

    set_travelers([a, b, c, d])
    expect run_command("t amend --today 2027-03-29").stdout
      .starts_with("No hotel's list has changed.\n\nNo extra cost for the operator.\n")
  })
}

test "half of the booked travelers may go, counting children, whoever joins" with scenarios {
  with_tour(() => {
    set_travelers([a, b, c, d, "ma F family=B1", "kid M family=B1 own_adult=ma"])
    expect run_command("t amend --today 2027-03-02").exit_code == 0
    set_travelers([a, b, "e F", "f F", "g F", "h F", "i F"])
    expect run_command("t amend --today 2027-03-02").stderr.contains("no row for 4 of 6 travelers")
    set_travelers([a, b, c])
    expect run_command("t amend --today 2027-03-02").exit_code == 0
  })
}

// An earlier day, and --backdate.

test "a mistyped year is refused, and doesn't hide the fees" with scenarios {
  with_tour(() => {
    expect run_command("t amend --today 2027-03-20").stdout
      .starts_with("No hotel's list has changed")
    set_travelers([a, b])
    expect run_command("t amend --today 2026-03-21") == CommandResult {
      exit_code: 1,
      stderr: "rooming: This run's day, 2026-03-21, is before the last amend's, 2027-03-20. "
        + "Correct the day, or add --backdate if it's right\n",
    }

    expect run_command("t amend --today 2027-03-21").stdout.contains("operator: 950.00 yuan")
  })
}

test "the clock's day is refused too, once a run has been given a later one" with scenarios {
  with_tour(() => {
    move_clock(march(10).start_of_day() - Clock.now())
    expect run_command("t amend --today 2028-03-10").exit_code == 0
    expect run_command("t confirm xian 0").exit_code == 0
    expect run_command("t amend").stderr
      .contains("2027-03-10, is before the last amend's, 2028-03-10")
    expect run_command("t amend --backdate").exit_code == 0
    expect run_command("t amend").exit_code == 0
  })
}

// Several slips together.

test "a refused run names every slip, and doesn't even write a missing letter" with scenarios {
  with_tour(() => {
    remove_file("t/letters/xian-00-list.txt")
    before = saved_files()
    set_hotels([HotelRow { ..dali, name: "Erhai" }])
    set_travelers([a])
    expect run_command("t amend --today 2027-02-28") == CommandResult {
      exit_code: 1,
      stderr: `rooming: dali was "Dali", and hotels.csv now calls it "Erhai". `
        + "Give a different hotel a new id, or add --renamed dali if it's the same one. "
        + "xian has a room booked for the night of 2027-04-01, which no row of hotels.csv gives "
        + "it. Restore the row, or add --drop xian if you're canceling. "
        + "If the hotel took the rooms back, keep the row with rooms 0. "
        + "travelers.csv has no row for 3 of 4 travelers who have a bed booked. "
        + "Restore the rows, or add --cancel-most if they have canceled. "
        + "This run's day, 2027-02-28, is before the last amend's, 2027-03-01. "
        + "Correct the day, or add --backdate if it's right\n",
    }

    expect saved_files() == before
  })
}

test "two couples in one family, through each slip and its option" with scenarios {
  with_no_files(() => {
    (a1, a4) = ("A1,Zhang Wei,M,adult,B1,,known,A2,,", "A4,Wang Fang,F,adult,B1,,known,A3,,")
    set_hotels([inn])
    set_traveler_rows([
      a1,
      "A2,Li Na,F,adult,B1,,known,A1,,2027-04-02",
      "A3,Zhang Qiang,M,adult,B1,,known,A4,,2027-04-02",
      a4,
    ])
    expect run_command("t amend --today 2027-03-10") == CommandResult {
      stdout: """
        Wrote letters/dali-00-list.txt

        Hotel  Room  From        Nights  Reason                Yuan
        dali      1  2027-04-02       1  A1 has no roommate  200.00
        dali      2  2027-04-02       1  A4 has no roommate  200.00
        Extra cost for the operator: 400.00 yuan
        That's 400.00 yuan more than before.

        """,
    }

    set_hotels([HotelRow { ..inn, name: "Erhai Lake Inn" }])
    expect is_refused("t amend --today 2027-03-12", naming: "--renamed")
    expect run_command("t amend --today 2027-03-12 --renamed dali") == CommandResult {
      stdout: """
        No hotel's list has changed.

        Hotel  Room  From        Nights  Reason                Yuan
        dali      1  2027-04-02       1  A1 has no roommate  200.00
        dali      2  2027-04-02       1  A4 has no roommate  200.00
        Extra cost for the operator: 400.00 yuan
        Note: earlier letters aren't confirmed yet by dali. Check that they were sent.

        """,
    }

    expect is_refused("t amend --today 2027-03-11 --dry-run", naming: "2027-03-12")
    set_traveler_rows([a1])
    expect is_refused("t amend --today 2027-03-20 --backdate", naming: "--cancel-most")
    set_traveler_rows([a1, a4])
    expect run_command("t amend --today 2027-03-12") == CommandResult {
      stdout: """
        Wrote letters/dali-01-amendment.txt

        Hotel  Room  From        Nights  Reason                Yuan
        dali      1  2027-04-01       2  A1 has no roommate  400.00
        dali      2  2027-04-01       2  A4 has no roommate  400.00
        Extra cost for the operator: 800.00 yuan
        That's 400.00 yuan more than before.
        Note: A1 asks for A2, who isn't in the group.
        Note: A4 asks for A3, who isn't in the group.
        Note: earlier letters aren't confirmed yet by dali. Check that they were sent.

        """,
    }

    set_travelers([])
    expect run_command("t amend --today 2027-03-11 --cancel-most --backdate") == CommandResult {
      stdout: """
        Wrote letters/dali-02-amendment.txt

        No extra cost for the operator.
        That's 800.00 yuan less than before.
        Note: earlier letters aren't confirmed yet by dali. Check that they were sent.

        """,
    }
  })
}

// A release that remembered no names or days wrote this. The first list went to Dali on 10 March,
// and amendment 1 to Erhai on 5 March.
const older_history =
  `{"checksum":"d301c5cfdc033ac77d92135e43effd3148163d19949f1d94ae1972041003c850","history":{`
    + `"accounts":{"dali":{"letters":[{"hotel":{"id":"dali","name":"Dali","reference":"G2"},"date`
    + `":"2027-03-10","changes":[[{"night":"2027-04-03","room":1},{"lodge":[{"id":"a","name":"A",`
    + `"sex":"female","is_child":false}]}]]},{"hotel":{"id":"dali","name":"Erhai","reference":"G2`
    + `"},"date":"2027-03-05","changes":[[{"night":"2027-04-03","room":1},{"lodge":[{"id":"b","na`
    + `me":"B","sex":"female","is_child":false}]}]]}],"confirmed_count":0}},"rates":[[["dali","20`
    + `27-04-03"],{"price":300.00,"free_until":"2027-03-12","late_fee":50}]],"extra_costs":[]}}`

test "an older history has its last letter's name, and its latest letter's day" with scenarios {
  with_files([("t/history.json", older_history.bytes)], () => {
    if each(false, true) { expect run_command("t confirm dali 1").exit_code == 0 }
    set_travelers(["b F sharing=single arrives=2027-04-03"])
    set_hotels([xian, dali])
    expect run_command("t amend --today 2027-03-10").stderr.contains(`dali was "Erhai"`)
    set_hotels([xian, HotelRow { ..dali, name: "Erhai" }])
    expect run_command("t amend --today 2027-03-09").stderr.contains("last amend's, 2027-03-10")
    expect run_command("t amend --today 2027-03-10").stdout
      .starts_with("Wrote letters/dali-00-list.txt\nWrote letters/dali-01-amendment.txt\n\n")
  })
}

// Drawn runs, against a model of which options each one needs.

// One `amend`, with what the sheets then hold.
data Attempt {
  names: Map<Text, Text>,  // the hotels' names, by id
  dali_from: Date,         // when Xian's stay ends, and Dali's begins
  people: List<Text>,
  today: Date,
  renamed: List<Text>,
  dropped: List<Text>,
  cancel_most: Bool,
  backdate: Bool,
  is_dry_run: Bool,
}

// What the operator has settled so far, by the runs that were saved.
data Settled {
  names: Map<Text, Text>,
  sleepers: Map<Date, List<Text>>,  // who has a bed on each night
  hotels: Map<Date, Text>,          // and where
  last_day: Date,
}

// Dali is at times left out of the tour, and may come back. It may also take a night from Xian.
fn draw_attempt(edit rng: random.Rng, settled: Settled) -> Attempt {
  var names = copy settled.names
  for id in ["xian", "dali"] {
    if rng.below(4) == 0 { names[id] = ["Xian", "Dali", "Erhai"][rng.below(3)] }
  }

  if rng.below(3) == 0 { _ = names.swap_remove("dali") }
  share = 1 + rng.below(4)
  people = [a, b, c, d, "e M"].filter(_ => rng.below(4) < share).map(person => {
    if rng.below(4) == 0 { "{person} departs={april(2)}" } else { copy person }
  })

  Attempt {
    names,
    dali_from: if rng.below(4) == 0 { april(2) } else { april(3) },
    people,
    today: [march(2), march(15), april(1), april(2), april(3)][rng.below(5)],
    renamed: ["xian", "dali", "lugu"].filter(_ => rng.below(2) == 0).map(id => copy id),
    dropped: ["xian", "dali", "lugu"].filter(_ => rng.below(2) == 0).map(id => copy id),
    cancel_most: rng.below(2) == 0,
    backdate: rng.below(2) == 0,
    is_dry_run: rng.below(4) == 0,
  }
}

fn Attempt.run(self) -> CommandResult {
  set_hotels(@names.map((id, name) => {
    (check_in, check_out) = if id == "xian" {
      (april(1), @dali_from)
    } else {
      (@dali_from, april(4))
    }

    HotelRow { ..xian, id, name, reference: "G{@people.size}", check_in, check_out, late_fee: 50 }
  }))

  set_travelers(@people)
  var command = "t amend --today {@today}"
  if @cancel_most { command.add(" --cancel-most") }
  if @backdate { command.add(" --backdate") }
  for id in @renamed { command.add(" --renamed {id}") }
  for id in @dropped { command.add(" --drop {id}") }
  if @is_dry_run { command.add(" --dry-run") }
  run_command(command)
}

fn Attempt.hotel_on(self, night: Date) -> Text? {
  if night < @dali_from { "xian" } else if @names.has("dali") { "dali" } else { none }
}

// The options that this attempt needs and lacks.
fn Settled.options_lacking(self, attempt: Attempt) -> List<Text> {
  var lacking = attempt.names.filter_map((id, name) => {
    if @names.get(id) == name or attempt.renamed.has(id) { none } else { "--renamed {id}" }
  })

  for night, id in @hotels {
    if night >= attempt.today and attempt.hotel_on(night) != id and not attempt.dropped.has(id) {
      lacking.push("--drop {id}")
    }
  }

  booked = ["a", "b", "c", "d", "e"].filter(id => {
    @sleepers.any((night, ids) => night >= attempt.today and ids.has(id))
  })

  kept = booked.count(id => attempt.people.any(person => person.starts_with(id)))
  if booked.size - kept > kept and not attempt.cancel_most { lacking.push("--cancel-most") }
  if attempt.today < @last_day and not attempt.backdate { lacking.push("--backdate") }
  lacking
}

fn Settled.record(edit self, attempt: Attempt) {
  for id, name in attempt.names { @names[id] = name }
  @last_day = attempt.today
  for night in april(1).through(april(3)).filter(night => night >= attempt.today) {
    there = attempt.people.filter(person => night == april(1) or not person.contains("departs"))
    if attempt.hotel_on(night) is some(id) and not there.is_empty() {
      @sleepers[night] = there.map(person => copy person[..1])
      @hotels[night] = id
    } else {
      @sleepers[night] = []
      _ = @hotels.swap_remove(night)
    }
  }
}

test "a run is refused exactly when it lacks an option, and then changes nothing" (seed: u64)
    with scenarios {
  with_tour(() => {
    var rng = random.new(seed)
    var settled = Settled {
      names: Map.of_pairs([("xian", "Xian"), ("dali", "Dali")]),
      hotels: Map.of_pairs([(april(1), "xian"), (april(2), "xian"), (april(3), "dali")]),
      last_day: march(1),
      sleepers: Map.of(
        april(1).through(april(3)),
        night => (night, ["a", "b", "c", "d"].map(id => copy id)),
      ),
    }

    for _ in 0..6 {
      attempt = draw_attempt(edit rng, settled)
      lacking = settled.options_lacking(attempt)
      before = saved_files()
      outcome = attempt.run()
      expect outcome.exit_code == if lacking.is_empty() { 0 } else { 1 }
      for option in [
        "--renamed xian", "--renamed dali", "--drop xian", "--drop dali", "--cancel-most",
        "--backdate",
      ] {
        expect outcome.stderr.contains(option) == lacking.has(option)
      }

      if attempt.is_dry_run or not lacking.is_empty() {
        expect saved_files() == before
        continue
      }

      // Each new letter goes to the name that's settled, even if the tour has dropped the hotel.
      settled.record(attempt)
      for file, text in saved_files() {
        for id, name in settled.names {
          if file.starts_with("letters/{id}") and not before.has(file) {
            expect text.contains("\nHotel: {name}\n")
          }
        }
      }
    }
  })
}
