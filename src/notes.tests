// The notes that `amend` prints.
import random
import server/scenarios { CommandResult, run_command }
import ./fixtures { a, april, b, c, d, group_of, march, may, short_tour }
import ./scenes {
  HotelRow, inn, set_hotels, set_traveler_rows, set_travelers, with_no_files, with_tour,
}

test "a run says so when some nights are over" with scenarios {
  with_tour(() => {
    expect not run_command("t amend --today 2027-04-01").stdout.contains("stay as they were")
    expect run_command("t amend --today 2027-04-02").stdout
      .contains("Note: the nights before 2027-04-02 stay as they were.\n")
  })
}

test "the note on relatives comes before the other notes, in a dry run too" with scenarios {
  with_tour(() => {
    set_travelers(["{a} family=B1", "m M family=B1", "n M family=B1", "{b} roommate=gone", c, d])
    expect run_command("t amend --today 2027-04-02{each("", " --dry-run")}").stdout.ends_with("""
      Note: m and a share as relatives, but haven't named each other.
      Note: b asks for gone, who isn't in the group.
      Note: the nights before 2027-04-02 stay as they were.
      Note: earlier letters aren't confirmed yet by xian, dali. Check that they were sent.

      """)
  })
}

test "of two families, only the one with three adults gets a note" with scenarios {
  with_no_files(() => {
    set_hotels([inn])
    set_traveler_rows([
      "C1,Chen Jun,M,adult,B2,,known,,,",
      "C2,Liu Yang,F,adult,B2,,known,,,",
      "C3,Chen Lei,M,adult,B2,,known,,,",
      "D1,Zhao Lei,M,adult,B3,,known,,,",
      "D2,Zhou Min,F,adult,B3,,known,,,",
      "D3,Zhao Yu,F,child,B3,D2,,,,",
    ])
    expect run_command("t amend --today 2027-03-10") == CommandResult {
      stdout: """
        Wrote letters/dali-00-list.txt

        Hotel  Room  From        Nights  Reason                Yuan
        dali      3  2027-04-01       2  C3 has no roommate  400.00
        Extra cost for the operator: 400.00 yuan
        That's 400.00 yuan more than before.
        Note: C1 and C2 share as relatives, but haven't named each other.

        """,
    }
  })
}

test "a girl who shares with her uncle is noted, after the relatives" with scenarios {
  with_no_files(() => {
    set_hotels([HotelRow { ..inn, check_out: may(1) }])
    set_traveler_rows([
      "H,Zhang Wei,M,adult,家庭1,,known,W,,",
      "W,Li Na,F,adult,家庭1,,known,H,,",
      "G,Zhang Yu,F,child,家庭1,H,,,,",
      "S,Zhang Le,M,child,家庭1,W,,,,",
      "U,Zhang Qiang,M,adult,家庭1,,known,,,",
      "C1,Chen Jun,M,adult,B2,,known,,,",
      "C2,Liu Yang,F,adult,B2,,known,,,",
      "C3,Chen Lei,M,adult,B2,,known,Z9,,",
      "C4,Chen Yu,F,child,B2,C2,,,,",
      "D1,Zhao Lei,M,adult,B3,,known,,,",
      "D2,Zhou Min,F,adult,B3,,known,,,",
      "D3,Zhao Yu,F,child,B3,D2,,,,",
    ])
    outcome = """
      Hotel  Room  From        Nights  Reason                  Yuan
      dali      5  2027-04-01      30  C3 has no roommate  6,000.00
      Extra cost for the operator: 6,000.00 yuan
      That's 6,000.00 yuan more than before.
      Note: C1 and C2 share as relatives, but haven't named each other.
      Note: the child C4 shares with C2 and C1, who haven't named each other.
      Note: the child G shares with H and U, who haven't named each other.
      Note: C3 asks for Z9, who isn't in the group.

      """
    expect run_command("t amend --today 2027-03-01 --dry-run").stdout.ends_with(outcome)
    expect run_command("t amend --today 2027-03-01")
      == CommandResult { stdout: "Wrote letters/dali-00-list.txt\n\n{outcome}" }
  })
}

// The notes on relatives and on children, out of all those for a first run.
fn on_unnamed(history: History, tour: Itinerary, group: Group, today: Date) -> List<Text> {
  notes = text(History(), history, tour, group, today)
  notes.lines().filter(line => line.ends_with("named each other.")).map(line => copy line)
}

// Whom the notes name on `today`, as in "m and w", after a first run on 1 March.
fn noted(people: [Text], today: Date = march(1)) -> List<Text> {
  group = group_of(people)
  history = History().amended(short_tour(), group, march(1))
  on_unnamed(history, short_tour(), group, today).map(line => {
    copy line.trim_prefix("Note: ")
      .trim_suffix(" share as relatives, but haven't named each other.")
  })
}

test "a man and a woman are noted only if their family has more than two adults" {
  couple: List<Text> = ["a F family=B1", "b M family=B1"]
  expect noted(couple).is_empty()
  expect noted(couple + ["kid F family=B1 own_adult=a", "c F family=B2"]).is_empty()
  expect noted(couple + ["c F family=B1 sharing=single arrives=2027-04-02"]) == ["b and a"]
  expect noted(couple + ["c F family=B1", "kid F family=B1 own_adult=a"])
    == ["b and a", "the child kid shares with a and b, who haven't named each other."]
}

test "no note is given for one sex, for two who name each other, or for a child with one adult" {
  expect noted(["a F family=B1", "b F family=B1", "c M family=B1"]).is_empty()
  expect noted(["a F family=B1 roommate=b", "b M family=B1 roommate=a", "c M family=B1"]).is_empty()
  expect noted(["a F family=B1 roommate=b", "b M family=B1", "c M family=B1"]) == ["b and a"]
  expect noted(["a F family=B1", "b M family=B1 roommate=a", "c M family=B1"]) == ["b and a"]
  expect noted(["a F family=B1", "b F family=B1", "c M family=B1", "kid F family=B1 own_adult=c"])
    .is_empty()
}

test "each pair is noted once, in the order of text, until its last night is over" {
  people: List<Text> = [
    "m9 M family=B1",
    "a F family=B1 departs=2027-04-02",
    "m10 M family=B1",
    "z F family=B1",
    "b F family=B1 arrives=2027-04-02",
  ]

  expect noted(people, april(1)) == ["m10 and z", "m9 and a", "m9 and b"]
  expect noted(people, april(2)) == ["m10 and z", "m9 and b"]
  expect noted(people, april(3)).is_empty()
}

// Up to six adults in two families. Each may name another, and may bring one or two children.
fn draw_families(edit rng: random.Rng) -> List<Text> {
  var people = List<Text>()
  ids = ["a", "b", "c", "m9", "m10", "z"]
  for at, id in ids {
    if rng.below(6) == 0 { continue }
    trip = "family=B{[1, 1, 2][rng.below(3)]} {["", "", "arrives=2027-04-02", "departs=2027-04-02"][rng.below(4)]}"
    roommate = ["", ids[at ^ 1], ids[at ^ 1], "gone"][rng.below(4)]
    people.push("{id} {["M", "F"][rng.below(2)]} roommate={roommate} {trip}")
    for child in 0..[0, 0, 1, 2][rng.below(4)] {
      people.push("k{child}{id} F own_adult={id} {trip}")
    }
  }

  rng.shuffle(edit people)
  people
}

test "a larger family's child is noted exactly when with two who haven't named each other" (
  seed: u64,
) {
  var rng = random.new(seed), expected = List<Text>()
  tour = short_tour(beds: 4)
  group = group_of(draw_families(edit rng), tour)
  history = History().amended(tour, group, march(1))
  today = april(1 + rng.below(3))
  rooms = history.current_lists().values().flat_map(list => list.entry_list())
  adults = group.values().filter(traveler => traveler.role is :adult(_))
  for id, child in group {
    :child(own) = child.role else continue
    for other in adults {
      is_together = rooms.any(room => {
        room.key.night >= today
          and [id, other.id].all(wanted => room.value.any(guest => guest.id == wanted))
      })

      if other.id != own
          and is_together
          and adults.count(adult => adult.family == child.family) > 2
          and (other.roommate() != own or group.get(own)?.roommate() != other.id) {
        expected.push(
          "Note: the child {id} shares with {own} and {other.id}, who haven't named each other."
        )
      }
    }
  }

  lines = on_unnamed(history, tour, group, today)
  expect lines == lines.filter(line => line.contains("share as relatives")) + expected.sorted()
}

test "a request for a roommate that isn't returned is reported" {
  group = group_of(["a F roommate=b", "b F roommate=a", "c F roommate=a", "d F roommate=gone"])
  expect on_unreturned_requests(group)
    == ["c asks for a, who doesn't ask for c.", "d asks for gone, who isn't in the group."]
}
