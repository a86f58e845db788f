import server/scenarios { CommandResult, run_command }
import ./fixtures { april, group_of, short_tour, travelers_csv, travelers_from }
import ./scenes { inn, saved_files, set_hotels, set_traveler_rows, with_no_files }

fn refusal(contents: [u8]) -> Text {
  _ = parse(contents, short_tour()) catch e { return e.message }
  "accepted"
}

test "blank cells mean the whole tour, and no strangers" {
  group = parse(travelers_csv(["T1,王芳,女,Adult,,,,,,"]), short_tour())
  expect group.values() == [
    Traveler {
      id: "T1",
      name: "王芳",
      sex: :female,
      family: none,
      role: :adult(Wishes { sharing: :known, roommate: none }),
      arrives: april(1),
      departs: april(3),
    },
  ]
}

test "a traveler who can't be roomed as described is refused" {
  (person, message) = each(
    ("ma F", "the id ma is used twice"),
    ("bo X", "sex must be M or F"),
    ("bo M sharing=yes", "sharing must be single, known or anyone"),
    ("bo M roommate=bo", "roommate must be someone else's id"),
    ("bo M sharing=single roommate=ma", "someone with a single room can't have a roommate"),
    ("bo M arrives=2027-03-31", "the hotels only cover 2027-04-01 to 2027-04-03"),
    ("bo M departs=2027-04-04", "the hotels only cover 2027-04-01 to 2027-04-03"),
    ("bo M arrives=2027-04-03", "the trip must last at least one night"),
    ("bo M family=B1 own_adult=", "own_adult is blank"),
    ("bo M family=B1 own_adult=pa", "own_adult pa isn't in the group"),
    ("bo M family=B1 own_adult=bo", "own_adult bo is a child"),
    ("bo M family=B2 own_adult=ma", "bo and own_adult ma must name the same family"),
    ("bo M family=B1 own_adult=ma", "own_adult ma isn't there for every night of bo's trip"),
    (
      "bo M family=B1 own_adult=ma sharing=anyone",
      "a child shares with own_adult, so leave sharing and roommate blank",
    ),
  )

  expect refusal(travelers_from(["ma F family=B1 departs=2027-04-02", person]))
    == "travelers.csv, line 3: {message}"
}

test "a child isn't taken for an adult" {
  expect refusal(travelers_csv(["bo,Bo,M,kid,,,,,,"])).ends_with("type must be adult or child")
  expect refusal(travelers_csv(["bo,Bo,M,adult,,ma,,,,"]))
    .ends_with("only a child has an own_adult")
}

test "a child is refused who has no family, or who arrives before their adult" {
  expect refusal(travelers_from(["ma F", "bo M own_adult=ma"]))
    == "travelers.csv, line 3: bo and own_adult ma must name the same family"
  expect refusal(travelers_from([
    "ma F family=B1 arrives=2027-04-02",
    "bo M family=B1 own_adult=ma",
  ])) == "travelers.csv, line 3: own_adult ma isn't there for every night of bo's trip"
}

test "sex is read in English or in Chinese" {
  group = group_of(["a M", "b m", "c 男", "d F", "e f", "f 女"])
  expect group.values().map(traveler => traveler.sex.letter).join("") == "MMMFFF"
}

// The bookings were 202704010001 and 202704010002 until Excel saved the sheet.
test "two bookings that Excel has shortened to one number aren't taken for a family" {
  people: List<Text> = [
    "ma F family=2.02704E+11",
    "kid F family=2.02704E+11 own_adult=ma",
    "stranger M family=2.02704E+11",
  ]

  expect refusal(travelers_from(people))
    == "travelers.csv, line 2: family has been shortened to 2.02704E+11. "
      + "Format the column as text, and type the whole number again"
}

test "two who have no family aren't taken for one" {
  expect refusal(travelers_from(["a F family=无", "b M family=无"]))
    == "travelers.csv, line 2: the family 无 has no digit from 1 to 9. "
      + "Use a booking number, or leave it blank"
}

test "a family is a booking number, and not a surname, a filler or a formula's error" {
  expect refusal(travelers_from(["a F family={each("B1", "家庭1", "家庭１", "10", "No12")}"]))
    == "accepted"
  label = each("Wang", "无锡张家", "0", "B0", "-", "（无）", "N/A", "None", "#N/A", "#DIV/0!")
  expect refusal(travelers_from(["a F family={label}"])).contains("family {label} has no digit")
  expect refusal(travelers_csv(["a,A,F,adult,-- 无 --,,,,,"])).contains("-- 无 -- has no digit")
}

test "a girl isn't put with a strange man who has the same filler for a family" with scenarios {
  with_no_files(() => {
    set_hotels([inn])
    set_traveler_rows([
      "A,Li Na,F,adult,散客,,known,,,",
      "K,Li Yu,F,child,散客,A,,,,",
      "M,Zhao Lei,M,adult,散客,,known,,,",
    ])
    expect run_command("t amend --today 2027-03-01{each("", " --dry-run")}") == CommandResult {
      exit_code: 1,
      stderr: "rooming: travelers.csv, line 2: the family 散客 has no digit from 1 to 9. "
        + "Use a booking number, or leave it blank\n",
    }

    expect saved_files().is_empty()
  })
}

test "two columns of remarks may have the same heading" {
  sheet = travelers_csv(["a,A,F,adult,,,,,,,素食,靠窗"]).replace("departs", "departs,备注,备注")
  expect refusal(sheet) == "accepted"
}
