// The files that the commands keep in a tour's folder.
import server/scenarios {
  CommandResult, check_all_or_nothing, check_concurrent, read_file, remove_file, run_command,
  write_file,
}
import ./fixtures { a, b, c, d, travelers_from }
import ./scenes { set_travelers, with_tour }

// The files in letters/.

test "a letter that's lost is written again, word for word" with scenarios {
  with_tour(() => {
    first = read_file("t/letters/xian-00-list.txt")
    remove_file("t/letters/xian-00-list.txt")
    set_travelers([a])
    expect run_command("t amend --today 2027-03-02 --cancel-most").exit_code == 0
    expect read_file("t/letters/xian-00-list.txt") == first
  })
}

test "a letter may be given a greeting, but one that's cut short is refused" with scenarios {
  with_tour(() => {
    name = "t/letters/xian-00-list.txt"
    letter = read_file(name) else panic("the first run wrote it")
    write_file(name, "\u{feff}Dear Ms Li,\n\n{letter}\nThanks".replace("\n", "\r\n"))
    expect run_command("t status").exit_code == 0
    write_file(name, letter.first_bytes(each(0, letter.size / 2, letter.size - 2)))
    expect run_command("t status").stderr.contains("xian-00-list.txt isn't the letter")
  })
}

test "the operator's own files among the letters are left alone" with scenarios {
  with_tour(() => {
    names = [
      "notes.txt",
      "xian-01-reply.txt",
      "xian-01-amendment.txt.pdf",
      "xian-00-list (2).txt",
      "Copy of xian-00-list.txt",
    ]
    for name in names { write_file("t/letters/{name}", "mine") }
    set_travelers([a, b])
    expect run_command("t amend --today 2027-03-02").exit_code == 0
    expect names.all(name => read_file("t/letters/{name}") == "mine")
  })
}

// A history that's lost, damaged or from another copy.

test "a lost or damaged history stops the run" with scenarios {
  with_tour(() => {
    write_file("t/history.json", "\{")
    expect run_command("t amend --today 2027-03-02").stderr.contains("history.json is damaged")
    remove_file("t/history.json")
    expect run_command("t amend --today 2027-03-02") == CommandResult {
      exit_code: 1,
      stderr: "rooming: letters/dali-00-list.txt exists, but history.json doesn't have it. "
        + "Restore the history\n",
    }
  })
}

test "a history that's altered, but still valid JSON, stops the run" with scenarios {
  with_tour(() => {
    saved = read_file("t/history.json") else panic("the first run saved it")
    write_file("t/history.json", saved.replace(`"accounts":{"xian"`, `"accounts":{""`))
    expect run_command("t amend --today 2027-03-02") == CommandResult {
      exit_code: 1,
      stderr: "rooming: history.json is damaged: its checksum is wrong\n",
    }
  })
}

// The hotels have applied amendment 1, so their lists are no longer the ones in the old copy.
test "an old copy of the history stops every command, even if no new letter is due" with scenarios {
  with_tour(() => {
    old_copy = read_file("t/history.json") else panic("the first run saved it")
    set_travelers([a, b])
    expect run_command("t amend --today 2027-03-02").exit_code == 0
    write_file("t/history.json", old_copy)
    set_travelers([a, b, c, d])
    command =
      each("amend --today 2027-03-03", "confirm xian 0", "status", "list xian", "night 2027-04-01")
    expect run_command("t {command}") == CommandResult {
      exit_code: 1,
      stderr: "rooming: letters/dali-01-amendment.txt exists, but history.json doesn't have it. "
        + "Restore the history\n",
    }
  })
}

// The hotels were told to cancel room 2, and the other copy believes that they still have it.
test "a history that has another amendment 1 stops every command" with scenarios {
  with_tour(() => {
    first = read_file("t/history.json") else panic("the first run saved it")
    set_travelers([a, b, c, "e F sharing=anyone"])
    expect run_command("t amend --today 2027-03-02").exit_code == 0
    other_copy = read_file("t/history.json") else panic("the second run saved it")

    write_file("t/history.json", first)
    for hotel in ["xian", "dali"] { remove_file("t/letters/{hotel}-01-amendment.txt") }
    set_travelers([a, b])
    expect run_command("t amend --today 2027-03-02").exit_code == 0

    write_file("t/history.json", other_copy)
    set_travelers([a, b, c, "e F sharing=anyone"])
    command = each("amend --today 2027-03-03", "confirm xian 1", "status", "list xian")
    expect run_command("t {command}") == CommandResult {
      exit_code: 1,
      stderr: "rooming: letters/xian-01-amendment.txt isn't the letter that history.json has. "
        + "Restore the history that wrote it, or if you edited the letter, rename your copy\n",
    }
  })
}

// Each bit says whether one of the four women is still coming.
type Coming = Int where 0 <= it < 16
type Runs = List<Coming> where it.size <= 2

fn amend_for_each(tour: Str, runs: [Coming]) {
  for coming in runs {
    people = [a, b, c, d].filter(person => (coming >> Int(person[0] - 'a')) & 1 == 1)
    write_file("{tour}/travelers.csv", travelers_from(people))
    expect run_command("{tour} amend --today 2027-03-02 --cancel-most").exit_code == 0
  }
}

fn copy_file(name: Str, from: Str, to: Str) {
  write_file("{to}/{name}", read_file("{from}/{name}") else panic("the tour has that file"))
}

test "another copy's history is accepted exactly when it wrote all of our letters" (
  ours: Runs,
  theirs: Runs,
) with scenarios {
  with_tour(() => {
    for name in ["hotels.csv", "history.json"] { copy_file(name, from: "t", to: "u") }
    amend_for_each("t", ours)
    amend_for_each("u", theirs)
    copy_file("history.json", from: "u", to: "t")
    names = ["xian-01", "xian-02", "dali-01", "dali-02"].map(it => "letters/{it}-amendment.txt")
    is_ours = names.all(name => {
      read_file("t/{name}") is none or read_file("t/{name}") == read_file("u/{name}")
    })

    expect run_command("t status").exit_code == if is_ours { 0 } else { 1 }
  })
}

// Commands that run at once, or are cut short.

table Concurrent | arguments: Str {
  amend          | "t amend --today 2027-03-02"
  confirm        | "t confirm xian 0"
  status         | "t status"
}

test "two commands at once act as if one ran after the other" (
  first: Concurrent,
  second: Concurrent,
) with scenarios {
  with_tour(() => {
    set_travelers([a, b])
    check_concurrent(first.arguments, second.arguments)
  })
}

test "whatever fails, the history is the old or the new, and a rerun finishes" with scenarios {
  set_time_limit(120s)
  command = each(Concurrent.amend, Concurrent.confirm)
  with_tour(() => {
    set_travelers([a, b])
    check_all_or_nothing(command.arguments, reads: ["t status", "t list xian", "t list dali"])
  })
}
