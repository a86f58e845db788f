import ./fixtures { april, march }
import ./lists { Guest }

fn list_of(ids: [Str]) -> RoomingList {
  var list: RoomingList = Map()
  for room, id in ids {
    list[RoomNight { night: april(1), room }] = [
      Guest { id, name: id, sex: :male, is_child: false },
    ]
  }

  list
}

fn account_after(wanted: [List<Text>]) -> Account {
  var account = Account()
  for ids in wanted {
    account.amend(
      Hotel { id: "xian", name: "Xian", reference: "G1" },
      list_of(ids),
      fee: 0,
      today: march(1),
    )
  }

  account
}

test "an amendment follows the last letter, whether or not that was confirmed" {
  account = account_after([["a", "b"], ["a", "c"], ["a", "c"], ["a", "b"]])
  expect account.letters.map(letter => letter.changes.size) == [2, 1, 1]
  expect account.current_list() == list_of(["a", "b"])
  expect account.confirmed_list().is_empty()
}

test "confirmations only move forward, and only to a letter that exists" {
  var account = account_after([["a"], ["b"], ["c"]])
  account.confirm(1)
  account.confirm(0)
  expect account.confirm(each(-1, 3)) fails Refusal { .. }
  expect account.confirmed_list() == list_of(["b"])
}
