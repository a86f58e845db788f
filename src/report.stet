// What the operator reads in the terminal.
import time { Date }
import unicode
import ./account { Account }
import ./costs { Cost, Reason, amount_text }
import ./history { History }
import ./letters
import ./lists { RoomNight }

// The whole text of each letter that `after` has and `before` doesn't.
pub fn new_letters(before: History, after: History) -> Text {
  var text = ""
  for hotel, account in after.accounts {
    for number in before.letter_count(hotel)..account.letters.size {
      text.add("Would write letters/{letters.file_name(hotel, number)}:\n\n")
      text.add("{letters.text(account.letters, number)}\n")
    }
  }

  if text.is_empty() { nothing_new } else { text }
}

pub fn written_letters(names: [Text]) -> Text {
  if names.is_empty() { return nothing_new }
  names.map(name => "Wrote letters/{name}\n").join("") + "\n"
}

const nothing_new = "No hotel's list has changed.\n\n"

pub fn status(history: History) -> Text {
  if history.accounts.is_empty() { return "No list has been written yet.\n" }
  "{confirmations(history)}\n{extra_costs(history)}"
}

pub fn confirmations(history: History) -> Text {
  var rows: List<List<Text>> = [["Hotel", "Written", "Confirmed", "To do"]]
  for hotel, account in history.accounts {
    rows.push([
      hotel,
      latest(account.letters.size),
      latest(account.confirmed_count),
      reminder(history, hotel, account),
    ])
  }

  unicode.format_table(rows, [])
}

fn latest(count: Size) -> Text {
  if count == 0 { "nothing" } else { letters.title(count - 1) }
}

fn reminder(history: History, hotel: Str, account: Account) -> Text {
  if account.confirmed_count == account.letters.size { return "nothing" }
  deadline = history.confirmation_deadline(hotel) else return "get it confirmed"
  "get it confirmed by {deadline}, as it cancels rooms"
}

pub fn list(account: Account, is_confirmed: Bool) -> Text {
  count = if is_confirmed { account.confirmed_count } else { account.letters.size }
  if count == 0 { return "The hotel hasn't confirmed a list yet.\n" }
  rooms = if is_confirmed { account.confirmed_list() } else { account.current_list() }
  "{account.letters[count - 1].hotel.name}, as of {latest(count)}\n\n{letters.list_text(rooms)}"
}

// The tour leader's list, from the letters that were written, whether or not they're confirmed.
pub fn night(history: History, date: Date) -> Text {
  var hotels = List<Text>()
  for id in history.accounts.keys().sorted() {
    account = history.accounts.get(id) else panic("that's one of its keys")
    rooms = account.current_list().entry_list().filter(room => room.key.night == date)
    if rooms.is_empty() { continue }
    name = history.hotel_name(id) else panic("an account has a letter")
    lines = rooms
      .sorted_by(room => room.key.room)
      .map(room => { "Room {room.key.room}: {letters.guests_text(room.value)}\n" })

    hotels.push("{name} ({id})\n{lines.join("")}")
  }

  if hotels.is_empty() { "No room is booked for that night.\n" } else { hotels.join("\n") }
}

pub fn extra_costs(history: History) -> Text {
  if history.extra_costs.is_empty() { return "No extra cost for the operator.\n" }
  var rows: List<List<Text>> = [["Hotel", "Room", "From", "Nights", "Reason", "Yuan"]]
  groups = history.extra_costs.group_by(cost => (cost.hotel, cost.place.room, cost.reason))
  runs = groups.values().flat_map(alike => runs_of_nights(alike))
  for run in dearer_last(runs) { rows.push(cost_row(run)) }

  unicode.format_table(rows, [:left, :right, :left, :right, :left, :right])
    + "Extra cost for the operator: {amount_text(costs.total(history.extra_costs))} yuan\n"
}

pub fn cost_change(before: History, after: History) -> Text {
  change = costs.total(after.extra_costs) - costs.total(before.extra_costs)
  if change == 0 { return "" }
  "That's {amount_text(change.abs())} yuan {if change > 0 { "more" } else { "less" }} than before.\n"
}

// Splits costs that are in order of night, so that each part's nights are in a row. A night that's
// charged twice is in two parts.
fn runs_of_nights(costs: [Cost]) -> List<List<Cost>> {
  var runs = List<List<Cost>>()
  for cost in costs {
    night_before = cost.place.night.plus_days(-1)
    if edit runs.first_where(run => run.last()?.place.night == night_before) is some(run) {
      run.push(cost)
    } else {
      runs.push([cost])
    }
  }

  runs
}

// Moves a dearer room's row behind any later one that begins with the same room and night.
fn dearer_last(runs: [List<Cost>]) -> List<List<Cost>> {
  var last_rows = Map<(Text, RoomNight), Int>()
  for at, run in runs { last_rows[(run[0].hotel, run[0].place)] = at }
  order = List.filled_by(runs.size, at => at).sorted_by(at => {
    first = runs[at][0]
    if first.reason is not :dearer(_) { return (at, false) }
    (last_rows.get((first.hotel, first.place)) else panic("every row was noted"), true)
  })

  order.map(at => copy runs[at])
}

fn cost_row(alike: [Cost]) -> List<Text> {
  first = alike.first() else panic("a group isn't empty")
  [
    first.hotel,
    "{first.place.room}",
    "{first.place.night}",
    "{alike.size}",
    reason_text(first.reason),
    amount_text(costs.total(alike)),
  ]
}

fn reason_text(reason: Reason) -> Text {
  match reason {
    :late_cancellation => "canceled after the deadline"
    :empty_room => "empty, but paid for"
    :alone(traveler) => "{traveler} has no roommate"
    :dearer(main) => "dearer than {main}"
  }
}
