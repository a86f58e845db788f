// What the operator reads in the terminal.
import unicode
import ./costs { Cost, Reason }
import ./history { History }
import ./itinerary { Yuan }
import ./letters

// The whole text of each letter that `after` has and `before` doesn't.
pub fn new_letters(before: History, after: History) -> Text {
  var text = ""
  for hotel, account in after.accounts {
    for number in before.letter_count(hotel)..account.letters.size {
      text.add("Would write letters/{letters.file_name(hotel, number)}:\n\n")
      text.add("{letters.text(account.letters, number)}\n")
    }
  }

  if text.is_empty() { nothing_new } else { text }
}

pub fn written_letters(names: [Text]) -> Text {
  if names.is_empty() { return nothing_new }
  names.map(name => "Wrote letters/{name}\n").join("") + "\n"
}

const nothing_new = "No hotel's list has changed.\n\n"

pub fn extra_costs(history: History) -> Text {
  if history.extra_costs.is_empty() { return "No extra cost for the operator.\n" }
  var rows: List<List<Text>> = [["Hotel", "Room", "From", "Nights", "Reason", "Yuan"]]
  for _, alike in history.extra_costs.group_by(cost => (cost.hotel, cost.place.room, cost.reason)) {
    rows.push(cost_row(alike))
  }

  unicode.format_table(rows, [:left, :right, :left, :right, :left, :right])
    + "Extra cost for the operator: {amount_text(costs.total(history.extra_costs))} yuan\n"
}

pub fn cost_change(before: History, after: History) -> Text {
  change = costs.total(after.extra_costs) - costs.total(before.extra_costs)
  if change == 0 { return "" }
  "That's {amount_text(change.abs())} yuan {if change > 0 { "more" } else { "less" }} than before.\n"
}

fn cost_row(alike: [Cost]) -> List<Text> {
  first = alike.first() else panic("a group isn't empty")
  [
    first.hotel,
    "{first.place.room}",
    "{first.place.night}",
    "{alike.size}",
    reason_text(first.reason),
    amount_text(costs.total(alike)),
  ]
}

fn reason_text(reason: Reason) -> Text {
  match reason {
    :late_cancellation => "canceled after the deadline"
    :empty_room => "empty, but paid for"
    :alone(traveler) => "{traveler} has no roommate"
  }
}

fn amount_text(amount: Yuan) -> Text { amount.text().with_commas() }
