// The words of the letters to a hotel.
import time { Date }
import ./account { Letter }
import ./costs
import ./itinerary { Yuan }
import ./lists { Guest, RoomNight, RoomingList }

// One room over a run of nights on which the same thing happens to it. A side is none if the room
// isn't booked then.
data Entry { room: Int, check_in: Date, check_out: Date, was: List<Guest>?, now: List<Guest>? }

pub fn file_name(hotel: Str, number: Int) -> Text {
  "{hotel}-{number.zero_pad(2)}-{if number == 0 { "list" } else { "amendment" }}.txt"
}

// Returns the hotel and the number, or none if the file isn't named as a letter is.
pub fn parse_file_name(name: Str) -> (Text, Int)? {
  [hotel, digits, _] = name.split('-').list() else return none
  number = try digits.to_int()
  if itinerary.is_hotel_id(hotel) and name == file_name(hotel, number) {
    (copy hotel, number)
  } else {
    none
  }
}

pub fn title(number: Int) -> Text {
  if number == 0 { "the first list" } else { "amendment {number}" }
}

pub fn text(letters: [Letter], number: Size) -> Text {
  require number < letters.size

  letter = letters[number]
  before = account.replay(letters[..number])
  after = account.replay(letters[..number + 1])
  (heading, body) = if number == 0 {
    ("FIRST ROOMING LIST", list_text(after))
  } else {
    entries = entries_of(letter.changes.keys(), before, after).map(entry => change_text(entry))
    (
      "ROOMING LIST AMENDMENT {number}",
      "Apply this after {title(number - 1)}. All other rooms and nights stay as they are.\n\n"
        + "{entries.join("\n")}\n{fee_text(letter.fee)}{total_text(after)}",
    )
  }

  """
    {heading}
    Hotel: {letter.hotel.name}
    Booking: {letter.hotel.reference}
    Date: {letter.date}

    {body}Please confirm {title(number)}.

    """
}

pub fn list_text(list: RoomingList) -> Text {
  var lines = ""
  for entry in entries_of(list.keys(), Map(), list) {
    guests = entry.now else panic("the room is on the list")
    lines.add("{place_text(entry)}: {guests_text(guests)}\n")
  }

  "{lines}\n{total_text(list)}"
}

fn entries_of(places: [RoomNight], before: RoomingList, after: RoomingList) -> List<Entry> {
  var entries = List<Entry>()
  for place in places.sorted_by(each => (each.room, each.night)) {
    check_out = place.night.plus_days(1) else panic("a booked night is before its check-out day")
    (was, now) = (copy before.get(place), copy after.get(place))
    if edit entries.last() is some(last)
        and last.room == place.room
        and last.check_out == place.night
        and last.was == was
        and last.now == now {
      last.check_out = check_out
    } else {
      entries.push(Entry { room: place.room, check_in: place.night, check_out, was, now })
    }
  }

  entries
}

fn change_text(entry: Entry) -> Text {
  action = if entry.was is none { "ADD" } else if entry.now is none { "CANCEL" } else { "CHANGE" }
  var lines = "{action} {place_text(entry)}\n"
  if entry.was is some(guests) { lines.add("  was: {guests_text(guests)}\n") }
  if entry.now is some(guests) { lines.add("  now: {guests_text(guests)}\n") }
  lines
}

fn place_text(entry: Entry) -> Text {
  "Room {entry.room}, in {entry.check_in}, out {entry.check_out}"
}

pub fn guests_text(guests: [Guest]) -> Text {
  if guests.is_empty() { return "no guests, but please keep the room" }
  described = guests.map(guest => {
    "{guest.name} ({guest.id}, {guest.sex.letter}{if guest.is_child { ", child" } else { "" }})"
  })

  described.join(" + ")
}

fn fee_text(fee: Yuan?) -> Text {
  amount = fee else return ""
  if amount == 0 { return "This amendment carries no cancellation fee.\n" }
  "The cancellation fee for this amendment is {costs.amount_text(amount)} yuan.\n"
}

// Lets the hotel check that its list agrees with ours.
fn total_text(list: RoomingList) -> Text {
  guest_nights = list.values().sum(guests => guests.size)
  "The whole list has {list.size.with_noun("room-night", "room-nights")} and "
    + "{guest_nights.with_noun("guest-night", "guest-nights")}.\n"
}
