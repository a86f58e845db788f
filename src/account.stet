// All that one hotel has been told, and how much of it the hotel has confirmed.
import json { Json }
import time { Date }
import ./itinerary { Hotel, Yuan }
import ./lists { Changes, RoomNight, RoomingList }
import ./refusal { Refusal }

// Letter 0 is the first list, as changes to an empty one, and letter n is amendment n. The hotel's
// details are kept as they were that day, so that the letter can be written again word for word.
pub data Letter {
  hotel: Hotel,
  date: Date,
  changes: Changes,
  // What it says that its cancellations cost. It says nothing if it cancels no room, or if it was
  // recorded before letters stated fees.
  fee: Yuan? = none,
}

// The hotel's list isn't stored, so it can't drift from the letters.
pub type Account {
  pub readonly letters: List<Letter> = [],
  pub readonly confirmed_count: Size = 0,  // the hotel has confirmed this many, from the first
  // What the last `amend` called the hotel, even if it wrote no letter. Older histories have none.
  pub readonly name: Text? = none,
}
  claim @confirmed_count <= @letters.size

pub Account is Json

pub fn Account.new() -> Account { Account {} }

// The list that a hotel gets by applying these letters in order.
pub fn replay(letters: [Letter]) -> RoomingList {
  claim every place: RoomNight { result.get(place) == told(letters, place) }

  var list: RoomingList = Map()
  for letter in letters { lists.apply(edit list, letter.changes) }

  list
}

// What a room holds according to the last letter that mentions it, or none if it isn't booked.
pub spec fn told(letters: [Letter], place: RoomNight) -> List<lists.Guest>? {
  last = letters.last() else return none
  match last.changes.get(place) {
    some(:lodge(guests)) => guests
    some(:cancel) => none
    none => told(letters[..letters.size - 1], place)
  }
}

// Letters that were written are still there, and nothing that was confirmed is taken back.
pub spec fn Account.continues(self, earlier: Account) -> Bool {
  earlier.letters.size <= @letters.size
    and identical(@letters[..earlier.letters.size], earlier.letters[..])
    and earlier.confirmed_count <= @confirmed_count
}

// At most one letter follows the first `count`. It's dated today, it isn't empty, and it mentions
// only rooms that it changes.
pub spec fn adds_only_news(letters: [Letter], count: Int, today: Date) -> Bool {
  if letters.size == count { return true }
  letters.size == count + 1
    and letters.last() is some(letter)
    and letter.date == today
    and letter.changes.size > 0
    and every place, _ in letter.changes { told(letters[..count], place) != told(letters, place) }
}

// The letters that follow the first `count` go to this name.
pub spec fn are_addressed(letters: [Letter], count: Int, name: Str) -> Bool {
  every at, letter in letters { at < count or letter.hotel.name == name }
}

// If a letter follows the first `count` and cancels a room, it states a fee of this many fen.
// Otherwise none is stated, and `fen` is 0.
pub spec fn states_fee(letters: [Letter], count: Int, fen: Int) -> Bool {
  if letters.size <= count { return fen == 0 }
  letter = letters.last() else return fen == 0
  if any _, change in letter.changes { change is :cancel } {
    letter.fee is some(fee) and fee.units == fen
  } else {
    letter.fee is none and fen == 0
  }
}

// Where a letter goes if the tour no longer lists the hotel, or none if it has had no letter.
pub fn Account.addressee(self) -> Hotel? {
  hotel = try @letters.last()?.hotel
  Hotel { ..hotel, name: @name else hotel.name }
}

pub fn Account.current_list(self) -> RoomingList { replay(@letters) }
pub fn Account.confirmed_list(self) -> RoomingList { replay(@letters[..@confirmed_count]) }

// Adds a letter that brings the hotel's list to `wanted`, unless it's that already. `fee` is what
// the rooms that it cancels cost, if there are any.
pub fn Account.amend(edit self, hotel: Hotel, wanted: RoomingList, fee: Yuan, today: Date) {
  // The amendments, applied in order to the first list, give exactly the wanted list.
  claim every place: RoomNight { told(@letters, place) == wanted.get(place) }

  // Earlier letters and confirmations stay as they were.
  claim old @letters.size <= @letters.size <= old @letters.size + 1
  claim identical(@letters[..old @letters.size], (old @letters)[..])
  claim @confirmed_count == old @confirmed_count

  // A new letter isn't empty, and mentions only rooms that changed.
  claim adds_only_news(@letters, old @letters.size, today)

  // A new letter goes to this hotel, whose name is remembered either way.
  claim @name == hotel.name and are_addressed(@letters, old @letters.size, hotel.name)

  // A fee for a room that's given up is never left unsaid.
  claim if fee == 0 or any place: RoomNight {
    told(old @letters, place) is not none and not wanted.has(place)
  } {
    states_fee(@letters, old @letters.size, fee.units)
  }

  @name = hotel.name
  changes = lists.changes_between(@current_list(), wanted)
  if changes.is_empty() { return }
  cancels = changes.any((_, change) => change is :cancel)
  @letters.push(Letter { hotel, date: today, changes, fee: if cancels { fee } else { none } })
}

// Confirming a letter confirms those before it, so a reply that comes late takes nothing back.
pub fn Account.confirm(edit self, number: Int) {
  claim succeeds == (0 <= number < @letters.size)
  claim @confirmed_count
    == if succeeds { max(old @confirmed_count, number + 1) } else { old @confirmed_count }
  claim identical(@letters, old @letters) and @name == old @name

  if not (0 <= number < @letters.size) { fail Refusal("that hotel has no letter {number}") }
  @confirmed_count = max(@confirmed_count, number + 1)
}
