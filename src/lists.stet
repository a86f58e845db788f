// A hotel's rooming list, and the changes that turn one list into another.
import time { Date }

pub table Sex | letter: Str {
  male        | "M"
  female      | "F"
}

// All that a hotel is told about a traveler.
pub data Guest { id: Text, name: Text, sex: Sex, is_child: Bool }

// One room on one night. The number is the list's own, and not the one on the door.
pub data RoomNight { night: Date, room: Int }

// Who sleeps in each booked room. A room with no guests is booked, but empty.
pub type RoomingList = Map<RoomNight, List<Guest>>

// The lists of several hotels, by hotel id.
pub type Lists = Map<Text, RoomingList>

// Who is in a hotel's room, or none if it isn't booked.
pub spec fn guests_at(lists: Lists, hotel: Str, place: RoomNight) -> List<Guest>? {
  list = lists.get(hotel) else return none
  list.get(place)
}

// `lodge` gives a room these guests, and books it if need be.
pub type Change = lodge(List<Guest>) | cancel
pub type Changes = Map<RoomNight, Change>

// What a room holds after these changes to the list, or none if it isn't booked then.
pub spec fn outcome(list: RoomingList, changes: Changes, place: RoomNight) -> List<Guest>? {
  match changes.get(place) {
    some(:lodge(guests)) => guests
    some(:cancel) => none
    none => list.get(place)
  }
}

pub fn apply(edit list: RoomingList, changes: Changes) {
  claim every place: RoomNight { list.get(place) == outcome(old list, changes, place) }

  for place, change in changes {
    match change {
      :lodge(guests) => list[place] = guests
      :cancel => _ = list.swap_remove(place)
    }
  }
}

pub fn changes_between(before: RoomingList, after: RoomingList) -> Changes {
  // Applying the changes gives exactly the new list.
  claim every place: RoomNight { outcome(before, result, place) == after.get(place) }

  // A room that hasn't changed isn't mentioned.
  claim every place, _ in result { before.get(place) != after.get(place) }

  var changes: Changes = Map()
  for place, guests in after {
    invariant every other: RoomNight {
      if after.has(other) and not _rest.has(other) {
        outcome(before, changes, other) == after.get(other)
      } else {
        not changes.has(other)
      }
    }

    if before.get(place) != guests { changes[place] = :lodge(guests) }
  }

  for place, _ in before {
    invariant every other: RoomNight {
      _rest.has(other) and not after.has(other)
        or outcome(before, changes, other) == after.get(other)
    }

    if not after.has(place) { changes[place] = :cancel }
  }

  changes
}
