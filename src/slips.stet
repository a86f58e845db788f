// Stops a run that's more likely a slip than meant, unless the operator has said that it's meant.
import time { Date }
import ./history { History }
import ./itinerary { Itinerary }
import ./lists { Lists, RoomingList }
import ./refusal { Refusal }
import ./travelers { Group }

pub data Overrides {
  renamed: List<Text>,  // the ids of hotels that are the same ones, whatever their names are now
  cancel_most: Bool,
  backdate: Bool,
}

// Names every slip at once, so that the operator needn't find them a run at a time.
pub fn check(history: History, tour: Itinerary, group: Group, today: Date, overrides: Overrides) {
  claim succeeds
    == (has_known_names(history, tour, overrides.renamed)
      and (overrides.cancel_most or lost_rows(history.current_lists(), group, today) is none)
      and (overrides.backdate or not (history.last_day() is some(last) and today < last)))

  var slips = new_names(history, tour, overrides.renamed)
  if not overrides.cancel_most and lost_rows(history.current_lists(), group, today) is some(slip) {
    slips.push(slip)
  }

  if not overrides.backdate and history.last_day() is some(last) and today < last {
    slips.push(
      "This run's day, {today}, is before the last amend's, {last}. "
        + "Correct the day, or add --backdate if it's right"
    )
  }

  if not slips.is_empty() { fail Refusal(slips.join(". ")) }
}

// Each hotel that has a letter has the name that it had, or is one of `renamed`.
pub spec fn has_known_names(history: History, tour: Itinerary, renamed: [Text]) -> Bool {
  every id, _ in history.accounts {
    if tour.hotel(id) is some(hotel) { history.hotel_name(id) == hotel.name or renamed.has(id) }
  }
}

fn new_names(history: History, tour: Itinerary, renamed: [Text]) -> List<Text> {
  claim result.is_empty() == has_known_names(history, tour, renamed)

  var slips = List<Text>()
  for id, _ in history.accounts {
    was = history.hotel_name(id) else panic("an account has a letter")
    if tour.hotel(id) is some(hotel) and hotel.name != was and not renamed.has(id) {
      slips.push(
        "{id} was \"{was}\", and hotels.csv now calls it \"{hotel.name}\". "
          + "Give a different hotel a new id, or add --renamed {id} if it's the same one"
      )
    }
  }

  slips
}

fn lost_rows(lists: Lists, group: Group, today: Date) -> Text? {
  // The sheet passes if as many booked travelers have a row as don't.
  claim (result is none)
    == (booked_from(lists, today).count(id => group.has(id))
      >= booked_from(lists, today).count(id => not group.has(id)))

  booked = booked_from(lists, today)
  missing = booked.count(id => not group.has(id))
  if 2 * missing <= booked.size { return none }
  "travelers.csv has no row for {missing} of {booked.size} travelers who have a bed booked. "
    + "Restore the rows, or add --cancel-most if they have canceled"
}

// The ids of those who have a bed on any night from `today` on.
fn booked_from(lists: Lists, today: Date) -> Set<Text> {
  claim every id: Text {
    result.has(id) == any _, list in lists { has_bed(list, id, today) }
  }

  var booked = Set<Text>()
  for _, list in lists {
    invariant every id: Text {
      booked.has(id)
        == any hotel, done in lists { not _rest.has(hotel) and has_bed(done, id, today) }
    }

    booked.add_all(guests_from(list, today))
  }

  booked
}

fn guests_from(list: RoomingList, today: Date) -> Set<Text> {
  claim every id: Text { result.has(id) == has_bed(list, id, today) }

  var ids = Set<Text>()
  for place, guests in list {
    invariant every id: Text {
      ids.has(id) == any done, room in list {
        not _rest.has(done) and done.night >= today and any guest in room { guest.id == id }
      }
    }

    if place.night >= today { ids.extend(guests.map(guest => guest.id)) }
  }

  ids
}

spec fn has_bed(list: RoomingList, id: Str, today: Date) -> Bool {
  any place, guests in list {
    place.night >= today and any guest in guests { guest.id == id }
  }
}
