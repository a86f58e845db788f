// Stops a run that's more likely a slip than meant, unless the operator has said that it's meant.
import time { Date }
import ./history { History }
import ./itinerary { Itinerary }
import ./lists { Lists, RoomingList }
import ./refusal { Refusal }
import ./rules
import ./travelers { Group }

pub data Overrides {
  renamed: List<Text>,  // the ids of hotels that are the same ones, whatever their names are now
  dropped: List<Text>,  // the ids of hotels whose nights with no row are to be canceled
  cancel_most: Bool,
  backdate: Bool,
}

// Names every slip at once, so that the operator needn't find them a run at a time.
pub fn check(history: History, tour: Itinerary, group: Group, today: Date, overrides: Overrides) {
  claim succeeds
    == (has_known_names(history, tour, overrides.renamed)
      and covers_bookings(tour, history.current_lists(), today, overrides.dropped)
      and (overrides.cancel_most or lost_rows(history.current_lists(), group, today) is none)
      and (overrides.backdate or not (history.last_day() is some(last) and today < last)))

  booked = history.current_lists()
  var slips = new_names(history, tour, overrides.renamed)
  slips.append(lost_nights(booked, tour, today, overrides.dropped))
  if not overrides.cancel_most and lost_rows(booked, group, today) is some(slip) {
    slips.push(slip)
  }

  if not overrides.backdate and history.last_day() is some(last) and today < last {
    slips.push(
      "This run's day, {today}, is before the last amend's, {last}. "
        + "Correct the day, or add --backdate if it's right"
    )
  }

  if not slips.is_empty() { fail Refusal(slips.join(". ")) }
}

// Each hotel that has a letter has the name that it had, or is one of `renamed`.
pub spec fn has_known_names(history: History, tour: Itinerary, renamed: [Text]) -> Bool {
  every id, _ in history.accounts {
    if tour.hotel(id) is some(hotel) { history.hotel_name(id) == hotel.name or renamed.has(id) }
  }
}

fn new_names(history: History, tour: Itinerary, renamed: [Text]) -> List<Text> {
  claim result.is_empty() == has_known_names(history, tour, renamed)

  var slips = List<Text>()
  for id, _ in history.accounts {
    was = history.hotel_name(id) else panic("an account has a letter")
    if tour.hotel(id) is some(hotel) and hotel.name != was and not renamed.has(id) {
      slips.push(
        "{id} was \"{was}\", and hotels.csv now calls it \"{hotel.name}\". "
          + "Give a different hotel a new id, or add --renamed {id} if it's the same one"
      )
    }
  }

  slips
}

// Each room that's booked from `today` on has a row for its night, or its hotel is in `dropped`.
pub spec fn covers_bookings(tour: Itinerary, lists: Lists, today: Date, dropped: [Text]) -> Bool {
  every id, list in lists {
    dropped.has(id) or every place, _ in list {
      place.night < today or tour.stay_at(id, place.night) is not none
    }
  }
}

// A run that passes, and leaves the past alone, drops no hotel that it wasn't told to.
pub proof fn drops_only_as_told(
  tour: Itinerary,
  before: Lists,
  after: Lists,
  today: Date,
  dropped: [Text],
) {
  require covers_bookings(tour, before, today, dropped), rules.same_past(before, after, today)
  claim rules.drops_only(dropped, before, after, tour)
}

fn lost_nights(lists: Lists, tour: Itinerary, today: Date, dropped: [Text]) -> List<Text> {
  claim result.is_empty() == covers_bookings(tour, lists, today, dropped)

  var slips = List<Text>()
  for id, list in lists {
    if not dropped.has(id) and first_lost_night(id, list, tour, today) is some(night) {
      slips.push(
        "{id} has a room booked for the night of {night}, which no row of hotels.csv gives it. "
          + "Restore the row, or add --drop {id} if you're canceling. "
          + "If the hotel took the rooms back, keep the row with rooms 0"
      )
    }
  }

  slips
}

fn first_lost_night(id: Str, list: RoomingList, tour: Itinerary, today: Date) -> Date? {
  nights = list.keys().map(place => place.night)
  nights.filter(night => night >= today and tour.stay_at(id, night) is none).min()
}

fn lost_rows(lists: Lists, group: Group, today: Date) -> Text? {
  // The sheet passes if as many booked travelers have a row as don't.
  claim (result is none)
    == (booked_from(lists, today).count(id => group.has(id))
      >= booked_from(lists, today).count(id => not group.has(id)))

  booked = booked_from(lists, today)
  missing = booked.count(id => not group.has(id))
  if 2 * missing <= booked.size { return none }
  "travelers.csv has no row for {missing} of {booked.size} travelers who have a bed booked. "
    + "Restore the rows, or add --cancel-most if they have canceled"
}

// The ids of those who have a bed on any night from `today` on.
fn booked_from(lists: Lists, today: Date) -> Set<Text> {
  claim every id: Text {
    result.has(id) == any _, list in lists { has_bed(list, id, today) }
  }

  var booked = Set<Text>()
  for _, list in lists {
    invariant every id: Text {
      booked.has(id)
        == any hotel, done in lists { not _rest.has(hotel) and has_bed(done, id, today) }
    }

    booked.add_all(guests_from(list, today))
  }

  booked
}

fn guests_from(list: RoomingList, today: Date) -> Set<Text> {
  claim every id: Text { result.has(id) == has_bed(list, id, today) }

  var ids = Set<Text>()
  for place, guests in list {
    invariant every id: Text {
      ids.has(id) == any done, room in list {
        not _rest.has(done) and done.night >= today and any guest in room { guest.id == id }
      }
    }

    if place.night >= today { ids.extend(guests.map(guest => guest.id)) }
  }

  ids
}

spec fn has_bed(list: RoomingList, id: Str, today: Date) -> Bool {
  any place, guests in list {
    place.night >= today and any guest in guests { guest.id == id }
  }
}
