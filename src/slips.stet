// Stops a run that's more likely a slip than meant, unless the operator has said that it's meant.
import ./history { History }
import ./itinerary { Itinerary }
import ./refusal { Refusal }

pub data Overrides {
  renamed: List<Text>,  // the ids of hotels that are the same ones, whatever their names are now
}

// Names every slip at once, so that the operator needn't find them a run at a time.
pub fn check(history: History, tour: Itinerary, overrides: Overrides) {
  claim succeeds == has_known_names(history, tour, overrides.renamed)

  slips = new_names(history, tour, overrides.renamed)
  if not slips.is_empty() { fail Refusal(slips.join(". ")) }
}

// Each hotel that has a letter has the name that it had, or is one of `renamed`.
pub spec fn has_known_names(history: History, tour: Itinerary, renamed: [Text]) -> Bool {
  every id, _ in history.accounts {
    if tour.hotel(id) is some(hotel) { history.hotel_name(id) == hotel.name or renamed.has(id) }
  }
}

fn new_names(history: History, tour: Itinerary, renamed: [Text]) -> List<Text> {
  claim result.is_empty() == has_known_names(history, tour, renamed)

  var slips = List<Text>()
  for id, _ in history.accounts {
    was = history.hotel_name(id) else panic("an account has a letter")
    if tour.hotel(id) is some(hotel) and hotel.name != was and not renamed.has(id) {
      slips.push(
        "{id} was \"{was}\", and hotels.csv now calls it \"{hotel.name}\". "
          + "Give a different hotel a new id, or add --renamed {id} if it's the same one"
      )
    }
  }

  slips
}
