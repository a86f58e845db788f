// What the operator pays beyond half a room for each traveler who was willing to share.
import time { Date }
import ./itinerary { Itinerary, Stay, Terms, Yuan }
import ./lists { Guest, Lists, RoomNight }
import ./travelers { Group }

pub type Reason =
  | late_cancellation
  | empty_room
  | alone(traveler: Text)  // who didn't ask for a single room

pub data Cost { hotel: Text, place: RoomNight, reason: Reason, amount: Yuan }

// The terms for each hotel id and night.
pub type Rates = Map<(Text, Date), Terms>

// Each night of the itinerary has the terms that it gives now, and any other keeps its last ones.
pub spec fn are_latest(rates: Rates, earlier: Rates, tour: Itinerary) -> Bool {
  every key: (Text, Date) {
    (every stay in tour.stays { not covers(stay, key) or rates.get(key) == stay.terms })
      and (rates.get(key) == earlier.get(key) or any stay in tour.stays { covers(stay, key) })
  }
}

pub spec fn covers(stay: Stay, key: (Text, Date)) -> Bool {
  key.0 == stay.hotel.id and stay.check_in <= key.1 < stay.check_out
}

pub fn note_terms(edit rates: Rates, tour: Itinerary) {
  claim are_latest(rates, old rates, tour)

  for at, stay in tour.stays {
    invariant every key: (Text, Date) {
      (every i in 0..at {
        not covers(tour.stays[i], key) or rates.get(key) == tour.stays[i].terms
      })
        and (rates.get(key) == (old rates).get(key) or any each in tour.stays { covers(each, key) })
    }

    note_stay(edit rates, stay)
  }
}

fn note_stay(edit rates: Rates, stay: Stay) {
  claim every key: (Text, Date) {
    if covers(stay, key) {
      rates.get(key) == stay.terms
    } else {
      rates.get(key) == (old rates).get(key)
    }
  }

  nights = stay.nights()
  for at, night in nights {
    invariant every key: (Text, Date) {
      if key.0 == stay.hotel.id and nights[..at].has(key.1) {
        rates.get(key) == stay.terms
      } else {
        rates.get(key) == (old rates).get(key)
      }
    }

    rates[(stay.hotel.id, night)] = stay.terms
  }
}

pub fn total(costs: [Cost]) -> Yuan { costs.sum(cost => cost.amount) }

// Returns all the extra costs once the lists have gone from `before` to `after`. A fee is owed for
// good, but an empty bed stops costing if it's filled before its night.
pub fn revised(
  earlier: [Cost],
  before: Lists,
  after: Lists,
  rates: Rates,
  group: Group,
  today: Date,
) -> List<Cost> {
  settled = earlier.filter(cost => cost.reason is :late_cancellation or cost.place.night < today)
  new = fees(before, after, rates, today) + unused_beds(after, rates, group, today)
  costs = settled + new.filter(cost => cost.amount > 0)
  costs.sorted_by(cost => (cost.place.night, cost.place.room))
}

fn fees(before: Lists, after: Lists, rates: Rates, today: Date) -> List<Cost> {
  var costs = List<Cost>()
  for hotel, list in before {
    for place, _ in list {
      if after.get(hotel) is some(kept) and kept.has(place) { continue }
      amount = terms_for(rates, hotel, place).cancellation_fee(today)
      costs.push(Cost { hotel, place, reason: :late_cancellation, amount })
    }
  }

  costs
}

fn unused_beds(current: Lists, rates: Rates, group: Group, today: Date) -> List<Cost> {
  var costs = List<Cost>()
  for hotel, list in current {
    for place, guests in list {
      if place.night < today { continue }
      price: Yuan = terms_for(rates, hotel, place).price
      if guests.is_empty() {
        costs.push(Cost { hotel, place, reason: :empty_room, amount: price })
      } else if guests is [guest] and not has_paid_for_single(guest, group) {
        costs.push(Cost { hotel, place, reason: :alone(guest.id), amount: price.div(2, :half_up) })
      }
    }
  }

  costs
}

fn has_paid_for_single(guest: Guest, group: Group) -> Bool {
  traveler = group.get(guest.id) else panic("the audit found every guest in the group")
  traveler.role is :adult(wishes) and wishes.sharing == :single
}

pub fn terms_for(rates: Rates, hotel: Str, place: RoomNight) -> Terms {
  rates.get((copy hotel, place.night)) else panic("the terms of a booked night are never forgotten")
}
