// What the operator pays beyond half a room for each traveler who was willing to share.
import time { Date }
import ./itinerary { Itinerary, Stay, Terms, Yuan }
import ./lists { Guest, Lists, RoomNight, guests_at }
import ./travelers { Group }

pub type Reason =
  | late_cancellation
  | empty_room
  | alone(traveler: Text)  // who didn't ask for a single room
  | dearer(main: Text)     // an overflow room, than one at this main hotel

pub data Cost { hotel: Text, place: RoomNight, reason: Reason, amount: Yuan }

// The terms for each hotel id and night.
pub type Rates = Map<(Text, Date), Terms>

// Each night of the itinerary has the terms that it gives now, and any other keeps its last ones.
pub spec fn are_latest(rates: Rates, earlier: Rates, tour: Itinerary) -> Bool {
  every key: (Text, Date) {
    (every stay in tour.rows() { not covers(stay, key) or rates.get(key) == stay.terms })
      and (rates.get(key) == earlier.get(key) or any stay in tour.rows() { covers(stay, key) })
  }
}

pub spec fn covers(stay: Stay, key: (Text, Date)) -> Bool {
  key.0 == stay.hotel.id and stay.check_in <= key.1 < stay.check_out
}

pub fn note_terms(edit rates: Rates, tour: Itinerary) {
  claim are_latest(rates, old rates, tour)

  for stay in tour.rows() { note_stay(edit rates, stay) }
}

fn note_stay(edit rates: Rates, stay: Stay) {
  claim every key: (Text, Date) {
    if covers(stay, key) {
      rates.get(key) == stay.terms
    } else {
      rates.get(key) == (old rates).get(key)
    }
  }

  nights = stay.nights()
  for at, night in nights {
    invariant every key: (Text, Date) {
      if key.0 == stay.hotel.id and nights[..at].has(key.1) {
        rates.get(key) == stay.terms
      } else {
        rates.get(key) == (old rates).get(key)
      }
    }

    rates[(stay.hotel.id, night)] = stay.terms
  }
}

pub fn total(costs: [Cost]) -> Yuan { costs.sum(cost => cost.amount) }

// One hotel's late fees, in fen.
pub spec fn late_fees(costs: [Cost], hotel: Str) -> Int {
  costs.sum(cost => late_fee_in(cost, hotel))
}

pub spec fn late_fee_in(cost: Cost, hotel: Str) -> Int {
  if cost.hotel == hotel and cost.reason is :late_cancellation { cost.amount.units } else { 0 }
}

pub fn total_at(costs: [Cost], hotel: Str) -> Yuan {
  claim if every cost in costs { cost.reason is :late_cancellation } {
    result.units == late_fees(costs, hotel)
  }

  total(costs.filter(cost => cost.hotel == hotel))
}

pub fn amount_text(amount: Yuan) -> Text { amount.text().with_commas() }

// The costs are the settled ones from earlier, and once each, those that the new lists give rise
// to.
pub spec fn are_exact(
  costs: [Cost],
  earlier: [Cost],
  before: Lists,
  after: Lists,
  rates: Rates,
  tour: Itinerary,
  group: Group,
  today: Date,
) -> Bool {
  every cost: Cost {
    costs.count_of(cost)
      == (if cost.reason is :late_cancellation or cost.place.night < today {
        earlier.count_of(cost)
      } else {
        0
      })
        + Int(cost.amount > 0 and is_fee(cost, before, after, rates, tour, today))
        + Int(cost.amount > 0 and is_room_cost(cost, after, rates, tour, group, today))
  }
}

// The room has been given up, and this is what the hotel charges for that today.
pub spec fn is_fee(
  cost: Cost,
  before: Lists,
  after: Lists,
  rates: Rates,
  tour: Itinerary,
  today: Date,
) -> Bool {
  cost.reason is :late_cancellation
    and guests_at(before, cost.hotel, cost.place) is not none
    and guests_at(after, cost.hotel, cost.place) is none
    and not is_taken_back(cost.hotel, cost.place, before, after, tour)
    and rates.get((cost.hotel, cost.place.night)) is some(terms)
    and cost.amount == terms.cancellation_fee(today)
}

// Of a night's canceled rooms, as many as were over the limit carry no fee, from the highest down.
pub spec fn is_taken_back(
  hotel: Str,
  place: RoomNight,
  before: Lists,
  after: Lists,
  tour: Itinerary,
) -> Bool {
  limit = tour.stay_at(hotel, place.night)?.room_limit else return false
  list = before.get(hotel) else return false
  that_night = list.keys().filter(other => other.night == place.night)
  that_night.count(other => other.room > place.room and guests_at(after, hotel, other) is none)
    < that_night.size - limit
}

// An empty room costs its price. A guest who is alone without having paid for a single costs half
// of it, or of the main hotel's if that's lower, and half a fen is rounded up. An overflow room
// with guests also costs what it's dearer than the main hotel's.
pub spec fn is_room_cost(
  cost: Cost,
  current: Lists,
  rates: Rates,
  tour: Itinerary,
  group: Group,
  today: Date,
) -> Bool {
  guests = guests_at(current, cost.hotel, cost.place) else return false
  terms = rates.get((cost.hotel, cost.place.night)) else return false
  main = tour.main_for(cost.hotel, cost.place.night)
  lower_price = min(terms.price.units, main?.terms.price.units else terms.price.units)
  cost.place.night >= today and match cost.reason {
    :late_cancellation => false
    :empty_room => guests.size == 0 and cost.amount == terms.price
    :alone(id) => guests.size == 1
      and guests[0].id == id
      and not (group.get(id) is some(traveler)
        and traveler.role is :adult(wishes)
        and wishes.sharing == :single)
      and 0 <= 2 * cost.amount.units - lower_price <= 1
    :dearer(id) => guests.size > 0
      and main is some(stay)
      and id == stay.hotel.id
      and terms.price > stay.terms.price
      and cost.amount.units == terms.price.units - stay.terms.price.units
  }
}

// Returns all the extra costs after a run that incurs `new_fees` and leaves the lists `current`. A
// fee is owed for good, but an empty bed stops costing if it's filled before its night.
pub fn revised(
  earlier: [Cost],
  new_fees: List<Cost>,
  current: Lists,
  rates: Rates,
  tour: Itinerary,
  group: Group,
  today: Date,
) -> List<Cost> {
  claim every before: Lists {
    if are_fees(new_fees, before, current, rates, tour, today) {
      are_exact(result, earlier, before, current, rates, tour, group, today)
    }
  }

  claim if every cost in new_fees { cost.amount >= 0 } {
    every hotel: Text {
      late_fees(result, hotel) == late_fees(earlier, hotel) + late_fees(new_fees, hotel)
    }
  }

  settled = earlier.filter(cost => cost.reason is :late_cancellation or cost.place.night < today)
  for_rooms = room_costs(current, rates, tour, group, today)
  prove every cost in for_rooms { cost.reason is not :late_cancellation }

  new = new_fees + for_rooms
  prove every hotel: Text {
    if every cost in new_fees { cost.amount >= 0 } {
      late_fees(new.filter(cost => cost.amount > 0), hotel) == late_fees(new_fees, hotel)
    }
  }

  costs = settled + new.filter(cost => cost.amount > 0)
  costs.sorted_by(cost => (cost.place.night, cost.place.room))
}

// The costs are the fees for going from `before` to `after`, once each.
pub spec fn are_fees(
  costs: [Cost],
  before: Lists,
  after: Lists,
  rates: Rates,
  tour: Itinerary,
  today: Date,
) -> Bool {
  every cost: Cost {
    costs.count_of(cost) == Int(is_fee(cost, before, after, rates, tour, today))
  }
}

// Fees go by which rooms are booked, and not by the order in which the lists hold them.
pub proof fn fees_go_by_rooms(
  before: Lists,
  after: Lists,
  same: Lists,
  rates: Rates,
  tour: Itinerary,
  today: Date,
) {
  require every hotel: Text, place: RoomNight {
    guests_at(after, hotel, place) == guests_at(same, hotel, place)
  }

  claim every cost: Cost {
    is_fee(cost, before, after, rates, tour, today)
      == is_fee(cost, before, same, rates, tour, today)
  }
}

// What each room that's given up costs, which is nothing if it's in time.
pub fn fees(before: Lists, after: Lists, rates: Rates, tour: Itinerary, today: Date) -> List<Cost> {
  claim are_fees(result, before, after, rates, tour, today)
  claim every cost in result { cost.reason is :late_cancellation and cost.amount >= 0 }

  // A hotel is owed nothing unless one of its rooms is given up.
  claim every hotel: Text {
    late_fees(result, hotel) == 0 or any place: RoomNight {
      guests_at(before, hotel, place) is not none and guests_at(after, hotel, place) is none
    }
  }

  var costs = List<Cost>()
  for hotel, list in before {
    invariant every cost: Cost {
      costs.count_of(cost)
        == Int(not _rest.has(cost.hotel) and is_fee(cost, before, after, rates, tour, today))
    }

    spec done = costs
    taken = taken_back(hotel, before, after, tour)
    for place, _ in list {
      invariant every cost: Cost {
        costs.count_of(cost)
          == done.count_of(cost) + Int(
            cost.hotel == hotel
              and not _rest.has(cost.place)
              and is_fee(cost, before, after, rates, tour, today)
          )
      }

      if is_booked(after, hotel, place) or taken.has(place) { continue }
      amount = terms_for(rates, hotel, place).cancellation_fee(today)
      costs.push(Cost { hotel, place, reason: :late_cancellation, amount })
    }
  }

  prove every cost in costs { is_fee(cost, before, after, rates, tour, today) } by {
    count_of_positive(costs, cost)
  }

  costs
}

// The hotel's canceled rooms that carry no fee, since it lowered its limit.
fn taken_back(hotel: Str, before: Lists, after: Lists, tour: Itinerary) -> Set<RoomNight> {
  claim every place: RoomNight {
    if guests_at(before, hotel, place) is not none and guests_at(after, hotel, place) is none {
      result.has(place) == is_taken_back(hotel, place, before, after, tour)
    }
  }

  list = before.get(hotel) else return Set()
  booked = list.keys().group_by(place => place.night)
  var taken = Set<RoomNight>()
  for place, _ in list {
    invariant every other: RoomNight {
      taken.has(other)
        == (list.has(other)
          and not _rest.has(other)
          and guests_at(after, hotel, other) is none
          and is_taken_back(hotel, other, before, after, tour))
    }

    if is_booked(after, hotel, place) { continue }
    limit = tour.stay_at(hotel, place.night)?.room_limit else continue
    that_night = booked.get(place.night) else panic("this room is booked that night")
    prove identical(that_night, list.keys().filter(other => other.night == place.night))
    if that_night.size <= limit { continue }
    canceled_above =
      that_night.count(other => other.room > place.room and not is_booked(after, hotel, other))
    if canceled_above < that_night.size - limit { taken.add(place) }
  }

  taken
}

fn is_booked(lists: Lists, hotel: Str, place: RoomNight) -> Bool {
  lists.get(hotel) is some(list) and list.has(place)
}

fn room_costs(
  current: Lists,
  rates: Rates,
  tour: Itinerary,
  group: Group,
  today: Date,
) -> List<Cost> {
  claim every cost: Cost {
    result.count_of(cost) == Int(is_room_cost(cost, current, rates, tour, group, today))
  }

  var costs = List<Cost>()
  for hotel, list in current {
    invariant every cost: Cost {
      costs.count_of(cost)
        == Int(not _rest.has(cost.hotel) and is_room_cost(cost, current, rates, tour, group, today))
    }

    spec done = costs
    for place, guests in list {
      invariant every cost: Cost {
        costs.count_of(cost)
          == done.count_of(cost) + Int(
            cost.hotel == hotel
              and not _rest.has(cost.place)
              and is_room_cost(cost, current, rates, tour, group, today)
          )
      }

      if place.night < today { continue }
      price: Yuan = terms_for(rates, hotel, place).price
      if guests.is_empty() {
        costs.push(Cost { hotel, place, reason: :empty_room, amount: price })
        continue
      }

      main = tour.main_for(hotel, place.night)
      main_price: Yuan = main?.terms.price else price
      if guests is [guest] and not has_paid_for_single(guest, group) {
        amount = min(price, main_price).div(2, :half_up)
        costs.push(Cost { hotel, place, reason: :alone(guest.id), amount })
      }

      if main is some(stay) and price > main_price {
        costs.push(Cost {
          hotel,
          place,
          reason: :dearer(stay.hotel.id),
          amount: price - main_price,
        })
      }
    }
  }

  costs
}

fn has_paid_for_single(guest: Guest, group: Group) -> Bool {
  traveler = group.get(guest.id) else panic("the audit found every guest in the group")
  traveler.role is :adult(wishes) and wishes.sharing == :single
}

pub fn terms_for(rates: Rates, hotel: Str, place: RoomNight) -> Terms {
  rates.get((copy hotel, place.night)) else panic("the terms of a booked night are never forgotten")
}
