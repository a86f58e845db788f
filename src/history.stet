// All that's remembered about one tour between runs.
import json { Json }
import time { Date }
import ./account { Account }
import ./audit
import ./costs { Cost, Rates }
import ./itinerary { Itinerary }
import ./lists { Lists }
import ./planner
import ./refusal { Refusal }
import ./travelers { Group }

pub type History {
  pub readonly accounts: Map<Text, Account> = Map(),  // by hotel id
  // These outlive the itinerary, since giving up a night that it has dropped may still cost a fee.
  pub readonly rates: Rates = Map(),
  pub readonly extra_costs: List<Cost> = [],
}

pub History is Json { is_saved = true }

pub fn History.new() -> History { History {} }

pub fn History.current_lists(self) -> Lists {
  var current: Lists = Map()
  for id, account in @accounts { current[id] = account.current_list() }
  current
}

// Returns the history with a new letter for each hotel whose list has to change.
pub fn History.amended(self, tour: Itinerary, group: Group, today: Date) -> History {
  claim if succeeds {
    audit.find_fault(result.current_lists(), tour, group, today) is none
  }

  booked = @current_lists()
  planned = planner.plan(booked, tour, group, today)
  var next = copy self
  for id, list in planned {
    edit account = next.accounts.get_or_insert(id, Account())
    hotel = tour.stays.first_where(stay => stay.hotel.id == id)?.hotel
      else account.letters.last()?.hotel
      else panic("a hotel that has left the tour is only kept if it has a letter")
    account.amend(hotel, list, today)
  }

  next.accounts.retain((_, account) => not account.letters.is_empty())

  // This audits what the hotels will get by applying their letters, and not just the plan.
  if audit.find_fault(next.current_lists(), tour, group, today) is some(fault) {
    panic("the new lists break a rule, so nothing was written: {fault.message}")
  }

  for stay in tour.stays {
    for night in stay.nights() { next.rates[(stay.hotel.id, night)] = stay.terms }
  }

  next.extra_costs = costs.revised(@extra_costs, booked, planned, next.rates, group, today)
  next
}

pub fn History.letter_count(self, hotel: Str) -> Size { @accounts.get(hotel)?.letters.size else 0 }

pub fn History.account(self, hotel: Str) -> read Account {
  @accounts.get(hotel) else fail no_such_hotel(hotel)
}

pub fn History.confirm(edit self, hotel: Str, number: Int) {
  edit account = @accounts.get(hotel) else fail no_such_hotel(hotel)
  account.confirm(number)
}

// The earliest deadline of a room that we canceled in time, in a letter that isn't confirmed. If
// the letter went astray, the hotel will charge for that room.
pub fn History.confirmation_deadline(self, hotel: Str) -> Date? {
  account = try @accounts.get(hotel)
  deadlines = account.letters[account.confirmed_count..].flat_map(letter => {
    letter.changes.filter_map((place, change) => {
      free_until = costs.terms_for(@rates, hotel, place).free_until
      if change is :cancel and letter.date <= free_until { free_until } else { none }
    })
  })

  deadlines.min()
}

fn no_such_hotel(hotel: Str) -> Refusal { Refusal("no list has been written for {hotel}") }
