// All that's remembered about one tour between runs.
import json { Json }
import time { Date }
import ./account { Account, Letter }
import ./audit
import ./costs { Cost, Rates }
import ./itinerary { Hotel, Itinerary, Yuan }
import ./lists { Guest, Lists, RoomNight, RoomingList, guests_at }
import ./planner
import ./refusal { Refusal }
import ./rules
import ./travelers { Group }

pub type History {
  pub readonly accounts: Map<Text, Account> = Map(),  // by hotel id
  // These outlive the itinerary, since giving up a night that it has dropped may still cost a fee.
  pub readonly rates: Rates = Map(),
  pub readonly extra_costs: List<Cost> = [],
  pub readonly amended_on: Date? = none,  // the day of the last `amend`. Older histories have none
}
  claim every _, its in @accounts { its.letters.size > 0 }

pub History is Json { is_saved = true }

pub fn History.new() -> History { History {} }

// What a hotel has in a room once it has applied its letters in order, or none if it isn't booked.
pub spec fn History.told(self, hotel: Str, place: RoomNight) -> List<Guest>? {
  its = @accounts.get(hotel) else return none
  account.told(its.letters, place)
}

// No hotel's letters or confirmations have been changed or lost since `earlier`.
pub spec fn History.continues(self, earlier: History) -> Bool {
  every hotel, was in earlier.accounts { @accounts.get(hotel) is some(now) and now.continues(was) }
}

// Each letter since `earlier` goes to the name that its hotel now has. That's the name that it had
// then, unless it had no letter or is one of `renamed`.
pub spec fn History.keeps_names(self, earlier: History, renamed: [Text]) -> Bool {
  every hotel, now in @accounts {
    @hotel_name(hotel) is some(name)
      and account.are_addressed(now.letters, earlier.letter_count(hotel), name)
      and (earlier.hotel_name(hotel) is none
        or earlier.hotel_name(hotel) == name
        or renamed.has(hotel))
  }
}

pub fn History.current_lists(self) -> Lists {
  claim every hotel: Text { result.has(hotel) == @accounts.has(hotel) }
  claim every hotel: Text, place: RoomNight {
    guests_at(result, hotel, place) == @told(hotel, place)
  }

  var current: Lists = Map()
  for id, account in @accounts { current[id] = account.current_list() }
  current
}

// Returns the history with a new letter for each hotel whose list has to change.
pub fn History.amended(self, tour: Itinerary, group: Group, today: Date) -> History {
  spec was = @current_lists()
  spec now = result.current_lists()

  // The lists. What the hotels get by applying their letters in order is exactly what was planned,
  // has passed the audit, keeps the travelers' rules and leaves the past alone.
  claim if succeeds {
    planner.plan(was, tour, group, today) returns plan and result.tells(plan)
  }

  claim if succeeds { audit.find_fault(was, now, tour, group, today) is none }
  claim if succeeds { rules.are_kept(was, now, tour, group, today) }
  claim if succeeds { rules.same_past(was, now, today) }

  // The letters. Each hotel hears only its news, under its right name, and is told its fee.
  claim if succeeds { result.appends_news(self, today) }
  claim if succeeds { result.names_hotels(self, tour) }
  claim if succeeds { result.states_fees(self) }

  // The costs. The latest terms count, and the operator sees every extra cost, and none twice.
  claim if succeeds { costs.are_latest(result.rates, @rates, tour) }
  claim if succeeds {
    costs.are_exact(result.extra_costs, @extra_costs, was, now, result.rates, tour, group, today)
  }

  // The day. This run's is the last one, even if it's backdated or writes no letter.
  claim if succeeds { result.last_day() == today }

  booked = @current_lists()
  planned = planner.plan(booked, tour, group, today)
  var next = copy self
  costs.note_terms(edit next.rates, tour)
  fees = costs.fees(booked, planned, next.rates, tour, today)
  for id, list in planned {
    invariant every hotel: Text {
      if _rest.has(hotel) or not planned.has(hotel) {
        identical(next.accounts.get(hotel), @accounts.get(hotel))
      } else {
        (every place: RoomNight { next.told(hotel, place) == guests_at(planned, hotel, place) })
          and is_next(next.accounts.get(hotel), @accounts.get(hotel), today)
          and is_named(next.accounts.get(hotel), @accounts.get(hotel), tour.hotel(hotel))
          and is_told_fee(
            next.accounts.get(hotel),
            @accounts.get(hotel),
            costs.late_fees(fees, hotel),
          )
      }
    }

    next.tell(id, list, costs.total_at(fees, id), tour, today)
  }

  // This audits what the hotels will get by applying their letters, and not just the plan.
  current = next.current_lists()
  if audit.find_fault(booked, current, tour, group, today) is some(fault) {
    panic("the new lists break a rule, so nothing was written: {fault.message}")
  }

  proof costs.fees_go_by_rooms(booked, planned, current, next.rates, tour, today)
  next.extra_costs = costs.revised(@extra_costs, fees, current, next.rates, tour, group, today)
  next.amended_on = today
  next
}

// Each hotel's letters, applied in order, give exactly its planned list.
pub spec fn History.tells(self, planned: Lists) -> Bool {
  every hotel: Text, place: RoomNight { @told(hotel, place) == guests_at(planned, hotel, place) }
}

// Earlier letters and confirmations stay as they were, and a hotel gets at most one new letter,
// which is dated today and mentions only rooms that changed.
pub spec fn History.appends_news(self, earlier: History, today: Date) -> Bool {
  every hotel: Text {
    is_next(@accounts.get(hotel), earlier.accounts.get(hotel), today)
  }
}

// An account is none until its hotel has a letter.
pub spec fn is_next(now: Account?, was: Account?, today: Date) -> Bool {
  some(later) = now else return was is none
  (if was is some(earlier) { later.continues(earlier) } else { true })
    and account.adds_only_news(later.letters, was?.letters.size else 0, today)
    and later.confirmed_count == (was?.confirmed_count else 0)
}

// A hotel's new letter goes to the name in hotels.csv, or else to its last one, and that's kept.
pub spec fn History.names_hotels(self, earlier: History, tour: Itinerary) -> Bool {
  every hotel: Text {
    is_named(@accounts.get(hotel), earlier.accounts.get(hotel), tour.hotel(hotel))
  }
}

// `listed` is none if the tour has dropped the hotel.
pub spec fn is_named(now: Account?, was: Account?, listed: Hotel?) -> Bool {
  some(later) = now else return true
  later.name is some(name)
    and name == (if listed is some(hotel) { hotel.name } else { was?.addressee()?.name })
    and account.are_addressed(later.letters, was?.letters.size else 0, name)
}

// A letter that cancels rooms states exactly what its run adds to its hotel's late fees. Any other
// states no fee, and its hotel is owed no more than before, nor is one that gets no letter.
pub spec fn History.states_fees(self, earlier: History) -> Bool {
  every hotel: Text {
    is_told_fee(
      @accounts.get(hotel),
      earlier.accounts.get(hotel),
      fen: costs.late_fees(@extra_costs, hotel) - costs.late_fees(earlier.extra_costs, hotel),
    )
  }
}

pub spec fn is_told_fee(now: Account?, was: Account?, fen: Int) -> Bool {
  some(later) = now else return fen == 0
  account.states_fee(later.letters, was?.letters.size else 0, fen)
}

// Gives a hotel a letter that brings its list to `wanted`, unless it's that already.
fn History.tell(edit self, id: Str, wanted: RoomingList, fee: Yuan, tour: Itinerary, today: Date) {
  claim every place: RoomNight { @told(id, place) == wanted.get(place) }
  claim every other: Text {
    other == id or identical(@accounts.get(other), (old @accounts).get(other))
  }

  claim is_next(@accounts.get(id), (old @accounts).get(id), today)
  claim is_named(@accounts.get(id), (old @accounts).get(id), tour.hotel(id))
  claim if fee == 0 or any place: RoomNight {
    (old self).told(id, place) is not none and not wanted.has(place)
  } {
    is_told_fee(@accounts.get(id), (old @accounts).get(id), fee.units)
  }

  var its = copy @accounts.get(id) else Account()
  hotel = tour.hotel(id)
    else its.addressee()
    else panic("a hotel that has left the tour is only kept if it has a letter")
  its.amend(hotel, wanted, fee, today)
  if not its.letters.is_empty() { @accounts[id] = its }
}

pub fn History.letter_count(self, hotel: Str) -> Size { @accounts.get(hotel)?.letters.size else 0 }

// The name that a hotel last had, or none if it has no letter.
pub fn History.hotel_name(self, hotel: Str) -> Text? {
  (try @accounts.get(hotel)).addressee()?.name
}

// The day of the last `amend`, or for an older history, the latest date on any letter.
pub fn History.last_day(self) -> Date? {
  @amended_on
    else @accounts.filter_map((_, its) => its.letters.map(letter => letter.date).max()).max()
}

pub fn History.account(self, hotel: Str) -> read Account {
  @accounts.get(hotel) else fail no_such_hotel(hotel)
}

pub fn History.confirm(edit self, hotel: Str, number: Int) {
  claim succeeds == (0 <= number < (old self).letter_count(hotel))

  // No later letter is taken to be confirmed, since the operator would stop chasing it.
  claim if succeeds {
    @accounts.get(hotel) is some(now)
      and (old @accounts).get(hotel) is some(was)
      and now.confirmed_count == max(was.confirmed_count, number + 1)
  }

  // No letter changes, and nor does another hotel's account, a name, the last day or any cost.
  claim @continues(old self) and @letter_count(hotel) == (old self).letter_count(hotel)
  claim every other: Text {
    other == hotel or identical(@accounts.get(other), (old @accounts).get(other))
  }

  claim @hotel_name(hotel) == (old self).hotel_name(hotel) and @amended_on == old @amended_on
  claim identical(@rates, old @rates) and identical(@extra_costs, old @extra_costs)

  edit account = @accounts.get(hotel) else fail no_such_hotel(hotel)
  account.confirm(number)
}

// The earliest deadline of a room that we canceled in time, in a letter that isn't confirmed. If
// the letter went astray, the hotel will charge for that room.
pub fn History.confirmation_deadline(self, hotel: Str) -> Date? {
  claim if result is some(deadline) { @is_at_risk(hotel, deadline) }
  claim every other: Date {
    if @is_at_risk(hotel, other) { result is some(deadline) and deadline <= other }
  }

  its = try @accounts.get(hotel)
  unconfirmed = its.letters[its.confirmed_count..]
  var deadlines = List<Date>()
  for at, letter in unconfirmed {
    invariant every day: Date {
      deadlines.has(day) == any i in 0..at { cancels_in_time(unconfirmed[i], hotel, @rates, day) }
    }

    deadlines.append(deadlines_met(letter, hotel, @rates))
  }

  deadlines.min()
}

// A letter that isn't confirmed cancels a room with this deadline in time.
pub spec fn History.is_at_risk(self, hotel: Str, deadline: Date) -> Bool {
  its = @accounts.get(hotel) else return false
  any letter in its.letters[its.confirmed_count..] {
    cancels_in_time(letter, hotel, @rates, deadline)
  }
}

pub spec fn cancels_in_time(letter: Letter, hotel: Str, rates: Rates, deadline: Date) -> Bool {
  letter.date <= deadline and any place, change in letter.changes {
    change is :cancel and rates.get((hotel, place.night))?.free_until == deadline
  }
}

fn deadlines_met(letter: Letter, hotel: Str, rates: Rates) -> List<Date> {
  claim every day: Date {
    result.has(day) == cancels_in_time(letter, hotel, rates, day)
  }

  var deadlines = List<Date>()
  for place, change in letter.changes {
    invariant every day in deadlines { cancels_in_time(letter, hotel, rates, day) }
    invariant every other, done in letter.changes {
      if done is :cancel
          and not _rest.has(other)
          and rates.get((hotel, other.night)) is some(terms)
          and letter.date <= terms.free_until {
        deadlines.has(terms.free_until)
      }
    }

    free_until = costs.terms_for(rates, hotel, place).free_until
    if change is :cancel and letter.date <= free_until { deadlines.push(free_until) }
  }

  deadlines
}

fn no_such_hotel(hotel: Str) -> Refusal { Refusal("no list has been written for {hotel}") }
