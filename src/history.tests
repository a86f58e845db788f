// Changes a small group at random, run after run, and checks what each run does to the lists.
import random
import ./fixtures { april, group_of, march, short_tour, tour_of }
import ./itinerary { Yuan }
import ./lists { Guest }
import ./travelers { Traveler }

// One traveler as `group_of` takes them, with none, one or two children.
fn draw_party(edit rng: random.Rng, number: Int) -> List<Text> {
  id = "t{number}"
  family = ["f{number}", "f{number}", "x", "y"][rng.below(4)]
  wishes = match rng.below(8) {
    0 => "sharing=single"
    1 => "sharing=known"
    2 | 3 => "sharing=anyone roommate=t{number ^ 1}"
    else => "sharing=anyone"
  }

  dates =
    ["", "", "", "arrives=2027-04-02", "departs=2027-04-02", "departs=2027-04-04"][rng.below(6)]
  var party: List<Text> = ["{id} {["M", "F"][rng.below(2)]} family={family} {wishes} {dates}"]
  for child in 0..[0, 0, 0, 0, 0, 0, 1, 2][rng.below(8)] {
    party.push("{id}c{child} F family={family} own_adult={id} {dates}")
  }

  party
}

// Four nights, in which the group comes back to its first hotel.
fn long_tour() -> Itinerary {
  tour_of([
    "xian,Xian,G1,2027-04-01,2027-04-03,3,400,2027-03-08,100",
    "dali,Dali,G2,2027-04-03,2027-04-04,4,300,2027-03-12,40",
    "xian,Xian,G1,2027-04-04,2027-04-05,3,500,2027-03-20,100",
  ])
}

type Run { before: History, after: History, group: Group, today: Date }

// The last runs are made after the tour has begun.
fn random_runs(seed: u64) -> List<Run> {
  var rng = random.new(seed), history = History(), runs = List<Run>()
  var parties = List.filled_by(10, number => draw_party(edit rng, number))
  for today in (march(1).through(april(4))).filter(day => day.day % 3 == 1) {
    group = group_of(parties.flat_map(party => copy party).map(person => person[..]), long_tour())
    after = history.amended(long_tour(), group, today) catch e { panic("{e.message}") }
    runs.push(Run { before: history, after, group, today })
    history = after
    for _ in 0..=rng.below(3) {
      number = rng.below(10)
      parties[number] = if rng.below(2) == 0 { [] } else { draw_party(edit rng, number) }
    }
  }

  runs
}

fn rooms_on(history: History, night: Date) -> List<List<Guest>> {
  history.current_lists().values().flat_map(list => {
    list.filter_map((place, guests) => if place.night == night { guests } else { none })
  })
}

fn takes_strangers(traveler: Traveler) -> Bool {
  traveler.role is :adult(wishes) and wishes.sharing == :anyone
}

// True if nothing has changed about this adult or their children, whose ids begin with theirs.
fn is_unchanged(id: Str, was: Group, now: Group) -> Bool {
  was.filter((key, _) => key.starts_with(id)) == now.filter((key, _) => key.starts_with(id))
}

test "a run with nothing new writes nothing, however the sheet is sorted" (seed: u64) {
  for run in random_runs(seed) {
    reversed = Map.of(run.group.values().reversed(), traveler => (traveler.id, traveler))
    expect run.after.amended(long_tour(), reversed, run.today) == run.after
  }
}

test "roommates part only for a change of their own, for family or for a chosen roommate" (
  seed: u64,
) {
  runs = random_runs(seed)
  for at in 1..runs.size {
    (was, run) = (runs[at - 1].group, runs[at])
    for night in april(1).through(april(4)).filter(night => night >= run.today) {
      rooms = rooms_on(run.after, night).map(room => room.filter(guest => not guest.is_child))
      for room in rooms_on(run.before, night) {
        [a, b] = room.filter(guest => not guest.is_child) else continue
        if not is_unchanged(a.id, was, run.group) or not is_unchanged(b.id, was, run.group) {
          continue
        }

        expect rooms.has([a, b]) or rooms.any(adults => {
          [c, d] = adults else return false
          (first, second) = (run.group.get(c.id), run.group.get(d.id))
          is_closer = first?.family == second?.family
            or (first?.roommate() == d.id and second?.roommate() == c.id)
          is_closer and (adults.has(a) or adults.has(b))
        })
      }
    }
  }
}

test "no room is paid for needlessly, or given up for nothing" (seed: u64) {
  for run in random_runs(seed) {
    for stay in long_tour().stays {
      for night in stay.nights().filter(night => night >= run.today) {
        (before, after) = (rooms_on(run.before, night), rooms_on(run.after, night))
        is_paid = stay.terms.late_fee == 100 and run.today > stay.terms.free_until
        if is_paid { expect after.size >= before.size }
        if is_paid and after.size == before.size { continue }

        // Otherwise no room is empty, and no two who are alone would share.
        expect after.all(room => room.size > 0)
        alone =
          after.filter_map(room => if room is [guest] { run.group.get(guest.id) } else { none })
        for sex in lists.Sex.all {
          expect alone.count(traveler => traveler.sex == sex and takes_strangers(traveler)) <= 1
        }
      }
    }
  }
}

// The hotels bill for each room and for each late cancellation. The travelers have paid for half a
// room each, or a whole one if it's a single, and the extra beds are their own affair.
test "the extra cost is what the hotels bill beyond what the travelers paid" (seed: u64) {
  var fees: Yuan = 0, shortfalls = Map<Date, Yuan>()
  for run in random_runs(seed) {
    for stay in long_tour().stays {
      price: Yuan = stay.terms.price
      for night in stay.nights().filter(night => night >= run.today) {
        (before, after) = (rooms_on(run.before, night), rooms_on(run.after, night))
        if run.today > stay.terms.free_until and after.size < before.size {
          fees += (price * (before.size - after.size) * stay.terms.late_fee).div(100, :down)
        }

        halves_paid = after.sum(room => min(2, room.sum(guest => {
          role = run.group.get(guest.id)?.role
          if role is some(:adult(wishes)) and wishes.sharing == :single { 2 } else { 1 }
        })))

        shortfalls[night] = (price * (2 * after.size - halves_paid)).div(2, :down)
      }
    }

    expect costs.total(run.after.extra_costs) == fees + shortfalls.values().sum()
  }
}

test "a hotel that's dropped late is owed its fee, on the terms that it had" {
  group = group_of(["a F sharing=single"])
  first = History().amended(short_tour(late_fee: 30), group, march(1))
  elsewhere = tour_of(["dali,Dali,G2,2027-04-01,2027-04-03,2,300,2027-03-20,100"])
  expect costs.total(first.amended(elsewhere, group, march(20)).extra_costs) == 0
  expect costs.total(first.amended(elsewhere, group, march(21)).extra_costs) == 240
}

test "a hotel with no guests gets no list, and can't confirm one" {
  var history = History().amended(long_tour(), group_of(["a F departs=2027-04-02"]), march(1))
  expect history.accounts.keys() == ["xian"]
  expect history.confirm("dali", 0) fails Refusal { message: "no list has been written for dali" }
}

// Xian's first two nights are free to cancel until 8 March, and its last until the 20th.
test "a hotel has to confirm by the earliest deadline of a room that was canceled in time" {
  (day, deadline) =
    each((7, some(march(8))), (8, march(8)), (9, march(20)), (20, march(20)), (21, none))
  history = History()
    .amended(long_tour(), group_of(["a F"], long_tour()), march(1))
    .amended(long_tour(), group_of([]), march(day))
  expect history.confirmation_deadline("xian") == deadline
}

test "a deadline counts until the letter that cancels its room is confirmed" {
  var history = History()
  for person in ["a F", "a F arrives=2027-04-03", "a F arrives=2027-04-03 departs=2027-04-04"] {
    history = history.amended(long_tour(), group_of([person], long_tour()), march(1))
  }

  (number, deadline) = each((0, some(march(8))), (1, march(20)), (2, none))
  history.confirm("xian", number)
  expect history.confirmation_deadline("xian") == deadline
}

test "a room that's canceled late sets no deadline" {
  tour = short_tour(late_fee: 50)
  history =
    History().amended(tour, group_of(["a F"]), march(1)).amended(tour, group_of([]), march(21))
  expect history.confirmation_deadline("xian") is none
}
