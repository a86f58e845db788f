// Chooses the roommates for one night, and moves as few people as it can.
import ./sharing { Party, are_related, chose_each_other, may_share }

// The number comes first since it's quicker to compare, and every two lodgers' rooms are compared.
pub data Room { number: Int, hotel: Text }

pub data Lodger {
  party: Frozen<Party>,   // a pointer, since `join` shifts the lodgers along for each pair
  rank: Int,              // the adult's place in the sheet's order
  booked_room: Room?,     // the room that the old lists give this adult tonight
  is_newcomer: Bool,      // has no booked room, or has it at a hotel that no longer has tonight
  roommates: List<Text>,  // the adults they share with on other nights, with the latest last
}

pub type Pairing {
  pub readonly beds: Int,
  pub readonly pairs: List<(Lodger, Lodger)>,
  pub readonly alone: List<Lodger>,
}
  claim every pair in @pairs { may_share(pair.0.party, pair.1.party, @beds) }

// Makes every pair but those of two strangers who each have a room, which `move_together` makes.
// `has_paid_rooms` is whether the night has a room that costs the same whether it's used or not.
pub fn pair_up(take lodgers: List<Lodger>, beds: Int, has_paid_rooms: Bool) -> Pairing {
  claim result.beds == beds

  // Nobody is left out or placed twice.
  claim every lodger: Lodger {
    result.places_of(lodger) == (old lodgers).count(l => l == lodger)
  }

  var pairing = Pairing { beds, pairs: [], alone: lodgers }
  pairing.join((a, b) => chose_each_other(a.party.adult, b.party.adult))
  pairing.join((a, b) => share_now(a, b) and are_related(a.party.adult, b.party.adult))
  pairing.join_usual_first((a, b) => are_related(a.party.adult, b.party.adult))
  pairing.join((a, b) => share_now(a, b))

  // While rooms can be given up, it costs nothing to have the same roommate as on other nights.
  if not has_paid_rooms { pairing.join_usual((_, _) => true) }

  // Newcomers fill the free beds first, since that moves nobody and needs no new room.
  pairing.join_usual_first((a, b) => a.is_newcomer != b.is_newcomer)
  pairing.join_usual_first((a, b) => a.is_newcomer and b.is_newcomer)
  pairing
}

// Makes up to `rooms_to_save` more pairs of those who are still alone, and none if that's below 1.
pub fn Pairing.move_together(edit self, is_wanted: fn(Lodger, Lodger) -> Bool, rooms_to_save: Int) {
  claim @beds == old @beds
  claim every lodger: Lodger { @places_of(lodger) == (old self).places_of(lodger) }

  @join_usual_first(is_wanted, enough_rooms: @room_count() - rooms_to_save)
}

pub fn Pairing.room_count(self) -> Int { @pairs.size + @alone.size }

pub spec fn Pairing.places_of(self, lodger: Lodger) -> Int {
  @alone.count(other => other == lodger)
    + @pairs.count(pair => pair.0 == lodger)
    + @pairs.count(pair => pair.1 == lodger)
}

// Who is in each room that's needed.
pub fn Pairing.rooms(self) -> List<List<Lodger>> {
  var rooms = List<List<Lodger>>()
  for (first, second) in @pairs { rooms.push([first, second]) }
  for lodger in @alone { rooms.push([lodger]) }
  rooms
}

fn share_now(a: Lodger, b: Lodger) -> Bool {
  a.booked_room is not none and a.booked_room == b.booked_room
}

fn shared_last(a: Lodger, b: Lodger) -> Bool {
  a.roommates.last() == b.party.adult.id and b.roommates.last() == a.party.adult.id
}

// Pairs those who share on other nights. The latest roommate comes before an earlier one.
fn Pairing.join_usual(edit self, is_wanted: fn(Lodger, Lodger) -> Bool, enough_rooms: Int = 0) {
  claim @beds == old @beds
  claim every lodger: Lodger { @places_of(lodger) == (old self).places_of(lodger) }

  // The loop below would make these pairs too, but among others in the sheet's order. They have to
  // come first, since an earlier pair chooses its room first, and the joining may stop early.
  @join((a, b) => shared_last(a, b) and is_wanted(a, b), enough_rooms)

  // Those whose latest roommate can't join them fall back on earlier ones, a step at a time.
  loop {
    (choices, pair_count) = (@latest_choices(is_wanted), @pairs.size)
    if choices.is_empty() { return }
    @join((a, b) => {
      (first, second) = (a.party.adult.id, b.party.adult.id)
      choices.get(first) == second and choices.get(second) == first
    }, enough_rooms)

    if @pairs.size == pair_count { return }
  }
}

// For each adult who's alone, the latest roommate who could still join them.
fn Pairing.latest_choices(self, is_wanted: fn(Lodger, Lodger) -> Bool) -> Map<Text, Text> {
  var positions = Map<Text, Int>(), choices = Map<Text, Text>()
  for at, lodger in @alone { positions[lodger.party.adult.id] = at }
  for lodger in @alone {
    for id in lodger.roommates {
      at = positions.get(id) else continue
      if is_wanted(lodger, @alone[at]) and may_share(lodger.party, @alone[at].party, @beds) {
        choices[lodger.party.adult.id] = id
      }
    }
  }

  choices
}

fn Pairing.join_usual_first(
  edit self,
  is_wanted: fn(Lodger, Lodger) -> Bool,
  enough_rooms: Int = 0,
) {
  @join_usual(is_wanted, enough_rooms)
  @join(is_wanted, enough_rooms)
}

// Pairs each lodger who's alone with the next who suits them, until `enough_rooms` hold everyone.
fn Pairing.join(edit self, is_wanted: fn(Lodger, Lodger) -> Bool, enough_rooms: Int = 0) {
  claim @beds == old @beds
  claim every lodger: Lodger { @places_of(lodger) == (old self).places_of(lodger) }

  var at: Size = 0
  while at < @alone.size and @room_count() > enough_rooms {
    found = @alone[at + 1..].find_where(other => {
      is_wanted(@alone[at], other) and may_share(@alone[at].party, other.party, @beds)
    })

    if found is some(offset) {
      second = @alone.remove(at + 1 + offset)
      @pairs.push((@alone.remove(at), second))
    } else {
      at += 1
    }
  }
}
