// The current travelers and their wishes, as travelers.csv gives them.
import time { Date }
import ./itinerary { Itinerary }
import ./lists { Guest, Sex }
import ./sheet { Row }

pub type Sharing =
  | single  // has paid for a room of their own
  | known   // shares only with family or a chosen roommate
  | anyone  // also agrees to share with a stranger of the same sex

pub data Wishes { sharing: Sharing, roommate: Text? }
pub type Role = adult(Wishes) | child(own_adult: Text)

// The traveler needs no bed on the night of `departs`.
pub data Traveler {
  id: Text,
  name: Text,
  sex: Sex,
  family: Text?,
  role: Role,
  arrives: Date,
  departs: Date,
}

// The travelers by id, in the order of the sheet.
pub type Group = Map<Text, Traveler>

pub fn Traveler.stays_on(self, night: Date) -> Bool { @arrives <= night < @departs }

pub fn Traveler.guest(self) -> Guest {
  Guest { id: @id, name: @name, sex: @sex, is_child: @role is :child(_) }
}

pub fn Traveler.roommate(self) -> Text? {
  if @role is :adult(wishes) { wishes.roommate } else { none }
}

pub fn parse(contents: [u8], tour: Itinerary) -> Group {
  rows = sheet.read("travelers.csv", contents, [
    "id", "name", "sex", "type", "family", "own_adult", "sharing", "roommate", "arrives", "departs",
  ])

  var group: Group = Map()
  for row in rows {
    traveler = parse_traveler(row, tour)
    if group.has(traveler.id) { fail row.problem("the id {traveler.id} is used twice") }
    group[traveler.id] = traveler
  }

  for row in rows {
    traveler = group.get(row.text("id")) else panic("every row was added")
    if traveler.role is :child(own_adult) { check_own_adult(row, traveler, own_adult, group) }
  }

  group
}

fn parse_traveler(row: Row, tour: Itinerary) -> Traveler {
  arrives = row.optional_date("arrives") else tour.start()
  departs = row.optional_date("departs") else tour.end()
  if arrives < tour.start() or departs > tour.end() {
    fail row.problem("the hotels only cover {tour.start()} to {tour.end()}")
  }

  if departs <= arrives { fail row.problem("the trip must last at least one night") }

  Traveler {
    id: row.text("id"),
    name: row.text("name"),
    sex: parse_sex(row),
    family: parse_family(row),
    role: parse_role(row),
    arrives,
    departs,
  }
}

fn parse_sex(row: Row) -> Sex {
  match row.text("sex").upper_ascii() {
    "M" | "男" => :male
    "F" | "女" => :female
    else => fail row.problem("sex must be M or F")
  }
}

// Strangers who were given the same filler or surname would be one family, and would share without
// having agreed to.
fn parse_family(row: Row) -> Text? {
  label = try row.optional("family")
  if not label.chars.any(c => c is '1'..='9' | '１'..='９') {
    fail row.problem(
      "the family {label} has no digit from 1 to 9. Use a booking number, or leave it blank"
    )
  }

  label
}

fn parse_role(row: Row) -> Role {
  match row.text("type").lower_ascii() {
    "adult" => {
      if row.optional("own_adult") is not none { fail row.problem("only a child has an own_adult") }
      :adult(parse_wishes(row))
    }
    "child" => {
      if row.optional("sharing") is not none or row.optional("roommate") is not none {
        fail row.problem("a child shares with own_adult, so leave sharing and roommate blank")
      }

      :child(row.text("own_adult"))
    }
    else => fail row.problem("type must be adult or child")
  }
}

fn parse_wishes(row: Row) -> Wishes {
  // Saying nothing isn't agreeing to share with a stranger.
  word = row.optional("sharing") else "known"
  sharing = Sharing.from_name(word.lower_ascii())
    else fail row.problem("sharing must be single, known or anyone")

  roommate = row.optional("roommate")
  if roommate == row.text("id") { fail row.problem("roommate must be someone else's id") }
  if roommate is not none and sharing == :single {
    fail row.problem("someone with a single room can't have a roommate")
  }

  Wishes { sharing, roommate }
}

fn check_own_adult(row: Row, child: Traveler, adult_id: Str, group: Group) {
  adult = group.get(adult_id) else fail row.problem("own_adult {adult_id} isn't in the group")
  if adult.role is :child(_) { fail row.problem("own_adult {adult_id} is a child") }
  if child.family is none or child.family != adult.family {
    fail row.problem("{child.id} and own_adult {adult_id} must name the same family")
  }

  if child.arrives < adult.arrives or child.departs > adult.departs {
    fail row.problem("own_adult {adult_id} isn't there for every night of {child.id}'s trip")
  }
}
