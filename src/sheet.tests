// Reads both sheets as a spreadsheet program would have saved them.
import random
import ./fixtures { hotels_csv, short_tour, travelers_csv }
import ./itinerary
import ./travelers

// Excel keeps the first six digits of a number that has more than eleven.
fn as_excel_saves(digits: Str) -> Text {
  if digits.size <= 11 { return digits }
  var kept = "{digits[..1]}.{digits[1..6]}"
  while kept.ends_with("0") { _ = kept.pop() }
  "{kept.trim_suffix(".")}E+{digits.size - 1}"
}

type Label = id | family | roommate | reference

// Returns what's read from a sheet that has this cell, or none if the sheet is refused.
fn read_label(label: Label, cell: Str) -> Text? {
  traveler = match label {
    :id => "{cell},A,F,adult,,,,,,"
    :family => "a,A,F,adult,{cell},,,,,"
    :roommate => "a,A,F,adult,,,,{cell},,"
    :reference => {
      hotels = hotels_csv(["xian,Xian,{cell},2027-04-01,2027-04-03,3,400,2027-03-20,50"])
      tour = itinerary.parse(hotels) catch _ { return none }
      return tour.stays[0].hotel.reference
    }
  }

  group = travelers.parse(travelers_csv([traveler]), short_tour()) catch _ { return none }
  first = group.values()[0]
  if label == :id { first.id } else if label == :family { first.family } else { first.roommate() }
}

test "a number is read as it was typed, or is refused if digits were lost" (
  seed: u64,
  label: Label,
) {
  var rng = random.new(seed), typed = "{1 + rng.below(9)}"
  for _ in 0..rng.below(20) { typed.add_int([0, rng.below(10)][rng.below(2)]) }
  saved = as_excel_saves(typed)
  expect read_label(label, saved) == if saved == typed { some(typed) } else { none }

  // A column of text keeps every digit.
  for whole in [typed, "E{typed}", "{typed}E5", "YN.{typed}E+1"] {
    expect read_label(label, whole) == whole
  }
}

// Letters, signs, zeros, and numerals that aren't the digits from 1 to 9.
const other_characters =
  "散客家庭单人空无無暂没有否锡张一二〇WangDIVNALUREFMoleiＮＡ#/\u{ff0f}\\!?×-—.。:()（）：0０①²Ⅳ٣"

const nonzero_digits = "123456789１２３４５６７８９"

test "a label makes a family exactly when it has a digit from 1 to 9" (seed: u64) {
  var rng = random.new(seed)
  others = other_characters.char_list()
  var label = List.filled_by(1 + rng.below(6), _ => others[rng.below(others.size)])
  expect read_label(:family, label.map(c => "{c}").join("")) is none

  at = rng.below(label.size)
  for digit in nonzero_digits.chars {
    label[at] = digit
    typed = label.map(c => "{c}").join("")
    for whole in [typed, "{typed}{rng.below(1000)}"] { expect read_label(:family, whole) == whole }
  }
}

test "other columns change nothing, and a second one that's needed is refused" (seed: u64) {
  var rng = random.new(seed)
  var columns: List<(Text, Text)> = [("id", "T1"), ("name", "王芳")]
  for _ in 0..rng.below(6) {
    heading = ["", " ", "备注", "note", " Note", "id2", "\"a,\nb\""][rng.below(7)]
    cell = ["", "T2", "1.38E+12", "\"two\nlines\""][rng.below(4)]
    columns.insert(rng.below(columns.size + 1), (heading, cell))
  }

  headings = columns.map(column => column.0).join(",")
  cells = columns.map(column => column.1).join(",")
  rows = read("t.csv", "{headings}\n{cells}", ["id", "name"])
  expect rows.map(row => "{row.text("id")} {row.text("name")}") == ["T1 王芳"]

  second = ["id", "ID", " name "][rng.below(3)]
  expect read("t.csv", "{headings},{second}\n{cells},T2", ["id", "name"]) fails Refusal { .. }
}

test "a row with too few or too many cells is refused, and so is an empty file" {
  expect read("t.csv", "id,name\n{each("T1", "T1,Wang,Fang")}", ["id"]) fails Refusal { .. }
  expect read("t.csv", "", ["id"]) fails Refusal { message: "t.csv has no column named id" }
}
