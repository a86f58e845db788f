// The command line. The rules are in the other modules, which use no files, apart from folder.stet.
import cli
import io
import system
import time { Date }
import ./folder
import ./itinerary
import ./notes
import ./refusal { Refusal }
import ./report
import ./rules
import ./slips { Overrides }
import ./travelers

// Keeps a tour's rooming lists, and tells each hotel what has changed.
data Options {
  tour: cli.File,  // the folder that has hotels.csv and travelers.csv
  command: Command,
}

type Command =
  | amend(Amend)                       // write a letter to each hotel whose list has changed
  | confirm(hotel: Text, number: Int)  // record that a hotel confirmed its letters up to this one
  | status                             // show what each hotel has confirmed, and the extra cost
  | list(hotel: Text, Listing)         // print a hotel's whole current list
  | night(date: Date)                  // print who sleeps where on one night, for the tour leader

data Amend {
  today: Date?,         // the day that deadlines are judged by, if it isn't today in China
  dry_run: Bool,        // show the letters and the cost, and save nothing
  renamed: List<Text>,  // accept this hotel's new name, as it's the same hotel
  drop: List<Text>,     // cancel this hotel's rooms on the nights that it no longer has a row for
  cancel_most: Bool,    // go ahead even if more than half of the booked travelers have no row
  backdate: Bool,       // go ahead even if the day is before that of the last amend
}

data Listing {
  confirmed: Bool,  // print the list that the hotel last confirmed instead
}

Options is cli.Cli { tour as "TOUR", command as "COMMAND" }

Amend is cli.Cli {
  today as "--today DATE", renamed as "--renamed ID", drop as "--drop ID"
}

Listing is cli.Cli

const china_utc_offset = 8h

// No command saves a history in which a letter or a confirmation has been changed or lost.
claim before folder.save(_, now) { last folder.load returned was and now.continues(was) }
claim never uses files except [files.read, io.lock, folder.save, folder.write_letters]

// A hotel's letters never go to another name, unless the command line says that it's the same
// hotel.
claim before folder.save(_, now) {
  last folder.load returned was and any cli.read<Options>(_, _, _, _, _) returned options {
    now.keeps_names(was, if options.command is :amend(given) { given.renamed } else { [] })
  }
}

// A night that hotels.csv no longer gives to a hotel is canceled only if the command line names
// that hotel with --drop.
claim before folder.save(_, now) {
  last folder.load returned was and any cli.read<Options>(_, _, _, _, _) returned options {
    if options.command is :amend(given) {
      last itinerary.parse returned tour
        and rules.drops_only(given.drop, was.current_lists(), now.current_lists(), tour)
    } else {
      every hotel: Text { now.letter_count(hotel) == was.letter_count(hotel) }
    }
  }
}

fn amend(tour_folder: Path, today: Date, is_dry_run: Bool, overrides: Overrides) -> Text {
  claim if is_dry_run {
    folder.save never called and folder.write_letters never called
  }

  // A refused run changes nothing.
  claim if fails Refusal(_) {
    folder.save never called and folder.write_letters never called
  }

  // No hotel can be sent a letter that the history doesn't have.
  claim before folder.write_letters(_, written) { folder.save(history: written) returned _ }

  // What's saved keeps the travelers' rules, for the sheets that this run read.
  claim before folder.save(_, saved) {
    last itinerary.parse returned read_tour
      and last travelers.parse returned read_group
      and rules.one_bed_each(saved.current_lists(), read_group, today)
      and rules.rooms_are_right(saved.current_lists(), read_tour, read_group, today)
      and rules.within_limits(saved.current_lists(), read_tour, today)
  }

  // All that `History.amended` claims is true of what's saved.
  claim before folder.save(_, saved) {
    last itinerary.parse returned read_tour
      and last travelers.parse returned read_group
      and last folder.load returned loaded
      and loaded.amended(read_tour, read_group, today) returns next
      and identical(saved, next)
  }

  // No run gets past the check for slips, not even a dry one.
  claim if succeeds { slips.check returned _ }
  claim before folder.save(_, _) {
    last itinerary.parse returned read_tour
      and last travelers.parse returned read_group
      and last folder.load returned loaded
      and slips.check(loaded, read_tour, read_group, today, overrides) returned _
  }

  // A real run that succeeds has saved the history and written the letters.
  claim if succeeds and not is_dry_run { folder.write_letters returned _ }

  tour = itinerary.parse(io.read("{tour_folder}/hotels.csv"))
  group = travelers.parse(io.read("{tour_folder}/travelers.csv"), tour)
  before = folder.load(tour_folder)
  slips.check(before, tour, group, today, overrides)
  after = before.amended(tour, group, today)
  proof slips.drops_only_as_told(
    tour,
    before.current_lists(),
    after.current_lists(),
    today,
    overrides.dropped,
  )
  letters = if is_dry_run {
    report.new_letters(before, after)
  } else {
    folder.save(tour_folder, after)
    report.written_letters(folder.write_letters(tour_folder, after))
  }

  letters
    + report.extra_costs(after)
    + report.cost_change(before, after)
    + notes.text(before, after, tour, group, today)
}

fn confirm(tour_folder: Path, hotel: Str, number: Int) -> Text {
  var history = folder.load(tour_folder)
  history.confirm(hotel, number)
  folder.save(tour_folder, history)
  report.confirmations(history)
}

fn run(tour_folder: Path, command: Command) -> Text {
  // The leader's list changes nothing.
  claim if command is :night(_) {
    folder.save never called and folder.write_letters never called
  }

  _lock = io.lock("{tour_folder}/")
  match command {
    :amend(options) => {
      today = options.today else time.date(Clock.now() + china_utc_offset)
      overrides = Overrides {
        renamed: options.renamed,
        dropped: options.drop,
        cancel_most: options.cancel_most,
        backdate: options.backdate,
      }

      amend(tour_folder, today, options.dry_run, overrides)
    }
    :confirm(hotel, number) => confirm(tour_folder, hotel, number)
    :status => report.status(folder.load(tour_folder))
    :list(hotel, options) => report.list(folder.load(tour_folder).account(hotel), options.confirmed)
    :night(date) => report.night(folder.load(tour_folder), date)
  }
}

fn main() -> u8 {
  options = cli.read<Options>("rooming") catch e { return cli.report(e) }
  output = run(options.tour.path(), options.command) catch e {
    return match e {
      Refusal(refusal) => io.report(1, "rooming: {system.unquoted_line(refusal.message)}")
      io.Error(failure) => io.report(2, "rooming: {failure}")
    }
  }

  io.with_stdout(add => add(output)) catch e {
    return io.report(3, "rooming: output was lost: {e}")
  }

  0
}
