// The command that drives the library. This is the only module that reads or writes anything.
import cli
import io
import json
import stars { Cost, Hotel, Scheme, review, review_text }
import system
import time

// Awards a hotel its star band, and proposes the cheapest route to the next star.
data Options {
  scheme: cli.File,  // the criteria for each band, as JSON
  hotel: cli.File,   // the hotel's inventory, as JSON
  day: time.Date?,   // the day to assess it on, which is otherwise today in UTC
  budget: Cost?,     // the most that the hotel can spend
  as_json: Bool,     // print the review as JSON
}

Options is cli.Cli {
  scheme as "SCHEME"
  hotel as "HOTEL"
  day as "--on DATE"
  budget as "--budget AMOUNT"
  as_json as "--json"
}

// Each case holds the message for the user.
type Failure = invalid_input(Text) | read_failed(Text) | write_failed(Text)

fn read_file(file: cli.File) -> List<u8> {
  io.read(file.path()) catch e { fail Failure.read_failed("{e}") }
}

fn run(options: Options) {
  scheme_source = read_file(options.scheme)
  hotel_source = read_file(options.hotel)
  scheme = Scheme.from_json(scheme_source) catch e { fail Failure.invalid_input("scheme: {e}") }
  hotel = Hotel.from_json(hotel_source) catch e { fail Failure.invalid_input("hotel: {e}") }
  day = options.day else time.date(Clock.now())

  result = review(scheme, hotel, day, options.budget)
  output = if options.as_json { json.encode(result) + "\n" } else { review_text(result) }
  io.with_stdout(add => add(output)) catch e {
    fail Failure.write_failed("the output is incomplete: {e.text()}")
  }
}

fn report_error(exit_code: u8, message: Str) -> u8 {
  io.report(exit_code, "stars: {system.unquoted_line(message)}")
}

fn main() -> u8 {
  options = cli.read<Options>("stars") catch e { return cli.report(e) }
  run(options) catch failure {
    return match failure {
      :invalid_input(message) => report_error(1, message)
      :read_failed(message) => report_error(2, message)
      :write_failed(message) => report_error(3, message)
    }
  }

  0
}
