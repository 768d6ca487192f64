// punchcheck [--splits] COURSES RUNNERS
//
// Prints the results sheet of an orienteering event, or its split slips.
import cli
import io
import system
import ./club_penalties { ClubPenalties }
import ./club_ranking { ClubRanking }
import ./event { Course, Punch }
import ./input
import ./penalties
import ./results
import ./rows
import ./sheet
import ./slips
import ./times
import ./warnings

// Go's penalties can only be had through their check, and its ranking is only for the tests.
claim never uses ClubPenalties except [penalties.calculate]
claim never uses ClubRanking

// Only the slips and the warnings read a punch's time, so a wrong clock can't change the sheet.
claim never uses Punch.time_of_day except [slips.format, warnings.for_course]

// Checks an orienteering event's punches, and prints the results.
data Options {
  splits: Bool,       // print each runner's split slip in place of the results sheet
  courses: cli.File,  // a CSV file with the columns course, limit and controls
  runners: cli.File,  // a CSV file with the columns runner, course, start, finish and punches
}

Options is cli.Cli { courses as "COURSES", runners as "RUNNERS" }

table Problem     | exit_code: u8 {
  mistake_in_file | 1
  unreadable_file | 2
  bad_penalties   | 3
  output_lost     | 4
}

type Failure { problem: Problem, message: Text }

fn read_file(file: cli.File, parse: fn(Str) -> List<Course> fails rows.Mistake) -> List<Course> {
  text = io.read_text(file.path()) catch e {
    fail Failure { problem: :unreadable_file, message: e.unquoted() }
  }

  parse(text) catch e {
    fail Failure { problem: :mistake_in_file, message: "{file}, line {e.line}: {e.message}" }
  }
}

fn describe(failure: penalties.Failure) -> Text {
  match failure {
    :no_answer => "the Go module didn't answer"
    :wrong_count => "the Go module didn't give one penalty for each runner"
    :rejected(time, penalty, objection) => "rejected the Go module's penalty of {penalty} s for {times.format(time)}: {objection.message}"
  }
}

// Returns the course's part of the sheet, or its slips.
fn course_output(course: Course, as_slips: Bool) -> Text {
  outcome = results.for_course(course) catch e {
    fail Failure { problem: :bad_penalties, message: "{course.name}: {describe(e)}" }
  }

  if as_slips { slips.format(course, outcome) } else { sheet.format(course, outcome) }
}

fn run(options: Options) {
  // After a mistake in a file, or a penalty that's rejected or late, no sheet or slip is printed.
  claim before io.write_stdout(_) {
    input.read_courses never failed
      and input.read_runners never failed
      and penalties.calculate never failed
  }

  // Nor is Go asked again once printing has begun.
  claim before penalties.calculate(_, _) { io.write_stdout never called }
  claim never uses Stdout except [io.write_stdout]
  claim never uses Console except [io.write_stdout]

  // The slips, which read the punch times, play no part in the results sheet.
  claim if not options.splits { slips.format never called }

  // Nor do the warnings, which aren't worked out until all of the output has been written.
  claim before warnings.for_course(_) { io.write_stdout returned _ }
  claim before io.write_stdout(_) { warnings.for_course never called }

  // A run that fails gives no warnings.
  claim if fails { io.print_error never called }

  empty_courses = read_file(options.courses, text => input.read_courses(text))
  courses = read_file(options.runners, text => input.read_runners(text, empty_courses))

  // Nothing is printed until every course's penalties have been accepted.
  outputs = courses.map(course => course_output(course, options.splits))
  io.write_stdout(outputs.join("\n\n")) catch e {
    fail Failure { problem: :output_lost, message: "the sheet is incomplete: {e}" }
  }

  for course in courses {
    for warning in warnings.for_course(course) { io.print_error("punchcheck: warning: {warning}") }
  }
}

fn main() -> u8 {
  options = cli.read<Options>("punchcheck") catch e { return cli.report(e) }
  run(options) catch failure {
    return io.report(
      failure.problem.exit_code,
      "punchcheck: {system.unquoted_line(failure.message)}",
    )
  }

  0
}
