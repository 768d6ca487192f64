// Finds what the organizer should look into before handing out prizes. None of it changes a result.
import ./event { Control, Course, Runner, is_before_start }
import ./faults
import ./names
import ./punches { visited_in_order }
import ./times

// A spreadsheet can make 45:00:00 of a typed 45:00.
const shortest_doubted_limit = 10 * 3600

pub fn for_course(course: Course) -> List<Text> {
  // The limit's comes first, and then the runners', in the file's order.
  claim result
    == (if course.time_limit >= 36_000 { [about_limit(course)] } else { [] })
      + course.runners
        .filter(runner => depends_on_old_punches(runner, course.controls))
        .map(runner => about_runner(runner, course))

  // Nobody gets a place that today's punches alone wouldn't earn, without a warning.
  claim every runner in course.runners {
    if visited_in_order(course.controls, runner.codes())
        and not visited_in_order(course.controls, codes_today(runner)) {
      result.has(about_runner(runner, course))
    }
  }

  var found = List<Text>()
  if course.time_limit >= shortest_doubted_limit { found.push(about_limit(course)) }
  for at, runner in course.runners {
    invariant every i in 0..at {
      if depends_on_old_punches(course.runners[i], course.controls) {
        found.has(about_runner(course.runners[i], course))
      }
    }

    if depends_on_old_punches(runner, course.controls) { found.push(about_runner(runner, course)) }
  }

  found
}

spec fn codes_today(runner: Runner) -> [Control] {
  runner.punches.filter(punch => not is_before_start(punch, runner)).map(punch => punch.control)
}

fn depends_on_old_punches(runner: Runner, controls: [Control]) -> Bool {
  claim result
    == (faults.find(controls, codes_today(runner)) != faults.find(controls, runner.codes()))
  claim if visited_in_order(controls, runner.codes()) {
    result == not visited_in_order(controls, codes_today(runner))
  }

  if not runner.punches.any(punch => runner.is_old(punch)) { return false }

  today = runner.punches.filter(punch => not runner.is_old(punch)).map(punch => punch.control)
  faults.find(controls, today) != faults.find(controls, runner.codes())
}

fn about_limit(course: Course) -> Text {
  limit = times.format(course.time_limit)
  "{names.printable(course.name)}: the time limit is {limit}; write 45 minutes as 0:45:00"
}

fn about_runner(runner: Runner, course: Course) -> Text {
  name = names.printable(runner.name)
  "{names.printable(course.name)}: the result of {name} depends on punches from before the start"
}
