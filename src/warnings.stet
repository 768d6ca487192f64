// Finds what the organizer should look into before handing out prizes. None of it changes a result.
import ./event { Control, Course, Runner }
import ./faults
import ./names
import ./times

// A spreadsheet can make 45:00:00 of a typed 45:00.
const shortest_doubted_limit = 10 * 3600

pub fn for_course(course: Course) -> List<Text> {
  var found = List<Text>()
  if course.time_limit >= shortest_doubted_limit { found.push(about_limit(course)) }
  for runner in course.runners {
    if depends_on_old_punches(runner, course.controls) { found.push(about_runner(runner, course)) }
  }

  found
}

fn depends_on_old_punches(runner: Runner, controls: [Control]) -> Bool {
  if not runner.punches.any(punch => runner.is_old(punch)) { return false }

  today = runner.punches.filter(punch => not runner.is_old(punch)).map(punch => punch.control)
  faults.find(controls, today) != faults.find(controls, runner.codes())
}

fn about_limit(course: Course) -> Text {
  limit = times.format(course.time_limit)
  "{names.printable(course.name)}: the time limit is {limit}; write 45 minutes as 0:45:00"
}

fn about_runner(runner: Runner, course: Course) -> Text {
  name = names.printable(runner.name)
  "{names.printable(course.name)}: the result of {name} depends on punches from before the start"
}
