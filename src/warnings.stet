// Finds what the organizer should look into before handing out prizes. None of it changes a result.
import ./event { Control, Course, Runner }
import ./faults
import ./names

pub fn for_course(course: Course) -> List<Text> {
  course.runners
    .filter(runner => depends_on_old_punches(runner, course.controls))
    .map(runner => about_runner(runner, course))
}

fn depends_on_old_punches(runner: Runner, controls: [Control]) -> Bool {
  if not runner.punches.any(punch => runner.is_old(punch)) { return false }

  today = runner.punches.filter(punch => not runner.is_old(punch)).map(punch => punch.control)
  faults.find(controls, today) != faults.find(controls, runner.codes())
}

fn about_runner(runner: Runner, course: Course) -> Text {
  name = names.printable(runner.name)
  "{names.printable(course.name)}: the result of {name} depends on punches from before the start"
}
