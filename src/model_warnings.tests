// A slow, plain version of the warnings. Like the sheet's model, it mustn't call any of the new
// program's code.
import ./event { Control, Course, Punch }
import ./model { blamed_positions, clock, is_missing }
import ./model_slips { is_old }

pub fn expected_warnings(courses: [Course]) -> Text {
  var text = ""
  for course in courses {
    prefix = "punchcheck: warning: {course.name}"
    if course.time_limit / 3600 > 9 {
      limit = clock(course.time_limit)
      text += "{prefix}: the time limit is {limit}; write 45 minutes as 0:45:00\n"
    }

    for runner in course.runners {
      today = runner.punches.filter(punch => not is_old(punch, runner))
      if verdicts(course.controls, today) != verdicts(course.controls, runner.punches) {
        text += "{prefix}: the result of {runner.name} depends on punches from before the start\n"
      }
    }
  }

  text
}

type Verdict = credited | missing | out_of_order

// Has one for each visit on the course.
fn verdicts(controls: [Control], punches: [Punch]) -> List<Verdict> {
  codes = punches.map(punch => punch.control)
  blamed = blamed_positions(controls, codes)
  var found = List.filled(controls.size, Verdict.credited)
  for at in blamed {
    found[at] = if is_missing(at, blamed, controls, codes) { :missing } else { :out_of_order }
  }

  found
}
