// Compares all that the command prints for made-up events with what the slow models expect.
import random { Rng }
import server/scenarios { CommandResult, run_command }
import ./disguises { respaced }
import ./event { Course, Punch, Seconds, max_seconds }
import ./made_up { left_over, made_up_event, timed }
import ./main { with_files }
import ./model { expected_sheet }
import ./model_slips { expected_slips }
import ./model_warnings { expected_warnings }
import ./untidy_files { courses_csv, runners_csv }

fn check_event(courses: [Course], edit rng: Rng) { check_printed_as(courses, courses, edit rng) }

// Writes the two files for `typed`, and compares all that's printed with the model's for `courses`.
fn check_printed_as(typed: [Course], courses: [Course], edit rng: Rng) {
  (sheet_text, slips_text) = (expected_sheet(courses), expected_slips(courses))
  stderr = expected_warnings(courses)
  with_files(courses_csv(typed, edit rng), runners_csv(typed, edit rng), () => {
    expect run_command("courses runners") == CommandResult { stdout: sheet_text, stderr }
    expect run_command("--splits courses runners") == CommandResult { stdout: slips_text, stderr }
  })
}

test "a made-up event goes from its two files to the right sheet and slips" with scenarios {
  var rng = random.new(each(0..200))
  courses = made_up_event(edit rng)
  check_event(courses, edit rng)
}

test "the output is the models' when half of the cards weren't cleared" with scenarios {
  var rng = random.new(each(0..100))
  var courses = made_up_event(edit rng)
  for edit course in courses {
    for at in 0..course.runners.size {
      if rng.chance(0.5) {
        front = left_over(course, course.runners[at].start else max_seconds, edit rng)
        course.runners[at].punches = front + course.runners[at].punches
      }
    }
  }

  check_event(courses, edit rng)
}

test "the output is the models' when the limits are many hours" with scenarios {
  var rng = random.new(each(0..50))
  var courses = made_up_event(edit rng)
  for edit course in courses {
    limits = [10 * 3600 - 1, 10 * 3600, max_seconds, rng.between(0, max_seconds)]
    course.time_limit = limits[rng.below(limits.size)]
  }

  check_event(courses, edit rng)
}

// This reaches the ends of the ranges of times and codes. Only what input.stet refuses is mended: a
// name that's empty or used twice, a course with no controls, a run that took no time, and a finish
// that has no start or is too late to write.
test "the output is the models' for any times and codes" (drawn: List<Course>, seed: Int)
    with scenarios {
  var courses = copy drawn, rng = random.new(seed)
  for at, edit course in courses {
    course.name = "Course {at}"
    if course.controls.is_empty() { course.controls.push(0) }
    for number, edit runner in course.runners {
      runner.name = "Runner {number}"
      if runner.time == 0 { runner.time = 1 }
      if runner.time is some(time) { runner.start = min(runner.start else 0, max_seconds - time) }

      // Drawn punches would seldom complete a course.
      if rng.chance(0.5) {
        runner.punches.append(
          timed(course.controls, runner.start else 0, runner.time else 0, edit rng)
        )
      }
    }
  }

  check_event(courses, edit rng)
}

test "however names are spaced, the sheet, the slips and the warnings are the same" with scenarios {
  var rng = random.new(each(0..50))
  courses = made_up_event(edit rng)
  var typed = copy courses
  for edit course in typed {
    course.name = respaced(course.name, edit rng)
    for edit runner in course.runners { runner.name = respaced(runner.name, edit rng) }
  }

  check_printed_as(typed, courses, edit rng)
}

test "adding, changing or removing punch times never changes the sheet" with scenarios {
  var rng = random.new(each(0..50))
  var courses = made_up_event(edit rng)
  stdout = expected_sheet(courses)
  share_with_times = each(0.0, 0.5, 1.0)
  for edit course in courses {
    for edit runner in course.runners {
      for edit punch in runner.punches {
        time_of_day: Seconds? = if rng.chance(share_with_times) {
          rng.between(0, max_seconds)
        } else {
          none
        }

        punch = Punch(punch.control, time_of_day)
      }
    }
  }

  stderr = expected_warnings(courses)
  with_files(courses_csv(courses, edit rng), runners_csv(courses, edit rng), () => {
    expect run_command("courses runners") == CommandResult { stdout, stderr }
  })
}

test "the made-up events' sheets have plenty of every kind of line" {
  var sheets = ""
  for seed in 0..50 {
    var rng = random.new(seed)
    sheets += expected_sheet(made_up_event(edit rng))
  }

  for part in [
    "\n   =", "  +0:", "mispunched", "did not finish", "every control", "missing", "out of order",
    "(21st)", "\n\n\n",
  ] {
    expect sheets.count(part) >= 10
  }
}

test "the made-up events' slips have plenty of every kind of line" {
  var printed = ""
  for seed in 0..50 {
    var rng = random.new(seed)
    printed += expected_slips(made_up_event(edit rng))
  }

  for part in [
    ": place =",
    ": mispunched\nLeg",
    ": did not finish\nLeg",
    ": did not finish\n\n",
    " missing\n",
    " out of order\n",
    " -\n",
    " =1\n",
    " =2  +",
    " 3  +",
    "Other punches",
    "), ",
    "0:00:00  0:00:00",
  ] {
    expect printed.count(part) >= 10
  }
}
