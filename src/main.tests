// These tests run the real main on a simulated machine.
import random { Rng }
import server/scenarios { CommandResult, run_command, start_command }
import ./event { Seconds, max_seconds }
import ./made_up { courses_csv, left_over, made_up_event, respaced, runners_csv, timed }
import ./model { expected_sheet }
import ./model_slips { expected_slips }
import ./model_warnings { expected_warnings }
import ./old_penalties { OldPenalties }

const courses_file = "course,limit,controls\nLong,1:00:00,31 32\nShort,0:30:00,33\n"
const runners_file = """
  runner,course,start,finish,punches
  Ann,Short,10:00:00,10:30:01,33
  Bo,Long,10:00:00,10:40:00,32 31
  """

fn with_files(courses: Str, runners: Str, scene: fn()) {
  files: List<(Str, [u8])> = [("courses", courses.bytes), ("runners", runners.bytes)]
  scenarios.run(main, autostart: false, files: files, scene)
}

fn with_tool(scene: fn()) { with_files(courses_file, runners_file, scene) }

fn refusal(exit_code: u8, message: Str) -> CommandResult {
  CommandResult { exit_code, stderr: "punchcheck: {message}\n" }
}

test "the sheet has each course in turn" with scenarios {
  stdout = """
    Long: 2 controls, time limit 1:00:00

    Nobody completed this course.

    Not placed
      Bo mispunched (0:40:00)
        out of order: 32 (2nd)


    Short: 1 control, time limit 0:30:00

    Place  Runner     Time   Penalty    Total
        1  Ann     0:30:01  +0:02:00  0:32:01

    """

  with_tool(() => {
    expect run_command("courses runners") == CommandResult { stdout }
  })
}

test "with --splits, there are slips in place of the sheet" with scenarios {
  stdout = """
    Long: 2 controls, time limit 1:00:00

    Bo: mispunched
    Leg  Control       Elapsed  Split  Rank  Behind
      1       31             -
      2       32  out of order
      3   finish       0:40:00
    Other punches: 32


    Short: 1 control, time limit 0:30:00

    Ann: place 1
    Leg  Control  Elapsed  Split  Rank  Behind
      1       33        -
      2   finish  0:30:01

    """

  with_tool(() => {
    expect run_command("--splits courses runners") == CommandResult { stdout }
  })
}

test "a tab in a pasted name is printed as a space" with scenarios {
  runners = """
    runner,course,start,finish,punches
    Cy\tWu,Long Hard,10:00:00,10:20:00,31 32
    "Berg, Ann ""Flash\"\"",Long Hard,10:00:00,10:25:00,"31 32"
    Di \t Ek,Long Hard,10:00:00,10:30:00,31
    """

  stdout = """
    Long Hard: 2 controls, time limit 1:00:00

    Place  Runner                Time  Penalty    Total
        1  Cy Wu              0:20:00           0:20:00
        2  Berg, Ann "Flash"  0:25:00           0:25:00

    Not placed
      Di Ek mispunched (0:30:00)
        missing: 32 (2nd)

    """

  with_files("course,limit,controls\nLong\tHard,1:00:00,31 32\n", runners, () => {
    expect run_command("courses runners") == CommandResult { stdout }
  })
}

// The slips fail whenever the sheet does.
const modes = ["", "--splits "]

test "a problem with a file names it" with scenarios {
  mode = each(modes)
  with_tool(() => {
    expect run_command("{mode}runners courses")
      == refusal(1, "runners, line 1: there's no limit column")
    expect run_command("{mode}courses courses")
      == refusal(1, "courses, line 1: there's no runner column")
    expect run_command("{mode}courses x") == refusal(2, "x: no such file or folder")
    expect run_command("{mode}courses").exit_code == 2
  })
}

test "so does a bad punch time, with its line" with scenarios {
  mode = each(modes)
  with_files(courses_file, runners_file + " 31@10:61:00", () => {
    expect run_command("{mode}courses runners")
      == refusal(1, `runners, line 3: the punch "31@10:61:00" isn't NUMBER@H:MM:SS`)
  })
}

test "a bad penalty on one course stops the whole sheet" with scenarios {
  mode = each(modes)
  OldPenalties.calculate.answer_next(:ok([]))
  OldPenalties.calculate.answer_next(:ok([-5]))
  with_tool(() => {
    expect run_command("{mode}courses runners")
      == refusal(3, "Short: rejected the Go module's penalty of -5 s for 0:30:01: it's negative")
  })
}

test "so does a Go module that doesn't answer" with scenarios {
  mode = each(modes)
  OldPenalties.calculate.answer_next(:timed_out)
  with_tool(() => {
    expect run_command("{mode}courses runners") == refusal(3, "Long: the Go module didn't answer")
  })
}

test "lost output is reported" with scenarios {
  mode = each(modes)
  with_tool(() => {
    process = start_command("{mode}courses runners")
    process.close_output()
    expect process.wait_for_exit(1m) == 4
  })
}

const four_controls = "course,limit,controls\nA,1:00:00,31 32 33 34\n"

// Bo runs the course properly.
fn ann_and_bo(finish: Str, punches: Str) -> Text {
  """
    runner,course,start,finish,punches
    Ann,A,10:00:00,{finish},{punches}
    Bo,A,10:00:00,10:25:00,31@10:05:00 32@10:10:00 33@10:15:00 34@10:20:00
    """
}

const about_ann =
  "punchcheck: warning: A: the result of Ann depends on punches from before the start\n"

test "a win with no punch from today stands, but the organizer is warned" with scenarios {
  runners = ann_and_bo("10:05:00", "31@9:00:00 32@9:05:00 33@9:10:00 34@9:15:00")
  stdout = """
    A: 4 controls, time limit 1:00:00

    Place  Runner     Time  Penalty    Total
        1  Ann     0:05:00           0:05:00
        2  Bo      0:25:00           0:25:00

    """

  with_files(four_controls, runners, () => {
    expect run_command("courses runners") == CommandResult { stdout, stderr: about_ann }
  })
}

test "there's a warning too if old punches put the blame on another control" with scenarios {
  mode = each(modes)
  runners = ann_and_bo("", "32@9:05:00 33@9:10:00 34@9:15:00 31@10:03:00 32@10:07:00")
  with_files(four_controls, runners, () => {
    outcome = run_command("{mode}courses runners")
    expect outcome.stdout.contains("out of order") and not outcome.stdout.contains("missing")
    expect outcome.exit_code == 0
    expect outcome.stderr == about_ann
  })
}

test "a limit of ten hours or more is used, with a warning before its runners'" with scenarios {
  courses = "course,limit,controls\nA,45:00:00,31 32\nB,9:59:59,31\nC,10:00:00,32\n"
  runners = """
    runner,course,start,finish,punches
    Ann,A,10:00:00,10:50:00,31@9:59:59 32@10:40:00
    Bo,A,10:00:00,10:30:00,31@9:00:00 31@10:10:00 32@10:20:00
    Cy,A,10:00:00,10:20:00,31@10:05:00 32@9:10:00
    """

  stdout = """
    A: 2 controls, time limit 45:00:00

    Place  Runner     Time  Penalty    Total
        1  Cy      0:20:00           0:20:00
        2  Bo      0:30:00           0:30:00
        3  Ann     0:50:00           0:50:00


    B: 1 control, time limit 9:59:59

    Nobody completed this course.


    C: 1 control, time limit 10:00:00

    Nobody completed this course.

    """

  stderr = """
    punchcheck: warning: A: the time limit is 45:00:00; write 45 minutes as 0:45:00
    punchcheck: warning: A: the result of Ann depends on punches from before the start
    punchcheck: warning: A: the result of Cy depends on punches from before the start
    punchcheck: warning: C: the time limit is 10:00:00; write 45 minutes as 0:45:00

    """

  with_files(courses, runners, () => {
    expect run_command("courses runners") == CommandResult { stdout, stderr }
  })
}

test "a run that fails gives only its failure" with scenarios {
  mode = each(modes)
  courses = "{four_controls}B,1:00:00,31\n"
  with_files(courses, ann_and_bo("", "31@9:00:00"), () => {
    OldPenalties.calculate.answer_next(:ok([0]))
    OldPenalties.calculate.answer_next(:timed_out)
    expect run_command("{mode}courses runners") == refusal(3, "B: the Go module didn't answer")
  })
}

test "even if it's only the output that's lost" with scenarios {
  mode = each(modes)
  with_files(four_controls, ann_and_bo("", "31@9:00:00"), () => {
    process = start_command("{mode}courses runners")
    process.close_output()
    expect process.wait_for_exit(1m) == 4
    expect process.stderr().lines().size == 1
  })
}

fn check_event(courses: [Course], edit rng: Rng) { check_printed_as(courses, courses, edit rng) }

// Writes the two files for `typed`, and compares all that's printed with the model's for `courses`.
fn check_printed_as(typed: [Course], courses: [Course], edit rng: Rng) {
  (sheet_text, slips_text) = (expected_sheet(courses), expected_slips(courses))
  stderr = expected_warnings(courses)
  with_files(courses_csv(typed, edit rng), runners_csv(typed, edit rng), () => {
    expect run_command("courses runners") == CommandResult { stdout: sheet_text, stderr }
    expect run_command("--splits courses runners") == CommandResult { stdout: slips_text, stderr }
  })
}

test "a made-up event goes from its two files to the right sheet and slips" with scenarios {
  var rng = random.new(each(0..200))
  courses = made_up_event(edit rng)
  check_event(courses, edit rng)
}

test "so does one where half of the cards weren't cleared" with scenarios {
  var rng = random.new(each(0..100))
  var courses = made_up_event(edit rng)
  for edit course in courses {
    for at in 0..course.runners.size {
      if rng.chance(0.5) {
        front = left_over(course, course.runners[at].start else max_seconds, edit rng)
        course.runners[at].punches = front + course.runners[at].punches
      }
    }
  }

  check_event(courses, edit rng)
}

test "so does one with limits of many hours" with scenarios {
  var rng = random.new(each(0..50))
  var courses = made_up_event(edit rng)
  for edit course in courses {
    limits = [10 * 3600 - 1, 10 * 3600, max_seconds, rng.between(0, max_seconds)]
    course.time_limit = limits[rng.below(limits.size)]
  }

  check_event(courses, edit rng)
}

// This reaches the ends of the ranges of times and codes. Only what input.stet refuses is mended: a
// name that's empty or used twice, a course with no controls, a run that took no time, and a finish
// that has no start or is too late to write.
test "so does an event with any times and codes at all" (drawn: List<Course>, seed: Int)
    with scenarios {
  var courses = copy drawn, rng = random.new(seed)
  for at, edit course in courses {
    course.name = "Course {at}"
    if course.controls.is_empty() { course.controls.push(0) }
    for number, edit runner in course.runners {
      runner.name = "Runner {number}"
      if runner.time == 0 { runner.time = 1 }
      if runner.time is some(time) { runner.start = min(runner.start else 0, max_seconds - time) }

      // Drawn punches would seldom complete a course.
      if rng.chance(0.5) {
        runner.punches.append(
          timed(course.controls, runner.start else 0, runner.time else 0, edit rng)
        )
      }
    }
  }

  check_event(courses, edit rng)
}

test "however names are spaced, the sheet, the slips and the warnings are the same" with scenarios {
  var rng = random.new(each(0..50))
  courses = made_up_event(edit rng)
  var typed = copy courses
  for edit course in typed {
    course.name = respaced(course.name, edit rng)
    for edit runner in course.runners { runner.name = respaced(runner.name, edit rng) }
  }

  check_printed_as(typed, courses, edit rng)
}

test "adding, changing or removing punch times never changes the sheet" with scenarios {
  var rng = random.new(each(0..50))
  var courses = made_up_event(edit rng)
  stdout = expected_sheet(courses)
  share_with_times = each(0.0, 0.5, 1.0)
  for edit course in courses {
    for edit runner in course.runners {
      for edit punch in runner.punches {
        time_of_day: Seconds? = if rng.chance(share_with_times) {
          rng.between(0, max_seconds)
        } else {
          none
        }

        punch = Punch(punch.control, time_of_day)
      }
    }
  }

  stderr = expected_warnings(courses)
  with_files(courses_csv(courses, edit rng), runners_csv(courses, edit rng), () => {
    expect run_command("courses runners") == CommandResult { stdout, stderr }
  })
}

test "the made-up events' sheets have plenty of every kind of line" {
  var sheets = ""
  for seed in 0..50 {
    var rng = random.new(seed)
    sheets += expected_sheet(made_up_event(edit rng))
  }

  for part in [
    "\n   =", "  +0:", "mispunched", "did not finish", "every control", "missing", "out of order",
    "(21st)", "\n\n\n",
  ] {
    expect sheets.count(part) >= 10
  }
}

test "so do their slips" {
  var printed = ""
  for seed in 0..50 {
    var rng = random.new(seed)
    printed += expected_slips(made_up_event(edit rng))
  }

  for part in [
    ": place =",
    ": mispunched\nLeg",
    ": did not finish\nLeg",
    ": did not finish\n\n",
    " missing\n",
    " out of order\n",
    " -\n",
    " =1\n",
    " =2  +",
    " 3  +",
    "Other punches",
    "), ",
    "0:00:00  0:00:00",
  ] {
    expect printed.count(part) >= 10
  }
}
