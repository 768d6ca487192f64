// The warnings that the command prints after its output.
import server/scenarios { CommandResult, run_command, start_command }
import ./club_penalties { ClubPenalties }
import ./main { modes, refusal, with_files }

const four_controls = "course,limit,controls\nA,1:00:00,31 32 33 34\n"

// Bo runs the course properly.
fn ann_and_bo(finish: Str, punches: Str) -> Text {
  """
    runner,course,start,finish,punches
    Ann,A,10:00:00,{finish},{punches}
    Bo,A,10:00:00,10:25:00,31@10:05:00 32@10:10:00 33@10:15:00 34@10:20:00
    """
}

const about_ann =
  "punchcheck: warning: A: the result of Ann depends on punches from before the start\n"

test "a win with no punch from today stands, but the organizer is warned" with scenarios {
  runners = ann_and_bo("10:05:00", "31@9:00:00 32@9:05:00 33@9:10:00 34@9:15:00")
  stdout = """
    A: 4 controls, time limit 1:00:00

    Place  Runner     Time  Penalty    Total
        1  Ann     0:05:00           0:05:00
        2  Bo      0:25:00           0:25:00

    """

  with_files(four_controls, runners, () => {
    expect run_command("courses runners") == CommandResult { stdout, stderr: about_ann }
  })
}

test "the organizer is warned if old punches put the blame on another control" with scenarios {
  mode = each(modes)
  runners = ann_and_bo("", "32@9:05:00 33@9:10:00 34@9:15:00 31@10:03:00 32@10:07:00")
  with_files(four_controls, runners, () => {
    outcome = run_command("{mode}courses runners")
    expect outcome.stdout.contains("out of order") and not outcome.stdout.contains("missing")
    expect outcome.exit_code == 0
    expect outcome.stderr == about_ann
  })
}

test "a limit of ten hours or more is used, with a warning before its runners'" with scenarios {
  courses = "course,limit,controls\nA,45:00:00,31 32\nB,9:59:59,31\nC,10:00:00,32\n"
  runners = """
    runner,course,start,finish,punches
    Ann,A,10:00:00,10:50:00,31@9:59:59 32@10:40:00
    Bo,A,10:00:00,10:30:00,31@9:00:00 31@10:10:00 32@10:20:00
    Cy,A,10:00:00,10:20:00,31@10:05:00 32@9:10:00
    """

  stdout = """
    A: 2 controls, time limit 45:00:00

    Place  Runner     Time  Penalty    Total
        1  Cy      0:20:00           0:20:00
        2  Bo      0:30:00           0:30:00
        3  Ann     0:50:00           0:50:00


    B: 1 control, time limit 9:59:59

    Nobody completed this course.


    C: 1 control, time limit 10:00:00

    Nobody completed this course.

    """

  stderr = """
    punchcheck: warning: A: the time limit is 45:00:00; write 45 minutes as 0:45:00
    punchcheck: warning: A: the result of Ann depends on punches from before the start
    punchcheck: warning: A: the result of Cy depends on punches from before the start
    punchcheck: warning: C: the time limit is 10:00:00; write 45 minutes as 0:45:00

    """

  with_files(courses, runners, () => {
    expect run_command("courses runners") == CommandResult { stdout, stderr }
  })
}

test "a run that fails gives only its failure" with scenarios {
  mode = each(modes)
  courses = "{four_controls}B,1:00:00,31\n"
  with_files(courses, ann_and_bo("", "31@9:00:00"), () => {
    ClubPenalties.calculate.answer_next(:ok([0]))
    ClubPenalties.calculate.answer_next(:timed_out)
    expect run_command("{mode}courses runners") == refusal(3, "B: the Go module didn't answer")
  })
}

test "a run whose output is lost gives no warnings" with scenarios {
  mode = each(modes)
  with_files(four_controls, ann_and_bo("", "31@9:00:00"), () => {
    process = start_command("{mode}courses runners")
    process.close_output()
    expect process.wait_for_exit(1m) == 4
    expect process.stderr().lines().size == 1
  })
}
