// These tests run the real main on a simulated machine.
import server/scenarios { CommandResult, run_command, start_command }
import ./old_penalties { OldPenalties }

const courses_file = "course,limit,controls\nLong,1:00:00,31 32\nShort,0:30:00,33\n"
const runners_file = """
  runner,course,start,finish,punches
  Ann,Short,10:00:00,10:30:01,33
  Bo,Long,10:00:00,10:40:00,32 31
  """

fn with_tool(scene: fn()) {
  files: List<(Str, [u8])> = [("courses", courses_file.bytes), ("runners", runners_file.bytes)]
  scenarios.run(main, autostart: false, files: files, scene)
}

fn refusal(exit_code: u8, message: Str) -> CommandResult {
  CommandResult { exit_code, stderr: "punchcheck: {message}\n" }
}

test "the sheet has each course in turn" with scenarios {
  stdout = """
    Long: 2 controls, time limit 1:00:00

    Nobody completed this course.

    Not placed
      Bo mispunched (0:40:00)
        out of order: 32 (2nd)


    Short: 1 control, time limit 0:30:00

    Place  Runner     Time   Penalty    Total
        1  Ann     0:30:01  +0:02:00  0:32:01

    """

  with_tool(() => {
    expect run_command("courses runners") == CommandResult { stdout }
  })
}

test "a problem with a file names it" with scenarios {
  with_tool(() => {
    expect run_command("runners courses") == refusal(1, "runners, line 1: there's no limit column")
    expect run_command("courses courses") == refusal(1, "courses, line 1: there's no runner column")
    expect run_command("courses x") == refusal(2, "x: no such file or folder")
    expect run_command("courses").exit_code == 2
  })
}

test "a bad penalty on one course stops the whole sheet" with scenarios {
  OldPenalties.calculate.answer_next(:ok([]))
  OldPenalties.calculate.answer_next(:ok([-5]))
  with_tool(() => {
    expect run_command("courses runners")
      == refusal(3, "Short: rejected the Go module's penalty of -5 s for 0:30:01: it's negative")
  })
}

test "so does a Go module that doesn't answer" with scenarios {
  OldPenalties.calculate.answer_next(:timed_out)
  with_tool(() => {
    expect run_command("courses runners") == refusal(3, "Long: the Go module didn't answer")
  })
}

test "lost output is reported" with scenarios {
  with_tool(() => {
    process = start_command("courses runners")
    process.close_output()
    expect process.wait_for_exit(1m) == 4
  })
}
