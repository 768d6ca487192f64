// The command's messages and exit codes. The slips fail whenever the sheet does.
import server/scenarios { run_command, start_command }
import ./main { courses_file, modes, refusal, runners_file, with_files, with_tool }
import ./old_penalties { OldPenalties }

test "a problem with a file names it" with scenarios {
  mode = each(modes)
  with_tool(() => {
    expect run_command("{mode}runners courses")
      == refusal(1, "runners, line 1: there's no limit column")
    expect run_command("{mode}courses courses")
      == refusal(1, "courses, line 1: there's no runner column")
    expect run_command("{mode}courses x") == refusal(2, "x: no such file or folder")
    expect run_command("{mode}courses").exit_code == 2
  })
}

test "so does a bad punch time, with its line" with scenarios {
  mode = each(modes)
  with_files(courses_file, runners_file + " 31@10:61:00", () => {
    expect run_command("{mode}courses runners")
      == refusal(1, `runners, line 3: the punch "31@10:61:00" isn't NUMBER@H:MM:SS`)
  })
}

test "a bad penalty on one course stops the whole sheet" with scenarios {
  mode = each(modes)
  OldPenalties.calculate.answer_next(:ok([]))
  OldPenalties.calculate.answer_next(:ok([-5]))
  with_tool(() => {
    expect run_command("{mode}courses runners")
      == refusal(3, "Short: rejected the Go module's penalty of -5 s for 0:30:01: it's negative")
  })
}

test "so does a Go module that doesn't answer" with scenarios {
  mode = each(modes)
  OldPenalties.calculate.answer_next(:timed_out)
  with_tool(() => {
    expect run_command("{mode}courses runners") == refusal(3, "Long: the Go module didn't answer")
  })
}

test "lost output is reported" with scenarios {
  mode = each(modes)
  with_tool(() => {
    process = start_command("{mode}courses runners")
    process.close_output()
    expect process.wait_for_exit(1m) == 4
  })
}
