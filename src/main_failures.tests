// The command's messages and exit codes. The slips fail whenever the sheet does.
import server/scenarios { run_command, start_command }
import ./club_penalties { ClubPenalties }
import ./main { courses_file, modes, refusal, runners_file, with_files, with_tool }

test "a problem with a file names it" with scenarios {
  mode = each(modes)
  with_tool(() => {
    expect run_command("{mode}runners courses")
      == refusal(1, "runners, line 1: there's no limit column")
    expect run_command("{mode}courses courses")
      == refusal(1, "courses, line 1: there's no runner column")
    expect run_command("{mode}courses x") == refusal(2, "x: no such file or folder")
    expect run_command("{mode}courses").exit_code == 2
  })
}

test "a bad punch time is reported with its file and line" with scenarios {
  mode = each(modes)
  with_files(courses_file, runners_file + " 31@10:61:00", () => {
    expect run_command("{mode}courses runners")
      == refusal(1, `runners, line 3: the punch "31@10:61:00" isn't NUMBER@H:MM:SS`)
  })
}

const three_controls = "course,limit,controls\nA,1:00:00,31 32 33\n"

// Checks that the sheet and the slips are both refused, for this mistake in a file.
fn check_refused(courses: Str, runners: Str, message: Str) {
  mode = each(modes)
  with_files(courses, runners, () => {
    expect run_command("{mode}courses runners") == refusal(1, message)
  })
}

test "a runner who is entered twice is named as on their second row" with scenarios {
  runners = """
    runner,course,start,finish,punches
    Ann Berg,A,10:00:00,10:20:00,31 32 33

    ANN BERG,a,10:00:00,10:20:00,31 32 33
    """

  message = "runners, line 4: ANN BERG is on a twice; if they're two people, tell their names apart"
  check_refused(three_controls, runners, message)
}

test "a short row is reported ahead of a mistake in a cell above it" with scenarios {
  runners = """
    runner,course,start,finish,punches
    Ann,B,10:00:00,10:20:00,31 32 33
    Bo,A,10:00:00,10:25:00
    """

  message = "runners, line 3: a row has a different number of cells than the header"
  check_refused(three_controls, runners, message)
}

test "a finish with no start is reported ahead of a bad punch in its row" with scenarios {
  runners = """
    runner,course,start,finish,punches
    Ann,A,,,31
    Bo,A,,10:25:00,31 x 33
    """

  check_refused(three_controls, runners, `runners, line 3: the start "" isn't H:MM:SS`)
}

test "a file with only empty rows is refused at the last line with anything on it" with scenarios {
  check_refused("\n\n,,\n\n", runners_file, "courses, line 3: there's no course column")
}

test "a bad penalty on one course stops the whole sheet" with scenarios {
  mode = each(modes)
  ClubPenalties.calculate.answer_next(:ok([]))
  ClubPenalties.calculate.answer_next(:ok([-5]))
  with_tool(() => {
    expect run_command("{mode}courses runners")
      == refusal(3, "Short: rejected the Go module's penalty of -5 s for 0:30:01: it's negative")
  })
}

test "a Go module that doesn't answer stops the whole sheet" with scenarios {
  mode = each(modes)
  ClubPenalties.calculate.answer_next(:timed_out)
  with_tool(() => {
    expect run_command("{mode}courses runners") == refusal(3, "Long: the Go module didn't answer")
  })
}

test "lost output is reported" with scenarios {
  mode = each(modes)
  with_tool(() => {
    process = start_command("{mode}courses runners")
    process.close_output()
    expect process.wait_for_exit(1m) == 4
  })
}
