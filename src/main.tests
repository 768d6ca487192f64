// Runs the real main on a simulated machine, and checks what it prints for a good event. The other
// main_*.tests files run it through the helpers here.
import server/scenarios { CommandResult, run_command }

pub const courses_file = "course,limit,controls\nLong,1:00:00,31 32\nShort,0:30:00,33\n"
pub const runners_file = """
  runner,course,start,finish,punches
  Ann,Short,10:00:00,10:30:01,33
  Bo,Long,10:00:00,10:40:00,32 31
  """

pub fn with_files(courses: Str, runners: Str, scene: fn()) {
  files: List<(Str, [u8])> = [("courses", courses.bytes), ("runners", runners.bytes)]
  scenarios.run(main, autostart: false, files: files, scene)
}

pub fn with_tool(scene: fn()) { with_files(courses_file, runners_file, scene) }

// What to put before the files' names, for the sheet and for the slips.
pub const modes = ["", "--splits "]

pub fn refusal(exit_code: u8, message: Str) -> CommandResult {
  CommandResult { exit_code, stderr: "punchcheck: {message}\n" }
}

test "the sheet has each course in turn" with scenarios {
  stdout = """
    Long: 2 controls, time limit 1:00:00

    Nobody completed this course.

    Not placed
      Bo mispunched (0:40:00)
        out of order: 32 (2nd)


    Short: 1 control, time limit 0:30:00

    Place  Runner     Time   Penalty    Total
        1  Ann     0:30:01  +0:02:00  0:32:01

    """

  with_tool(() => {
    expect run_command("courses runners") == CommandResult { stdout }
  })
}

test "with --splits, there are slips in place of the sheet" with scenarios {
  stdout = """
    Long: 2 controls, time limit 1:00:00

    Bo: mispunched
    Leg  Control       Elapsed  Split  Rank  Behind
      1       31             -
      2       32  out of order
      3   finish       0:40:00
    Other punches: 32


    Short: 1 control, time limit 0:30:00

    Ann: place 1
    Leg  Control  Elapsed  Split  Rank  Behind
      1       33        -
      2   finish  0:30:01

    """

  with_tool(() => {
    expect run_command("--splits courses runners") == CommandResult { stdout }
  })
}

test "a tab in a pasted name is printed as a space" with scenarios {
  runners = """
    runner,course,start,finish,punches
    Cy\tWu,Long Hard,10:00:00,10:20:00,31 32
    "Berg, Ann ""Flash\"\"",Long Hard,10:00:00,10:25:00,"31 32"
    Di \t Ek,Long Hard,10:00:00,10:30:00,31
    """

  stdout = """
    Long Hard: 2 controls, time limit 1:00:00

    Place  Runner                Time  Penalty    Total
        1  Cy Wu              0:20:00           0:20:00
        2  Berg, Ann "Flash"  0:25:00           0:25:00

    Not placed
      Di Ek mispunched (0:30:00)
        missing: 32 (2nd)

    """

  with_files("course,limit,controls\nLong\tHard,1:00:00,31 32\n", runners, () => {
    expect run_command("courses runners") == CommandResult { stdout }
  })
}

test "a started minute over the limit costs two minutes, and equal totals tie" with scenarios {
  courses = "course,limit,controls\nA,0:30:00,31 32 33\n"
  runners = """
    runner,course,start,finish,punches
    Ann,A,10:00:00,10:31:01,31 32 33
    Cy,A,10:02:00,10:32:01,31 33 32 33
    Bo,A,10:04:00,10:34:01,40 31 31 32 33 41
    Di,A,10:06:00,10:37:00,31 32 33
    Ed,A,10:08:00,10:38:00,31 32 33
    """

  stdout = """
    A: 3 controls, time limit 0:30:00

    Place  Runner     Time   Penalty    Total
        1  Ed      0:30:00            0:30:00
       =2  Cy      0:30:01  +0:02:00  0:32:01
       =2  Bo      0:30:01  +0:02:00  0:32:01
        4  Di      0:31:00  +0:02:00  0:33:00
        5  Ann     0:31:01  +0:04:00  0:35:01

    """

  with_files(courses, runners, () => {
    expect run_command("courses runners") == CommandResult { stdout }
  })
}

test "the sheet gives each runner without a place their own faults" with scenarios {
  courses = "course,limit,controls\nLoops,1:00:00,31 32 33 31 34 35 31 36 37 38 39 40 100\n"
  runners = """
    runner,course,start,finish,punches
    Ann,Loops,10:00:00,10:40:00,31 32 33 34 35 31 36 37 38 40 39
    Bo,Loops,10:02:00,,31 32 33 31 34 35 31 36 37 38 39 40 100
    Cy,Loops,10:04:00,10:50:00,
    Di,Loops,,,31 32 33 31 34 35 31 36 37 38
    Ed,Loops,10:08:00,10:52:00,31 31 32 33 34 35 31 36 37 38 39 40 100
    """

  stdout = """
    Loops: 13 controls, time limit 1:00:00

    Nobody completed this course.

    Not placed
      Ann mispunched (0:40:00)
        missing: 31 (4th), 100 (13th)
        out of order: 40 (12th)
      Bo did not finish
      Cy mispunched (0:46:00)
        missing: every control
      Di did not finish
        missing: 39 (11th), 40 (12th), 100 (13th)
      Ed mispunched (0:44:00)
        out of order: 31 (4th)

    """

  with_files(courses, runners, () => {
    expect run_command("courses runners") == CommandResult { stdout }
  })
}

test "a spreadsheet's untidy files give a tidy sheet" with scenarios {
  courses = "\u{feff},,,\r\nControls, Course ,Climb,LIMIT\r\n 031  32 ,Night Long,80,00:45:00\r\n"
    + "\r\n33,Short,,0:20:00\r\n"
  runners = [
    "note,Punches,Finish,Start,Course,Runner,note",
    `"wet, cold",31 32@24:20:00,24:30:00,23:50:00,NIGHT  long,"Berg, Ann",`,
    " , ,",
    `,33,09:15:00,9:00:00,short,"Berg, Ann",x`,
    ",31 32,24:31:00,23:52:00,Night Long, Bo ,",
  ].join("\r\n")

  stdout = """
    Night Long: 2 controls, time limit 0:45:00

    Place  Runner        Time  Penalty    Total
        1  Bo         0:39:00           0:39:00
        2  Berg, Ann  0:40:00           0:40:00


    Short: 1 control, time limit 0:20:00

    Place  Runner        Time  Penalty    Total
        1  Berg, Ann  0:15:00           0:15:00

    """

  with_files(courses, runners, () => {
    expect run_command("courses runners") == CommandResult { stdout }
  })
}
