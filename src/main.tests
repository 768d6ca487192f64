// Runs the real main on a simulated machine, and checks what it prints for a good event. The other
// main_*.tests files run it through the helpers here.
import server/scenarios { CommandResult, run_command }

pub const courses_file = "course,limit,controls\nLong,1:00:00,31 32\nShort,0:30:00,33\n"
pub const runners_file = """
  runner,course,start,finish,punches
  Ann,Short,10:00:00,10:30:01,33
  Bo,Long,10:00:00,10:40:00,32 31
  """

pub fn with_files(courses: Str, runners: Str, scene: fn()) {
  files: List<(Str, [u8])> = [("courses", courses.bytes), ("runners", runners.bytes)]
  scenarios.run(main, autostart: false, files: files, scene)
}

pub fn with_tool(scene: fn()) { with_files(courses_file, runners_file, scene) }

// What to put before the files' names, for the sheet and for the slips.
pub const modes = ["", "--splits "]

pub fn refusal(exit_code: u8, message: Str) -> CommandResult {
  CommandResult { exit_code, stderr: "punchcheck: {message}\n" }
}

test "the sheet has each course in turn" with scenarios {
  stdout = """
    Long: 2 controls, time limit 1:00:00

    Nobody completed this course.

    Not placed
      Bo mispunched (0:40:00)
        out of order: 32 (2nd)


    Short: 1 control, time limit 0:30:00

    Place  Runner     Time   Penalty    Total
        1  Ann     0:30:01  +0:02:00  0:32:01

    """

  with_tool(() => {
    expect run_command("courses runners") == CommandResult { stdout }
  })
}

test "with --splits, there are slips in place of the sheet" with scenarios {
  stdout = """
    Long: 2 controls, time limit 1:00:00

    Bo: mispunched
    Leg  Control       Elapsed  Split  Rank  Behind
      1       31             -
      2       32  out of order
      3   finish       0:40:00
    Other punches: 32


    Short: 1 control, time limit 0:30:00

    Ann: place 1
    Leg  Control  Elapsed  Split  Rank  Behind
      1       33        -
      2   finish  0:30:01

    """

  with_tool(() => {
    expect run_command("--splits courses runners") == CommandResult { stdout }
  })
}

test "a tab in a pasted name is printed as a space" with scenarios {
  runners = """
    runner,course,start,finish,punches
    Cy\tWu,Long Hard,10:00:00,10:20:00,31 32
    "Berg, Ann ""Flash\"\"",Long Hard,10:00:00,10:25:00,"31 32"
    Di \t Ek,Long Hard,10:00:00,10:30:00,31
    """

  stdout = """
    Long Hard: 2 controls, time limit 1:00:00

    Place  Runner                Time  Penalty    Total
        1  Cy Wu              0:20:00           0:20:00
        2  Berg, Ann "Flash"  0:25:00           0:25:00

    Not placed
      Di Ek mispunched (0:30:00)
        missing: 32 (2nd)

    """

  with_files("course,limit,controls\nLong\tHard,1:00:00,31 32\n", runners, () => {
    expect run_command("courses runners") == CommandResult { stdout }
  })
}
