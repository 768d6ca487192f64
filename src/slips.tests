import ./sheet
import ./tidy_files { event_from }

fn slips_of(courses: Str, runners: Str) -> Text {
  event_from(courses, runners)
    .map(course => format(course, results.for_course(course)))
    .join("\n\n")
}

test "ties are marked, and the finish has no penalty" {
  runners = """
    Ann Berg,Short,10:00:00,10:21:00,31@10:04:00 32@10:19:30
    Bo Lind,Short,10:02:00,10:14:00,31@10:06:00 36@10:08:15 32@10:12:00
    Cai Wong,Short,10:04:00,10:16:00,31@10:09:00 32@10:14:30
    """

  expect slips_of("Short,0:20:00,31 32", runners) == """
    Short: 2 controls, time limit 0:20:00

    Bo Lind: place =1
    Leg  Control  Elapsed    Split  Rank    Behind
      1       31  0:04:00  0:04:00    =1
      2       32  0:10:00  0:06:00     2  +0:00:30
      3   finish  0:12:00  0:02:00     3  +0:00:30
    Other punches: 36 (0:06:15)

    Cai Wong: place =1
    Leg  Control  Elapsed    Split  Rank    Behind
      1       31  0:05:00  0:05:00     3  +0:01:00
      2       32  0:10:30  0:05:30     1
      3   finish  0:12:00  0:01:30    =1

    Ann Berg: place 3
    Leg  Control  Elapsed    Split  Rank    Behind
      1       31  0:04:00  0:04:00    =1
      2       32  0:19:30  0:15:30     3  +0:10:00
      3   finish  0:21:00  0:01:30    =1

    """
}

test "a repeated control takes its earliest punch each time" {
  runners = """
    Dev Rao,Loop,10:00:00,10:20:00,32@10:02:00 31@10:04:00 31@10:04:05 32@10:09:00 31@10:13:00 32@10:17:00
    Eva Novák,Loop,10:10:00,10:25:00,31@10:13:00 32@10:19:00
    """

  expect slips_of("Loop,1:00:00,31 32 31 32", runners) == """
    Loop: 4 controls, time limit 1:00:00

    Dev Rao: place 1
    Leg  Control  Elapsed    Split  Rank    Behind
      1       31  0:04:00  0:04:00     2  +0:01:00
      2       32  0:09:00  0:05:00     1
      3       31  0:13:00  0:04:00     1
      4       32  0:17:00  0:04:00     1
      5   finish  0:20:00  0:03:00     1
    Other punches: 32 (0:02:00), 31 (0:04:05)

    Eva Novák: mispunched
    Leg  Control  Elapsed    Split  Rank    Behind
      1       31  0:03:00  0:03:00     1
      2       32  0:09:00  0:06:00     2  +0:01:00
      3       31  missing
      4       32  missing
      5   finish  0:15:00

    """
}

test "a blamed visit has no split, but the runner's other legs are ranked" {
  runners = """
    Finn Moe,Long,10:00:00,10:25:00,31@10:03:00 33@10:08:00 32@10:12:00 34@10:24:00
    Gus Hall,Long,10:02:00,10:26:00,31@10:06:00 32@10:11:00 43@10:16:00 34@10:24:00
    Hana Ito,Long,10:04:00,10:34:00,31@10:09:00 32@10:16:00 33@10:24:00 34@10:32:00
    """

  expect slips_of("Long,1:00:00,31 32 33 34", runners) == """
    Long: 4 controls, time limit 1:00:00

    Hana Ito: place 1
    Leg  Control  Elapsed    Split  Rank    Behind
      1       31  0:05:00  0:05:00     3  +0:02:00
      2       32  0:12:00  0:07:00     2  +0:02:00
      3       33  0:20:00  0:08:00     1
      4       34  0:28:00  0:08:00     1
      5   finish  0:30:00  0:02:00    =2  +0:01:00

    Finn Moe: mispunched
    Leg  Control       Elapsed    Split  Rank    Behind
      1       31       0:03:00  0:03:00     1
      2       32       0:12:00  0:09:00     3  +0:04:00
      3       33  out of order
      4       34       0:24:00
      5   finish       0:25:00  0:01:00     1
    Other punches: 33 (0:08:00)

    Gus Hall: mispunched
    Leg  Control  Elapsed    Split  Rank    Behind
      1       31  0:04:00  0:04:00     2  +0:01:00
      2       32  0:09:00  0:05:00     1
      3       33  missing
      4       34  0:22:00
      5   finish  0:24:00  0:02:00    =2  +0:01:00
    Other punches: 43 (0:14:00)

    """
}

test "times from wrong clocks aren't shown" {
  runners = """
    Ida Ek,Long,10:00:00,10:20:00,31@9:04:00 32@10:08:00 33@11:12:00 34@10:18:00
    Jon Dahl,Long,10:00:00,10:21:00,31@10:05:00 32 33@10:04:59 34@10:21:00 35@10:21:01
    Kim Lee,Long,10:00:00,10:22:00,31@10:00:00 32@10:10:00 33@10:10:00 34@10:19:00 35
    Lea Roy,Long,10:00:00,10:15:00,31@10:03:00 33@10:06:00 32@10:05:00 34@10:14:00
    """

  expect slips_of("Long,1:00:00,31 32 33 34", runners) == """
    Long: 4 controls, time limit 1:00:00

    Ida Ek: place 1
    Leg  Control  Elapsed    Split  Rank    Behind
      1       31        -
      2       32  0:08:00
      3       33        -
      4       34  0:18:00
      5   finish  0:20:00  0:02:00     3  +0:02:00

    Jon Dahl: place 2
    Leg  Control  Elapsed    Split  Rank    Behind
      1       31  0:05:00  0:05:00     3  +0:05:00
      2       32        -
      3       33        -
      4       34  0:21:00
      5   finish  0:21:00  0:00:00     1
    Other punches: 35

    Kim Lee: place 3
    Leg  Control  Elapsed    Split  Rank    Behind
      1       31  0:00:00  0:00:00     1
      2       32  0:10:00  0:10:00     2  +0:08:00
      3       33  0:10:00  0:00:00     1
      4       34  0:19:00  0:09:00     1
      5   finish  0:22:00  0:03:00     4  +0:03:00
    Other punches: 35

    Lea Roy: mispunched
    Leg  Control       Elapsed    Split  Rank    Behind
      1       31       0:03:00  0:03:00     2  +0:03:00
      2       32       0:05:00  0:02:00     1
      3       33  out of order
      4       34       0:14:00
      5   finish       0:15:00  0:01:00     2  +0:01:00
    Other punches: 33 (0:06:00)

    """

  course = event_from("Long,1:00:00,31 32 33 34", runners)[0]
  expect sheet.format(course, results.for_course(course)) == """
    Long: 4 controls, time limit 1:00:00

    Place  Runner       Time  Penalty    Total
        1  Ida Ek    0:20:00           0:20:00
        2  Jon Dahl  0:21:00           0:21:00
        3  Kim Lee   0:22:00           0:22:00

    Not placed
      Lea Roy mispunched (0:15:00)
        out of order: 33 (3rd)

    """
}

test "a slip may lack a start, a finish, punches or times, and a course may lack runners" {
  runners = """
    Max Orr,Night,23:55:00,,31@24:01:00
    Nia Paz,Night,,,31@24:02:00 40@24:03:00
    Oli Fox,Night,23:57:00,,
    Pia Sol,Night,23:50:00,24:10:00,31@23:57:00 32@24:08:00
    Raj Das,Easy,10:00:00,10:09:00,31
    """

  expect slips_of("Night,1:00:00,31 32\nSpare,0:30:00,33\nEasy,0:30:00,31", runners) == """
    Night: 2 controls, time limit 1:00:00

    Pia Sol: place 1
    Leg  Control  Elapsed    Split  Rank    Behind
      1       31  0:07:00  0:07:00     2  +0:01:00
      2       32  0:18:00  0:11:00     1
      3   finish  0:20:00  0:02:00     1

    Max Orr: did not finish
    Leg  Control  Elapsed    Split  Rank  Behind
      1       31  0:06:00  0:06:00     1
      2       32  missing
      3   finish        -

    Nia Paz: did not finish
    Leg  Control  Elapsed  Split  Rank  Behind
      1       31        -
      2       32  missing
      3   finish        -
    Other punches: 40

    Oli Fox: did not finish


    Spare: 1 control, time limit 0:30:00


    Easy: 1 control, time limit 0:30:00

    Raj Das: place 1
    Leg  Control  Elapsed  Split  Rank  Behind
      1       31        -
      2   finish  0:09:00

    """
}

test "a card that wasn't cleared gets today's splits, and the leg that it won" {
  runners = """
    Ann Berg,Short,10:00:00,10:16:00,31@9:02:10 33@9:15:00 31@10:04:00 32@10:10:00 33@10:15:00
    Bo Lind,Short,10:02:00,10:19:00,31@10:06:30 32@10:12:30 33@10:18:10
    """

  expect slips_of("Short,0:45:00,31 32 33", runners) == """
    Short: 3 controls, time limit 0:45:00

    Ann Berg: place 1
    Leg  Control  Elapsed    Split  Rank    Behind
      1       31  0:04:00  0:04:00     1
      2       32  0:10:00  0:06:00    =1
      3       33  0:15:00  0:05:00     1
      4   finish  0:16:00  0:01:00     2  +0:00:10
    Other punches: 31, 33

    Bo Lind: place 2
    Leg  Control  Elapsed    Split  Rank    Behind
      1       31  0:04:30  0:04:30     2  +0:00:30
      2       32  0:10:30  0:06:00    =1
      3       33  0:16:10  0:05:40     2  +0:00:40
      4   finish  0:17:00  0:00:50     1

    """
}

test "a card that holds a whole earlier run gets today's splits" {
  runners = """
    Cai Wong,Short,11:00:00,11:14:00,31@9:05:00 32@9:12:00 33@9:18:00 31@11:03:00 36@11:05:00 32@11:08:00 32@11:08:02 33@11:13:00
    """

  expect slips_of("Short,0:45:00,31 32 33", runners) == """
    Short: 3 controls, time limit 0:45:00

    Cai Wong: place 1
    Leg  Control  Elapsed    Split  Rank  Behind
      1       31  0:03:00  0:03:00     1
      2       32  0:08:00  0:05:00     1
      3       33  0:13:00  0:05:00     1
      4   finish  0:14:00  0:01:00     1
    Other punches: 31, 32, 33, 36 (0:05:00), 32 (0:08:02)

    """
}

test "a punch a second before the start is old, and one at the start isn't" {
  runners = """
    Dev Rao,Short,10:00:00,10:12:00,31@9:59:59 31@10:03:00 32@10:07:00 33@10:11:00
    Eva Moe,Short,10:00:00,10:13:00,31@10:00:00 31@10:03:00 32@10:07:00 33@10:11:00
    """

  expect slips_of("Short,0:45:00,31 32 33", runners) == """
    Short: 3 controls, time limit 0:45:00

    Dev Rao: place 1
    Leg  Control  Elapsed    Split  Rank    Behind
      1       31  0:03:00  0:03:00     2  +0:03:00
      2       32  0:07:00  0:04:00     1
      3       33  0:11:00  0:04:00    =1
      4   finish  0:12:00  0:01:00     1
    Other punches: 31

    Eva Moe: place 2
    Leg  Control  Elapsed    Split  Rank    Behind
      1       31  0:00:00  0:00:00     1
      2       32  0:07:00  0:07:00     2  +0:03:00
      3       33  0:11:00  0:04:00    =1
      4   finish  0:13:00  0:02:00     2  +0:01:00
    Other punches: 31 (0:03:00)

    """
}

test "a punch with no time, or one after the finish, isn't old" {
  runners = """
    Finn Moe,Short,10:00:00,10:12:00,31@9:00:00 40@9:05:00 31 31@10:03:00 32@10:07:00 33@10:11:00
    Gus Hall,Short,10:00:00,10:13:00,31@15:00:00 31@10:03:00 32@10:07:00 33@10:11:30
    """

  expect slips_of("Short,0:45:00,31 32 33", runners) == """
    Short: 3 controls, time limit 0:45:00

    Finn Moe: place 1
    Leg  Control  Elapsed    Split  Rank  Behind
      1       31        -
      2       32  0:07:00
      3       33  0:11:00  0:04:00     1
      4   finish  0:12:00  0:01:00     1
    Other punches: 31, 40, 31 (0:03:00)

    Gus Hall: place 2
    Leg  Control  Elapsed    Split  Rank    Behind
      1       31        -
      2       32  0:07:00
      3       33  0:11:30  0:04:30     2  +0:00:30
      4   finish  0:13:00  0:01:30     2  +0:00:30
    Other punches: 31 (0:03:00)

    """
}

test "the slip of a runner without a place looks past old punches, unless they have no start" {
  runners = """
    Hana Ito,Short,10:00:00,,31@9:00:00 31@10:05:00 32@10:12:00
    Ivo Kask,Short,,,31@9:00:00 40@9:05:00 31@10:05:00 32@10:12:00
    Jo Park,Short,10:00:00,10:15:00,31@8:30:00 31@10:04:00 33@10:14:00
    Kit Dahl,Short,,,
    """

  expect slips_of("Short,0:45:00,31 32 33", runners) == """
    Short: 3 controls, time limit 0:45:00

    Hana Ito: did not finish
    Leg  Control  Elapsed    Split  Rank    Behind
      1       31  0:05:00  0:05:00     2  +0:01:00
      2       32  0:12:00  0:07:00     1
      3       33  missing
      4   finish        -
    Other punches: 31

    Ivo Kask: did not finish
    Leg  Control  Elapsed  Split  Rank  Behind
      1       31        -
      2       32        -
      3       33  missing
      4   finish        -
    Other punches: 40, 31

    Jo Park: mispunched
    Leg  Control  Elapsed    Split  Rank  Behind
      1       31  0:04:00  0:04:00     1
      2       32  missing
      3       33  0:14:00
      4   finish  0:15:00  0:01:00     1
    Other punches: 31

    Kit Dahl: did not finish

    """
}

test "each visit to a repeated control looks past its old punches" {
  runners = """
    Lea Roos,Loops,12:00:00,12:20:00,31@10:05:00 31@10:15:00 33@10:20:00 31@12:04:00 32@12:09:00 31@12:13:00 33@12:19:00
    Max Holm,Loops,12:02:00,12:22:00,31@12:06:00 32@12:10:00 31@12:15:30 33@12:21:00
    """

  expect slips_of("Loops,1:00:00,31 32 31 33", runners) == """
    Loops: 4 controls, time limit 1:00:00

    Lea Roos: place =1
    Leg  Control  Elapsed    Split  Rank    Behind
      1       31  0:04:00  0:04:00    =1
      2       32  0:09:00  0:05:00     2  +0:01:00
      3       31  0:13:00  0:04:00     1
      4       33  0:19:00  0:06:00     2  +0:00:30
      5   finish  0:20:00  0:01:00    =1
    Other punches: 31, 31, 33

    Max Holm: place =1
    Leg  Control  Elapsed    Split  Rank    Behind
      1       31  0:04:00  0:04:00    =1
      2       32  0:08:00  0:04:00     1
      3       31  0:13:30  0:05:30     2  +0:01:30
      4       33  0:19:00  0:05:30     1
      5   finish  0:20:00  0:01:00    =1

    """
}

test "a visit that the sheet accepts for an old punch isn't blamed" {
  runners = """
    Ann Berg,Short,10:00:00,10:16:00,31@9:02:00 32@9:08:00 33@9:15:00 31@10:04:00 33@10:15:00
    Bo Lind,Short,10:00:00,10:17:00,31@9:04:00 32@10:10:00 33@10:15:00 31@10:16:00
    """

  expect slips_of("Short,0:45:00,31 32 33", runners) == """
    Short: 3 controls, time limit 0:45:00

    Ann Berg: place 1
    Leg  Control  Elapsed    Split  Rank  Behind
      1       31        -
      2       32        -
      3       33  0:15:00
      4   finish  0:16:00  0:01:00     1
    Other punches: 33, 31 (0:04:00)

    Bo Lind: place 2
    Leg  Control  Elapsed    Split  Rank    Behind
      1       31        -
      2       32  0:10:00
      3       33  0:15:00  0:05:00     1
      4   finish  0:17:00  0:02:00     2  +0:01:00
    Other punches: 31 (0:16:00)

    """
}

test "a runner who finished with no punches gets only the first line" {
  expect slips_of("A,1:00:00,31", "Ann,A,10:00:00,10:30:00,")
    == "A: 1 control, time limit 1:00:00\n\nAnn: mispunched\n"
}

test "a name can't forge a line or control the terminal" {
  name = "A\n1\u{200e} B\x1b[2J"
  runner = Runner { name, time: none, punches: [] }
  course = Course { name, time_limit: 3600, controls: [31], runners: [runner] }
  expect format(course, results.for_course(course)).count("A 1 B\u{fffd}[2J") == 2
}
