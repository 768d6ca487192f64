import ./disguises { invisible_marks }
import ./event { Runner }
import ./made_up { untimed }

fn sheet_of(runners: [Runner], name: Str = "Long") -> Text {
  course = Course { name, time_limit: 3600, controls: [31, 32, 31, 33], runners: copy runners }
  format(course, results.for_course(course))
}

test "ties are marked, and penalties are shown" {
  expect sheet_of([
    Runner { name: "Åsa", time: 3601, punches: untimed([31, 32, 31, 33]) },
    Runner { name: "Bo", time: 3000, punches: untimed([31, 32, 31, 33]) },
    Runner { name: "Cy", time: 3000, punches: untimed([31, 32, 31, 33]) },
  ]) == """
    Long: 4 controls, time limit 1:00:00

    Place  Runner     Time   Penalty    Total
       =1  Bo      0:50:00            0:50:00
       =1  Cy      0:50:00            0:50:00
        3  Åsa     1:00:01  +0:02:00  1:02:01

    """
}

test "everyone without a place is told why" {
  expect sheet_of([
    Runner { name: "Di", time: 3000, punches: untimed([33, 31, 32]) },
    Runner { name: "Ed", time: none, punches: untimed([31, 32]) },
    Runner { name: "Flo", time: none, punches: untimed([31, 32, 31, 33]) },
    Runner { name: "Gus", time: none, punches: [] },
  ]) == """
    Long: 4 controls, time limit 1:00:00

    Nobody completed this course.

    Not placed
      Di mispunched (0:50:00)
        missing: 31 (3rd)
        out of order: 33 (4th)
      Ed did not finish
        missing: 31 (3rd), 33 (4th)
      Flo did not finish
      Gus did not finish
        missing: every control

    """
}

test "a name can't forge a line or control the terminal" {
  name = "A\n1 B\x1b[2J"
  text = sheet_of(
    [
      Runner { name, time: 60, punches: untimed([31, 32, 31, 33]) },
      Runner { name, time: 60, punches: [] },
    ],
    name,
  )

  expect text.count("A 1 B\u{fffd}[2J") == 3
}

test "a direction mark doesn't spoil the name of a runner without a place" {
  text = sheet_of([Runner { name: "Ann Berg\u{200e}", time: none, punches: [] }])
  expect text.lines().has("  Ann Berg did not finish")
}

// Prints the name as a course's, a finisher's and an unplaced runner's.
fn check_printed_alike(middle: Str) {
  name = "<{middle}>"
  lines = sheet_of(
    [
      Runner { name, time: 60, punches: untimed([31, 32, 31, 33]) },
      Runner { name, time: 60, punches: [] },
    ],
    name,
  ).lines()

  printed = lines.filter(line => line.has('<')).map(line => line.cut_last('>').0.cut('<').1)
  expect printed.size == 3 and printed[0] == printed[1] and printed[1] == printed[2]
}

test "any name is printed alike in the heading, the ranking and the list below it" (middle: Text) {
  check_printed_alike(middle)
}

test "a name with an invisible mark is printed alike all through the sheet" {
  check_printed_alike("{each(invisible_marks.char_list())}")
}

test "positions on a course are written as 1st, 2nd, 11th and 21st" {
  numbers: List<Int> = [1, 2, 3, 4, 10, 11, 12, 13, 21, 22, 23, 101, 111]
  expect numbers.map(number => ordinal(number)).join(" ")
    == "1st 2nd 3rd 4th 10th 11th 12th 13th 21st 22nd 23rd 101st 111th"
}
