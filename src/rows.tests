// These go through input.stet, to see which courses and runners a file's rows become.
import random { Rng }
import ./event { Course }
import ./input { read_courses, read_runners }
import ./tidy_files { event_from, on_two_courses, two_courses, with_course_header }

const unclosed = `a quote (") here isn't closed; each row must be on one line`

test "a spreadsheet's habits are accepted" {
  expect read_courses(
    "\u{feff}Controls, Course ,Climb,LIMIT\r\n 031  32 , Long ,80,01:00:00\r\n,,,\r\n"
  ) == [Course { name: "Long", time_limit: 3600, controls: [31, 32], runners: [] }]
  expect on_two_courses("Ann, LONG ,,,")[0].runners.size == 1
}

test "an empty row is ignored, wherever it is and however many cells it has" {
  var lines: List<Text> = ["course,limit,controls", "A,1:00:00,31", "B,1:00:00,32"]
  expected = read_courses(lines.join("\n"))
  lines.insert(each(0..=3), each("", "  ", ",", ",,", " , ,,,", "\u{a0},,"))
  expect read_courses(lines.join("\n")) == expected
}

test "columns that aren't read may share a heading, but one that's read may not" {
  expect read_courses("note,course,limit,controls,Note,note\nx,A,1:00:00,31,y,z")
    == event_from("A,1:00:00,31")
  expect read_courses("course,limit,controls,Limit\nA,1:00:00,31,2:00:00") fails Mistake {
    line: 1,
    message: "two columns have the same name",
  }
}

test "a mistake in the header is reported with the header's line" {
  expect read_courses("\n\ncourse,controls") fails Mistake {
    line: 3,
    message: "there's no limit column",
  }
}

test "a row with too few cells is a mistake" {
  expect on_two_courses("Ann,Long,10:00:00,10:30:00") fails Mistake {
    line: 2,
    message: "a row has a different number of cells than the header",
  }
}

test "two ditto marks can't join one runner's name to another's run" {
  text = """
    runner,club,course,start,finish,punches
    Ann,OK Ravinen,Long,10:00:00,10:30:00,31 32 31
    Cy,",Long,10:00:00,10:50:00,31
    Di,",Long,10:00:00,10:20:00,31 32 31
    """

  expect read_runners(text, event_from(two_courses)) fails Mistake { line: 3, message: unclosed }
}

test "ditto marks can't join rows when one was typed without its empty cells" {
  text = """
    runner,club,course,start,finish,punches
    Cy,",Long
    Di,",Long,10:00:00,10:20:00,31 32 31
    """

  expect read_runners(text, event_from(two_courses)) fails Mistake { line: 2, message: unclosed }
}

test "ditto marks can't join rows when one has a note with a line break" {
  text = """
    runner,club,course,note,start,finish,punches
    Ann,OK Ravinen,Long,,10:00:00,10:30:00,31 32 31
    Cy,",Long,,10:00:00,10:50:00,31
    Di,",Long,"late
    entry",10:00:00,10:20:00,31 32 31
    """

  expect read_runners(text, event_from(two_courses)) fails Mistake { line: 3, message: unclosed }
}

test "ditto marks can't give one course another's limit and controls" {
  text = """
    course,map,limit,note,controls
    Easy,Hill,0:30:00,,35
    Long,",1:00:00,,31 32 33
    Short,",0:30:00,"flat
    and dry",31 33
    """

  expect read_courses(text) fails Mistake { line: 3, message: unclosed }
}

test "stray quotes can't join a row to the header, even if the rest are joined to match" {
  joined = "course,limit,controls,\"climb\nLong\",1:00:00,31,80 m\n"
  rest = each("", "Short,0:30:00,33,\"\nEasy\",0:20:00,34,\n")
  expect read_courses(joined + rest) fails Mistake { line: 1, message: unclosed }
}

test "a wrapped heading is refused, whatever is below it" {
  header = "course,limit,controls,\"climb\n(m)\",map,note\n"
  rest = each("", "A,1:00:00,31 32 33,80,Hill,Steep\n", "A,1:00:00,31,80,Hill,\"Steep\nand wet\"\n")
  expect read_courses(header + rest) fails Mistake { line: 1, message: unclosed }
}

test "a quoted note may have commas and doubled quotes, in the first column or the last" {
  note = `"Hilly, wet, ""steep"" and long, so bring water, a whistle, and a map"`
  expected = event_from("A,1:00:00,31")
  expect read_courses("course,limit,controls,note\nA,1:00:00,31,{note}") == expected
  expect read_courses("note,course,limit,controls\n{note},A,1:00:00,31") == expected
}

test "a quoted note may not have line breaks" {
  note = "\"Hilly, wet, steep\nand long, so bring water,\na whistle, and a map\""
  text = each(
    "course,limit,controls,note\nA,1:00:00,31,{note}",
    "note,course,limit,controls\n{note},A,1:00:00,31",
  )

  expect read_courses(text) fails Mistake { line: 2, message: unclosed }
}

test "a quote inside a cell, text after a quote and a CR alone each have their own message" {
  above = with_course_header("{two_courses}\n")
  expect mistake_in("{above}A 5\",1:00:00,31") == csv_mistake(4, :bare_quote)
  expect mistake_in("{above}\"A\" 5,1:00:00,31") == csv_mistake(4, :text_after_quote)
  expect mistake_in("{above}A,1:00:00,31\r{each("", "\r\n", "B,1:00:00,32")}")
    == csv_mistake(4, :bare_cr)
}

// Shuffles the columns, and puts a quote before or after a few of the cells.
fn with_stray_quotes(text: Str, edit rng: Rng) -> Text {
  lines = text.lines().map(line => line.split(',').list())
  var order = List.filled_by(lines[0].size, column => column)
  rng.shuffle(edit order)

  var damaged = ""
  for cells in lines {
    for at, column in order {
      if rng.chance(0.06) { damaged += "\"" }
      damaged += cells[column]
      if rng.chance(0.06) { damaged += "\"" }
      damaged += if at + 1 < order.size { "," } else { "\n" }
    }
  }

  damaged
}

test "stray quotes never change the runners: the file is read as it was meant, or refused" {
  var rng = random.new(each(0..5000))
  text = """
    runner,course,start,finish,punches,club
    Ann,Long,10:00:00,10:30:00,31 32 31,OK Ravinen
    Bo,Short,10:01:00,,33,
    Cy,Long,10:02:00,10:50:00,31,
    Di,Short,,,,IFK Lund
    """

  courses = event_from(two_courses)
  found = read_runners(with_stray_quotes(text, edit rng), courses) catch _ { return }
  expect found == read_runners(text, courses)
}

test "stray quotes never change the courses: the file is read as it was meant, or refused" {
  var rng = random.new(each(0..5000))
  text = "course,limit,controls,climb\nLong,1:00:00,31 32,80 m\nShort,0:30:00,33,\nEasy,0:20:00,34,"
  found = read_courses(with_stray_quotes(text, edit rng)) catch _ { return }
  expect found == read_courses(text)
}

const line_breaks = ["\n", "\r\n", "\r"]

// Adds two columns of notes, anywhere, with ditto marks, inches and line breaks in them. Some rows
// are typed without their last cells.
fn typed_by_hand(text: Str, edit rng: Rng) -> Text {
  var table_rows = text.lines().map(line => line.split(',').map(cell => "{cell}"))
  for _ in 0..2 {
    column = rng.between(0, table_rows[0].size)
    for edit cells in table_rows {
      wrapped = "\"late{line_breaks[rng.below(line_breaks.size)]}entry\""
      notes: List<Text> = ["\"", "\"", "\"late", "5\"", wrapped, "\"wet, \"\"very\"\"\""]
      cells.insert(column, if rng.chance(0.3) { notes[rng.below(notes.size)] } else { "" })
    }
  }

  var typed = ""
  for edit cells in table_rows {
    if rng.chance(0.2) { cells.truncate(rng.below(cells.size)) }
    typed += cells.join(",")
    typed += if rng.chance(0.2) { line_breaks[rng.below(line_breaks.size)] } else { "\n" }
  }

  typed
}

// Returns a file for each line below the header that isn't an empty row, with only those two lines.
fn one_line_files(text: Str) -> List<Text> {
  lines = text.replace("\r", "\n").lines().map(line => "{line}")
  filled = lines.filter(line => not line.replace(",", "").is_empty())
  filled[1..].map(line => "{filled[0]}\n{line}")
}

test "in a runners' file that's accepted, each line is exactly one runner" {
  var rng = random.new(each(0..5000))
  tidy = """
    runner,course,start,finish,punches
    Ann,Long,10:00:00,10:30:00,31 32 31
    Bo,Long,,,
    Cy,Long,10:02:00,10:50:00,31
    """

  (text, courses) = (typed_by_hand(tidy, edit rng), event_from(two_courses))
  found = read_runners(text, courses) catch _ { return }
  files = one_line_files(text)
  expect found[0].runners.size == files.size
  for at, file in files {
    expect read_runners(file, courses)[0].runners == [found[0].runners[at]]
  }
}

test "in a courses' file that's accepted, each line is exactly one course" {
  var rng = random.new(each(0..5000))
  text = typed_by_hand(with_course_header("{two_courses}\nEasy,0:20:00,34"), edit rng)
  found = read_courses(text) catch _ { return }
  files = one_line_files(text)
  expect found.size == files.size
  for at, file in files { expect read_courses(file) == [found[at]] }
}

test "a quote that's left open is reported at its line, in any column, whatever follows" (
  below: Text,
) {
  var lines = "note,course,limit,controls,map\n,A,1:00:00,31,Hill\n,,,,\nwet,B,1:00:00,32,".lines()
    .map(line => line.split(',').map(cell => "{cell}"))
  for at in 0..lines.size {
    for column in 0..5 {
      var top = copy lines[..at + 1]
      top[at][column].insert(0, "\"")
      text = top.map(cells => cells.join(",")).join("\n")
      mistake = Mistake { line: at + 1, message: unclosed }
      expect mistake_in(text) == mistake
      for line_break in line_breaks {
        for closing in ["", "\"", "\"\""] {
          expect mistake_in("{text}{line_break}{closing}\n{below}") == mistake
        }
      }
    }
  }
}

fn mistake_in(courses: Str) -> Mistake? {
  _ = read_courses(courses) catch mistake { return mistake }
  none
}
