// Reads the organizer's two CSV files. README.md has their layout.
import csv
import unicode
import ./event { Control, Course, Punch, Runner, Seconds }
import ./names
import ./times

pub data Mistake { line: Int, message: Text }

// Returns the courses in the file's order, with no runners yet.
pub fn read_courses(text: Str) -> List<Course> {
  // Each row is one course.
  claim if succeeds {
    rows(text, ["course", "limit", "controls"]) returns entries
      and result.size == entries.size
      and every at in 0..result.size { result[at].name == entries[at].cell("course") }
  }

  var courses = List<Course>(), taken = Set<Text>()
  for row in rows(text, ["course", "limit", "controls"]) {
    name = row.name("course")
    if not taken.add(names.key(name)) { fail row.mistake("there are two courses named {name}") }

    controls = row.controls()
    if controls.is_empty() { fail row.mistake("{name} has no controls") }
    courses.push(Course { name, time_limit: row.time("limit"), controls, runners: [] })
  }

  courses
}

// Returns the courses with each runner added to theirs.
pub fn read_runners(text: Str, take courses: List<Course>) -> List<Course> {
  add_runners(rows(text, ["runner", "course", "start", "finish", "punches"]), courses)
}

fn add_runners(entries: [Row], take courses: List<Course>) -> List<Course> {
  // Each row's runner is on the course that it names, and nobody else is added.
  claim if succeeds {
    every row in entries {
      row.runner() returns runner and is_entered(runner, row.cell("course"), result)
    }
  }

  claim if succeeds {
    runner_count(result) == runner_count(old courses) + entries.size
  }

  // A name is on a course only once, so a card that's read twice can't take two places.
  claim if succeeds { has_no_repeats(entries) }

  // The courses keep their names, limits and controls.
  claim if succeeds { are_same_courses(result, old courses) }

  var positions = Map<Text, Int>(), entered = Set<(Int, Text)>()
  for at, course in courses { positions[names.key(course.name)] = at }

  for done, row in entries {
    invariant every key, position in positions {
      0 <= position < courses.size and key == names.key(courses[position].name)
    }

    invariant runner_count(courses) == runner_count(old courses) + done
    invariant every earlier in entries[..done] {
      earlier.runner() returns runner and is_entered(runner, earlier.cell("course"), courses)
    }

    invariant every i in 0..done {
      positions.get(names.key(entries[i].cell("course"))) is some(position)
        and entered.has((position, names.key(entries[i].cell("runner"))))
    }

    invariant has_no_repeats(entries[..done])
    invariant are_same_courses(courses, old courses)

    name = row.name("runner")
    course = row.name("course")
    at = positions.get(names.key(course)) else fail row.mistake("there's no course named {course}")

    // A card that was read twice would take two places, and push everyone behind it down.
    if not entered.add((at, names.key(name))) {
      fail row.mistake("{name} is on {course} twice; if they're two people, tell their names apart")
    }

    spec before = courses
    courses[at].runners.push(row.runner())
    prove every i in 0..courses.size {
      courses[i].name == before[i].name
        and every runner in before[i].runners { courses[i].runners.has(runner) }
    }

    prove if row.runner() returns runner { courses[at].runners.has(runner) }
  }

  courses
}

spec fn is_entered(runner: Runner, course_name: Str, courses: [Course]) -> Bool {
  any course in courses {
    names.key(course.name) == names.key(course_name) and course.runners.has(runner)
  }
}

spec fn has_no_repeats(entries: [Row]) -> Bool {
  every j in 0..entries.size {
    every i in 0..j {
      names.key(entries[i].cell("course")) != names.key(entries[j].cell("course"))
        or names.key(entries[i].cell("runner")) != names.key(entries[j].cell("runner"))
    }
  }
}

spec fn are_same_courses(a: [Course], b: [Course]) -> Bool {
  a.size == b.size and every i in 0..a.size {
    a[i].name == b[i].name and a[i].time_limit == b[i].time_limit and a[i].controls == b[i].controls
  }
}

spec fn runner_count(courses: [Course]) -> Int { courses.sum(course => course.runners.size) }

type Row { line: Int, cells: Map<Text, Text> }

// Returns these columns of each row below the header, trimmed.
fn rows(text: Str, columns: [Str]) -> List<Row> {
  // There's one for each line below the header that isn't an empty row, in the file's order.
  claim if succeeds and find_header(text.lines()) returns top {
    every at in top.1..text.lines().size {
      cells_on(text.lines()[at], at + 1) returns cells
        and (is_empty_row(cells) or any row in result { row.line == at + 1 })
    }
  }

  claim if succeeds {
    every i in 1..result.size { result[i - 1].line < result[i].line }
  }

  // There are no others, and each has only its own line's cells.
  claim if succeeds and find_header(text.lines()) returns top {
    every row in result {
      top.1 < row.line <= text.lines().size
        and cells_on(text.lines()[row.line - 1], row.line) returns cells
        and not is_empty_row(cells)
        and are_from(row.cells, cells)
    }
  }

  lines = text.lines()
  (header, header_line) = find_header(lines)
  headings = header.map(cell => names.key(cell))
  positions = columns.map(column => position_of(column, headings, header_line))

  var found = List<Row>()
  for at in header_line..lines.size {
    invariant every entry in found {
      header_line < entry.line <= at
        and cells_on(lines[entry.line - 1], entry.line) returns all
        and not is_empty_row(all)
        and are_from(entry.cells, all)
    }

    line = at + 1
    row = cells_on(lines[at], line)
    if is_empty_row(row) { continue }
    if row.size != header.size { fail csv_mistake(line, :wrong_cell_count) }
    var cells = Map<Text, Text>()
    for i, column in columns {
      invariant are_from(cells, row)

      cells[column] = unicode.trim(row[positions[i]])
    }

    found.push(Row { line, cells })
  }

  found
}

spec fn are_from(chosen: Map<Text, Text>, cells: [Text]) -> Bool {
  every _, value in chosen {
    any cell in cells { value == unicode.trim(cell) }
  }
}

// Returns the first row that has something in it, and its line. If there's none, it has no cells.
fn find_header(lines: [Str]) -> (List<Text>, Int) {
  claim if succeeds { result.1 >= 1 }

  var line = 1
  for at, text in lines {
    if text.is_empty() { continue }
    line = at + 1
    row = cells_on(text, line)
    if not is_empty_row(row) { return (row, line) }
  }

  ([], line)
}

fn is_empty_row(cells: [Text]) -> Bool { cells.all(cell => cell.is_blank()) }

// Each line is read by itself, so that stray quotes, such as ditto marks, can't join two rows.
fn cells_on(text: Str, line: Int) -> List<Text> {
  // A CR alone looks like a line break too, so no quote may reach across one.
  (before_cr, after_cr) = text.cut('\r')
  var reader = csv.reader_with_blank_lines(before_cr, ',')
  _ = reader.next() catch e { fail csv_mistake(line, e.kind) }
  if after_cr is not none { fail csv_mistake(line, :bare_cr) }
  reader.row
}

// Columns that aren't read may share a heading, which `csv.named_reader` would refuse.
fn position_of(column: Str, headings: [Text], line: Int) -> Int {
  if headings.count(heading => heading == column) > 1 { fail csv_mistake(line, :duplicate_column) }
  headings.find_where(heading => heading == column)
    else fail Mistake { line, message: "there's no {column} column" }
}

fn csv_mistake(line: Int, kind: csv.ErrorKind) -> Mistake {
  message: Text = match kind {
    :unclosed_quote => `a quote (") here isn't closed; each row must be on one line`
    else => "{kind.message()}"
  }

  Mistake { line, message }
}

fn Row.mistake(self, message: Str) -> Mistake { Mistake { line: @line, message } }

fn Row.cell(self, column: Str) -> Str {
  @cells.get(column) else panic("`rows` was asked for this column")
}

fn Row.name(self, column: Str) -> Str {
  if names.key(@cell(column)).is_empty() { fail @mistake("the {column} has no name") }
  @cell(column)
}

fn Row.time(self, column: Str) -> Seconds {
  times.parse(@cell(column)) else fail @mistake("the {column} \"{@cell(column)}\" isn't H:MM:SS")
}

fn Row.controls(self) -> List<Control> { @cell("controls").words().map(word => @control(word)) }

fn Row.control(self, word: Str) -> Control {
  word.parse_digits(10) else fail @mistake("\"{word}\" isn't a control's number")
}

// Reads 31 or 31@10:04:10.
fn Row.punch(self, word: Str) -> Punch {
  (code, some(clock)) = word.cut('@') else return Punch(@control(word))
  (some(control), some(time_of_day)) = (code.parse_digits(10), times.parse(clock))
    else fail @mistake("the punch \"{word}\" isn't NUMBER@H:MM:SS")
  Punch(control, time_of_day)
}

fn Row.runner(self) -> Runner {
  Runner {
    name: @name("runner"),
    start: if @cell("start").is_empty() { none } else { @time("start") },
    time: @running_time(),
    punches: @cell("punches").words().map(word => @punch(word)),
  }
}

fn Row.running_time(self) -> Seconds? {
  if @cell("start").is_empty() and @cell("finish").is_empty() { return none }
  start = @time("start")
  if @cell("finish").is_empty() { return none }
  finish = @time("finish")
  if finish <= start {
    fail @mistake("the finish isn't after the start; after midnight, write 0:10:00 as 24:10:00")
  }

  finish - start
}
