// Reads the organizer's two CSV files. README.md has their layout.
import csv
import unicode
import ./event { Control, Course, Runner, Seconds }
import ./times

pub data Mistake { line: Int, message: Text }

// Returns the courses in the file's order, with no runners yet.
pub fn read_courses(text: Str) -> List<Course> {
  var courses = List<Course>(), names = Set<Text>()
  for row in rows(text, ["course", "limit", "controls"]) {
    name = row.name("course")
    if not names.add(unicode.name_key(name)) {
      fail row.mistake("there are two courses named {name}")
    }

    controls = row.controls("controls")
    if controls.is_empty() { fail row.mistake("{name} has no controls") }
    courses.push(Course { name, time_limit: row.time("limit"), controls, runners: [] })
  }

  courses
}

// Returns the courses with each runner added to theirs.
pub fn read_runners(text: Str, take courses: List<Course>) -> List<Course> {
  var positions = Map<Text, Int>(), entered = Set<(Int, Text)>()
  for at, course in courses { positions[unicode.name_key(course.name)] = at }
  for row in rows(text, ["runner", "course", "start", "finish", "punches"]) {
    name = row.name("runner")
    course = row.name("course")
    at = positions.get(unicode.name_key(course))
      else fail row.mistake("there's no course named {course}")

    // A card that was read twice would take two places, and push everyone behind it down.
    if not entered.add((at, unicode.name_key(name))) {
      fail row.mistake("{name} is on {course} twice; if they're two people, tell their names apart")
    }

    courses[at].runners.push(Runner {
      name,
      time: row.running_time(),
      punches: row.controls("punches"),
    })
  }

  courses
}

type Row { line: Int, cells: Map<Text, Text> }

// Returns these columns of each row, trimmed. Rows with nothing in them are left out.
fn rows(text: Str, columns: [Str]) -> List<Row> {
  var found = List<Row>()
  {
    var reader = csv.named_reader(text, ',')
    reader.rename_columns(name => unicode.name_key(name))
    for column in columns {
      if not reader.names.has(column) {
        fail Mistake { line: 1, message: "there's no {column} column" }
      }
    }

    while reader.next() {
      if reader.row.all(cell => cell.is_blank()) { continue }
      var cells = Map<Text, Text>()
      for column in columns {
        cells[column] = unicode.trim(reader.get(column) else panic("the header has this column"))
      }

      found.push(Row { line: reader.line, cells })
    }
  } catch csv.ParseError(e) {
    fail Mistake { line: e.line, message: "{e.kind.message()}" }
  }

  found
}

fn Row.mistake(self, message: Str) -> Mistake { Mistake { line: @line, message } }

fn Row.cell(self, column: Str) -> Str {
  @cells.get(column) else panic("`rows` was asked for this column")
}

fn Row.name(self, column: Str) -> Str {
  if @cell(column).is_empty() { fail @mistake("the {column} has no name") }
  @cell(column)
}

fn Row.time(self, column: Str) -> Seconds {
  times.parse(@cell(column)) else fail @mistake("the {column} \"{@cell(column)}\" isn't H:MM:SS")
}

fn Row.controls(self, column: Str) -> List<Control> {
  @cell(column).words().map(word => {
    word.parse_digits(10) else fail @mistake("\"{word}\" isn't a control's number")
  })
}

fn Row.running_time(self) -> Seconds? {
  if @cell("start").is_empty() and @cell("finish").is_empty() { return none }
  start = @time("start")
  if @cell("finish").is_empty() { return none }
  finish = @time("finish")
  if finish <= start {
    fail @mistake("the finish isn't after the start; after midnight, write 0:10:00 as 24:10:00")
  }

  finish - start
}
