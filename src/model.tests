// A slow, plain version of the whole sheet. Its ranking is the club's Go module's. It mustn't
// call any of the new program's code, or a mistake there would be in both.
import ./club_ranking { Card, Line, ClubRanking }
import ./event { Control, Course, Runner }

pub fn expected_sheet(courses: [Course]) -> Text {
  courses.map(course => heading(course) + "\n" + ranking(course) + not_placed(course)).join("\n\n")
}

pub fn heading(course: Course) -> Text {
  noun = if course.controls.size == 1 { "control" } else { "controls" }
  "{course.name}: {course.controls.size} {noun}, time limit {clock(course.time_limit)}\n"
}

pub fn club_lines(course: Course) -> List<Line> {
  cards = course.runners.map(runner => Card {
    name: runner.name,
    time: runner.time,
    codes: runner.punches.map(punch => punch.control),
  })

  ClubRanking.rank(course.controls, course.time_limit, cards)
}

fn ranking(course: Course) -> Text {
  lines = club_lines(course)
  if lines.is_empty() { return "Nobody completed this course.\n" }

  var rows: List<List<Text>> = [["Place", "Runner", "Time", "Penalty", "Total"]]
  for line in lines {
    mark = if lines.count(other => other.total == line.total) > 1 { "=" } else { "" }
    penalty: Text = if line.penalty == 0 { "" } else { "+{clock(line.penalty)}" }
    rows.push([
      "{mark}{line.place}",
      line.name,
      clock(line.total - line.penalty),
      penalty,
      clock(line.total),
    ])
  }

  var text = ""
  for row in rows {
    for column, cell in row {
      width = rows.map(other => other[column].char_count()).max() else panic("there's a header")
      gap = " ".repeat(width - cell.char_count())
      text += if column == 1 { "{cell}{gap}" } else { "{gap}{cell}" }
      text += if column == 4 { "\n" } else { "  " }
    }
  }

  text
}

fn not_placed(course: Course) -> Text {
  entries = course.runners.map(runner => entry(runner, course.controls)).join("")
  if entries.is_empty() { "" } else { "\nNot placed\n{entries}" }
}

// This is empty for a runner who gets a place.
fn entry(runner: Runner, controls: [Control]) -> Text {
  faults = fault_lines(controls, runner.punches.map(punch => punch.control))
  time = runner.time else return "  {runner.name} did not finish\n{faults}"
  if faults.is_empty() { "" } else { "  {runner.name} mispunched ({clock(time)})\n{faults}" }
}

fn fault_lines(controls: [Control], codes: [Control]) -> Text {
  if codes.is_empty() { return "    missing: every control\n" }

  var missing = List<Text>(), out_of_order = List<Text>()
  blamed = blamed_positions(controls, codes)
  for index in blamed {
    edit list = if is_missing(index, blamed, controls, codes) { missing } else { out_of_order }
    list.push("{controls[index]} ({ordinal(index + 1)})")
  }

  var text = ""
  if not missing.is_empty() { text += "    missing: {missing.join(", ")}\n" }
  if not out_of_order.is_empty() { text += "    out of order: {out_of_order.join(", ")}\n" }
  text
}

pub fn is_missing(index: Int, blamed: [Int], controls: [Control], codes: [Control]) -> Bool {
  control = controls[index]
  shortfall = controls.count(code => code == control) - codes.count(code => code == control)
  blamed.count(other => other > index and controls[other] == control) < shortfall
}

// Credits each control in turn with its next punch, unless that would cost more credits later.
pub fn blamed_positions(controls: [Control], codes: [Control]) -> List<Int> {
  var blamed = List<Int>(), used = 0, wanted = most_credits(controls, codes)
  for index, control in controls {
    if codes[used..].find_where(code => code == control) is some(at)
        and (at == 0 or 1 + most_credits(controls[index + 1..], codes[used + at + 1..]) == wanted) {
      used += at + 1
      wanted -= 1
    } else {
      blamed.push(index)
    }
  }

  blamed
}

fn most_credits(controls: [Control], codes: [Control]) -> Int {
  // `needed[n]` is the fewest punches that earn n credits from the controls so far.
  var needed: List<Int> = [0]
  for control in controls {
    for credits in reverse 0..needed.size {
      at = codes[needed[credits]..].find_where(code => code == control) else continue
      end = needed[credits] + at + 1
      if credits + 1 == needed.size { needed.push(end) }
      needed[credits + 1] = min(needed[credits + 1], end)
    }
  }

  needed.size - 1
}

fn ordinal(number: Int) -> Text {
  suffixes = ["th", "st", "nd", "rd"]
  suffix = if 11 <= number % 100 <= 13 { "th" } else { suffixes.get(number % 10) else "th" }
  "{number}{suffix}"
}

pub fn clock(seconds: Int) -> Text {
  "{seconds / 3600}:{seconds % 3600 / 600}{seconds % 600 / 60}:{seconds % 60 / 10}{seconds % 10}"
}
