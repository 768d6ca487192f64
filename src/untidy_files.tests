// Writes an event as the two files, taking at random each liberty that the layout allows.
import random { Rng }
import ./disguises { respelled }
import ./event { Control, Course, Punch }

pub fn courses_csv(courses: [Course], edit rng: Rng) -> Text {
  var rows = List<List<Text>>()
  for course in courses {
    rows.push([course.name, clock(course.time_limit, edit rng), codes_of(course.controls), "80 m"])
  }

  untidy_csv(["course", "limit", "controls", "climb"], rows, edit rng)
}

// The courses are mixed together, but each one's runners stay in order.
pub fn runners_csv(courses: [Course], edit rng: Rng) -> Text {
  var turns = List<Int>()
  for at, course in courses { turns.grow_by(course.runners.size, at) }
  rng.shuffle(edit turns)

  var rows = List<List<Text>>()
  for turn, at in turns {
    runner = courses[at].runners[turns[..turn].count(earlier => earlier == at)]
    rows.push([
      runner.name,
      in_any_spelling(courses[at].name, edit rng),
      if runner.start is some(start) { clock(start, edit rng) } else { "" },
      if (runner.start, runner.time) is (some(start), some(time)) {
        clock(start + time, edit rng)
      } else {
        ""
      },
      card_of(runner.punches, edit rng),
      "OK Ravinen, Lund",
    ])
  }

  untidy_csv(["runner", "course", "start", "finish", "punches", "club"], rows, edit rng)
}

fn codes_of(controls: [Control]) -> Text { controls.map(control => "{control}").join(" ") }

fn card_of(punches: [Punch], edit rng: Rng) -> Text {
  var words = List<Text>()
  for punch in punches {
    suffix: Text = if punch.time_of_day() is some(time) { "@{clock(time, edit rng)}" } else { "" }
    words.push("{punch.control}{suffix}")
  }

  words.join(" ")
}

fn clock(seconds: Int, edit rng: Rng) -> Text {
  hours = (seconds / 3600).zero_pad(rng.between(1, 2))
  "{hours}:{(seconds % 3600 / 60).zero_pad(2)}:{(seconds % 60).zero_pad(2)}"
}

fn in_any_spelling(name: Str, edit rng: Rng) -> Text {
  if rng.chance(0.3) { respelled(name, edit rng) } else { name }
}

fn untidy_csv(headings: [Str], rows: [List<Text>], edit rng: Rng) -> Text {
  var order = List.filled_by(headings.size, column => column)
  rng.shuffle(edit order)
  var header = List<Text>()
  for heading in headings { header.push(in_any_spelling(heading, edit rng)) }

  line_end = if rng.chance(0.5) { "\n" } else { "\r\n" }
  var text: Text = if rng.chance(0.2) { "\u{feff}" } else { "" }
  var lines = List<Text>()
  for at in 0..=rows.size {
    if rng.chance(0.1) { lines.push(" ,".repeat(rng.below(8))) }
    row = if at == 0 { header } else { rows[at - 1] }
    var cells = List<Text>()
    for column in order { cells.push(untidy_cell(row[column], edit rng)) }
    lines.push(cells.join(","))
  }

  text += lines.join(line_end)
  if rng.chance(0.5) { text += line_end }
  text
}

fn untidy_cell(contents: Str, edit rng: Rng) -> Text {
  cell: Text = if rng.chance(0.1) { " {contents}  " } else { contents }
  if cell.has(',') or cell.has('"') or rng.chance(0.1) {
    "\"{cell.replace("\"", "\"\"")}\""
  } else {
    cell
  }
}
