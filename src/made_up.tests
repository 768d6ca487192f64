// Makes up events with plenty of lost and confused runners, and writes them as the two files.
import random { Rng }
import ./event { Control, Course, Punch, Runner, Seconds, max_seconds }

pub fn untimed(codes: [Control]) -> List<Punch> { codes.map(control => Punch(control)) }

// With so few codes, most courses repeat a control, and a wrong punch is often on the course.
pub fn any_control(edit rng: Rng) -> Control { 31 + rng.below(6) }

type Blunder = skips | strays | wrong_flag | swaps | punches_twice | runs_backward | gives_up

fn commit(blunder: Blunder, edit codes: List<Control>, edit rng: Rng) {
  if codes.is_empty() { return }
  at = rng.below(codes.size)
  match blunder {
    :skips => _ = codes.remove(at)
    :strays => codes.insert(rng.below(codes.size + 1), any_control(edit rng))
    :wrong_flag => codes[at] = any_control(edit rng)
    :swaps => codes.swap(at, rng.below(codes.size))
    :punches_twice => codes.insert(at, codes[at])
    :runs_backward => codes[at..].reverse()
    :gives_up => codes.truncate(at)
  }
}

// These make many ties, and fall on each side of the limit and of a started minute.
const overruns = [-600, -599, -1, 0, 1, 59, 60, 61, 120, 121, 900]

pub fn made_up_runner(name: Str, course: Course, edit rng: Rng) -> Runner {
  var codes = copy course.controls
  for _ in 0..rng.below(4) {
    commit(Blunder.all[rng.below(Blunder.all.size)], edit codes, edit rng)
  }

  // Some notice, and go round again from partway.
  if rng.chance(0.2) {
    codes.extend(course.controls[rng.below(course.controls.size)..])
  }

  time = course.time_limit + overruns[rng.below(overruns.size)]
  start = rng.between(0, max_seconds - time)
  has_finished = not rng.chance(0.1)
  Runner {
    name,
    start: if has_finished or rng.chance(0.5) { start } else { none },
    time: if has_finished { time } else { none },
    punches: timed(codes, start, time, edit rng),
  }
}

// Most times rise by whole minutes, so that legs often tie. Some are left out, and some are from a
// wrong clock, often just at or past an end of the run.
pub fn timed(codes: [Control], start: Seconds, time: Seconds, edit rng: Rng) -> List<Punch> {
  var punches = List<Punch>(), now: Int = start
  trouble = [0.0, 0.1, 0.4][rng.below(3)]
  for control in codes {
    now += 60 * rng.below(2 + time / 60 / codes.size)
    wrong = [start - 1, start, now - 61, now + 600, start + time, start + time + 1]
    shown = if rng.chance(trouble) { wrong[rng.below(wrong.size)] } else { now }
    time_of_day = if rng.chance(trouble) { none } else { Seconds.of(shown) }
    punches.push(Punch(control, time_of_day))
  }

  punches
}

// Returns what an earlier run left on the card. That run was often on much the same course.
pub fn left_over(course: Course, start: Seconds, edit rng: Rng) -> List<Punch> {
  if start == 0 { return [] }

  var punches = List<Punch>()
  for control in made_up_runner("", course, edit rng).codes() {
    time_of_day = if rng.chance(0.2) { start - 1 } else { rng.below(start) }
    punches.push(Punch(control, time_of_day))
  }

  punches
}

// These need quoting, aren't ASCII, or look like another part of the sheet.
const names: List<Text> = ["Ann Berg", "Lee, Bo", "Cy \"Fox\" Wu", "Åsa Novák", "=2", "Not placed"]

// Has up to three courses of up to 30 controls. Runners on different courses often share a name.
pub fn made_up_event(edit rng: Rng) -> List<Course> {
  var courses = List<Course>()
  for name in ["Long", "Short, easy", "Öppen"].first_items(rng.between(1, 3)) {
    var course = Course {
      name: name,
      time_limit: rng.between(601, 7200),
      controls: [],
      runners: [],
    }

    codes = if rng.chance(0.5) { 6 } else { 200 }
    for _ in 0..rng.between(1, 30) { course.controls.push(31 + rng.below(codes)) }
    for number in 0..rng.below(20) {
      var runner = made_up_runner("{names[rng.below(names.size)]} {number}", course, edit rng)
      if rng.chance(0.05) { runner.punches.clear() }
      course.runners.push(runner)
    }

    courses.push(course)
  }

  courses
}

pub fn courses_csv(courses: [Course], edit rng: Rng) -> Text {
  var rows = List<List<Text>>()
  for course in courses {
    rows.push([course.name, clock(course.time_limit, edit rng), codes_of(course.controls), "80 m"])
  }

  untidy_csv(["course", "limit", "controls", "climb"], rows, edit rng)
}

// The courses are mixed together, but each one's runners stay in order.
pub fn runners_csv(courses: [Course], edit rng: Rng) -> Text {
  var turns = List<Int>()
  for at, course in courses { turns.grow_by(course.runners.size, at) }
  rng.shuffle(edit turns)

  var rows = List<List<Text>>()
  for turn, at in turns {
    runner = courses[at].runners[turns[..turn].count(earlier => earlier == at)]
    rows.push([
      runner.name,
      in_any_spelling(courses[at].name, edit rng),
      if runner.start is some(start) { clock(start, edit rng) } else { "" },
      if (runner.start, runner.time) is (some(start), some(time)) {
        clock(start + time, edit rng)
      } else {
        ""
      },
      card_of(runner.punches, edit rng),
      "OK Ravinen, Lund",
    ])
  }

  untidy_csv(["runner", "course", "start", "finish", "punches", "club"], rows, edit rng)
}

fn codes_of(controls: [Control]) -> Text { controls.map(control => "{control}").join(" ") }

fn card_of(punches: [Punch], edit rng: Rng) -> Text {
  var words = List<Text>()
  for punch in punches {
    suffix: Text = if punch.time_of_day() is some(time) { "@{clock(time, edit rng)}" } else { "" }
    words.push("{punch.control}{suffix}")
  }

  words.join(" ")
}

fn clock(seconds: Int, edit rng: Rng) -> Text {
  hours = (seconds / 3600).zero_pad(rng.between(1, 2))
  "{hours}:{(seconds % 3600 / 60).zero_pad(2)}:{(seconds % 60).zero_pad(2)}"
}

// Direction marks, a byte-order mark, joiners, a soft hyphen, a variation selector and a filler.
pub const invisible_marks = [
  "\u{200e}",
  "\u{200f}",
  "\u{61c}",
  "\u{202a}",
  "\u{2069}",
  "\u{feff}",
  "\u{200b}",
  "\u{200d}",
  "\u{2060}",
  "\u{ad}",
  "\u{fe0f}",
  "\u{3164}",
]

const spaces = [" ", "  ", "\t", "\u{a0}", "\u{202f}", "\u{3000}"]

// Returns another way to write what a reader would take for the same name.
pub fn respelled(name: Str, edit rng: Rng) -> Text {
  var text = ""
  for letter in " {name} ".chars {
    if rng.chance(0.1) { text += invisible_marks[rng.below(invisible_marks.size)] }
    if letter == ' ' { text += spaces[rng.below(spaces.size)] } else { text.push_char(letter) }
  }

  if rng.chance(0.3) { text.upper_ascii() } else { text }
}

// All of Unicode's white space, but for LF and CR, which a file can't have in a name.
const white_space = " \t\u{b}\u{c}\u{85}\u{a0}\u{1680}\u{2000}\u{2001}\u{2002}\u{2003}\u{2004}"
  + "\u{2005}\u{2006}\u{2007}\u{2008}\u{2009}\u{200a}\u{2028}\u{2029}\u{202f}\u{205f}\u{3000}"

// Makes each space a run of any white space. Some runs have an invisible mark inside them.
pub fn respaced(name: Str, edit rng: Rng) -> Text {
  (choices, marks) = (white_space.char_list(), ['\u{200e}', '\u{200b}', '\u{feff}', '\u{ad}'])
  var text = ""
  for letter in name.chars {
    if letter != ' ' {
      text.push_char(letter)
      continue
    }

    for at in 0..rng.between(1, 3) {
      if at > 0 and rng.chance(0.2) { text.push_char(marks[rng.below(marks.size)]) }
      text.push_char(choices[rng.below(choices.size)])
    }
  }

  text
}

fn in_any_spelling(name: Str, edit rng: Rng) -> Text {
  if rng.chance(0.3) { respelled(name, edit rng) } else { name }
}

// Takes each liberty that NOTES.md allows, at random.
fn untidy_csv(headings: [Str], rows: [List<Text>], edit rng: Rng) -> Text {
  var order = List.filled_by(headings.size, column => column)
  rng.shuffle(edit order)
  var header = List<Text>()
  for heading in headings { header.push(in_any_spelling(heading, edit rng)) }

  line_end = if rng.chance(0.5) { "\n" } else { "\r\n" }
  var text: Text = if rng.chance(0.2) { "\u{feff}" } else { "" }
  var lines = List<Text>()
  for at in 0..=rows.size {
    if rng.chance(0.1) { lines.push(" ,".repeat(rng.below(8))) }
    row = if at == 0 { header } else { rows[at - 1] }
    var cells = List<Text>()
    for column in order { cells.push(untidy_cell(row[column], edit rng)) }
    lines.push(cells.join(","))
  }

  text += lines.join(line_end)
  if rng.chance(0.5) { text += line_end }
  text
}

fn untidy_cell(contents: Str, edit rng: Rng) -> Text {
  cell: Text = if rng.chance(0.1) { " {contents}  " } else { contents }
  if cell.has(',') or cell.has('"') or rng.chance(0.1) {
    "\"{cell.replace("\"", "\"\"")}\""
  } else {
    cell
  }
}
