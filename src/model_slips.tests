// A slow, plain version of the slips. Like the sheet's model, it mustn't call any of the new
// program's code.
import ./event { Control, Course, Punch, Runner }
import ./model { blamed_positions, clock, heading, is_missing, club_lines }

// `shown` is the Elapsed cell, and `seconds` is its time if it has one.
type Row { shown: Text, seconds: Int? = none }
type Card { runner: Runner, rows: List<Row>, others: List<Punch> }

pub fn expected_slips(courses: [Course]) -> Text {
  courses.map(course => course_slips(course)).join("\n\n")
}

fn course_slips(course: Course) -> Text {
  cards = course.runners.map(runner => card_of(runner, course.controls))
  lines = club_lines(course)
  var text = heading(course)
  for line in lines {
    card = cards.first_where(card => card.runner.name == line.name) else panic("they entered")
    mark = if lines.count(other => other.place == line.place) > 1 { "=" } else { "" }
    text += slip(card, "place {mark}{line.place}", cards, course.controls)
  }

  for card in cards {
    if lines.any(line => line.name == card.runner.name) { continue }
    outcome = if card.runner.time is none { "did not finish" } else { "mispunched" }
    text += slip(card, outcome, cards, course.controls)
  }

  text
}

fn card_of(runner: Runner, controls: [Control]) -> Card {
  codes = runner.punches.map(punch => punch.control)
  blamed = blamed_positions(controls, codes)
  var rows = List<Row>(), taken = List<Int>()
  for index, control in controls {
    if blamed.has(index) {
      is_absent = is_missing(index, blamed, controls, codes)
      rows.push(Row { shown: if is_absent { "missing" } else { "out of order" } })
      continue
    }

    var choices = List<Int>()
    for at in (taken.last() else -1) + 1..codes.size {
      if codes[at] == control { choices.push(at) }
    }

    at = choices.first_where(
      choice => not is_old(runner.punches[choice], runner)
        and has_later_visits(codes[choice + 1..], controls, index, blamed)
    ) else choices[0]
    taken.push(at)
    seconds = time_in_run(runner.punches[at], runner)
    goes_back = seconds is some(now) and rows.any(row => row.seconds is some(then) and now < then)
    rows.push(row_at(if goes_back { none } else { seconds }))
  }

  rows.push(row_at(runner.time))
  var others = copy runner.punches
  for at in reverse taken { _ = others.remove(at) }
  Card { runner, rows, others }
}

pub fn is_old(punch: Punch, runner: Runner) -> Bool {
  (some(time), some(start)) = (punch.time_of_day(), runner.start) else return false
  time < start
}

// True if `codes` has a punch, in order, for each visit after `index` that isn't blamed.
fn has_later_visits(codes: [Control], controls: [Control], index: Int, blamed: [Int]) -> Bool {
  var end = codes.size
  for later in reverse index + 1..controls.size {
    if blamed.has(later) { continue }
    end = codes[..end].find_last_where(code => code == controls[later]) else return false
  }

  true
}

fn row_at(seconds: Int?) -> Row {
  Row { shown: if seconds is some(time) { clock(time) } else { "-" }, seconds }
}

fn time_in_run(punch: Punch, runner: Runner) -> Int? {
  (time, start) = (try punch.time_of_day(), try runner.start)
  if time < start { return none }
  if runner.time is some(running) and time > start + running { return none }
  time - start
}

fn split_of(card: Card, leg: Int) -> Int? {
  (try card.rows[leg].seconds) - if leg == 0 { 0 } else { try card.rows[leg - 1].seconds }
}

fn slip(card: Card, outcome: Str, cards: [Card], controls: [Control]) -> Text {
  var text = "\n{card.runner.name}: {outcome}\n"
  if card.runner.punches.is_empty() { return text }

  var rows: List<List<Text>> = [["Leg", "Control", "Elapsed", "Split", "Rank", "Behind"]]
  for leg, row in card.rows {
    control: Text = if controls.get(leg) is some(code) { "{code}" } else { "finish" }
    var cells: List<Text> = ["{leg + 1}", control, row.shown, "", "", ""]
    if split_of(card, leg) is some(split) {
      rivals = cards.filter_map(other => split_of(other, leg))
      best = rivals.min() else panic("this runner has a split")
      mark = if rivals.count(other => other == split) > 1 { "=" } else { "" }
      cells[3] = clock(split)
      cells[4] = "{mark}{1 + rivals.count(other => other < split)}"
      if split != best { cells[5] = "+{clock(split - best)}" }
    }

    rows.push(cells)
  }

  widths = List.filled_by(6, column => rows.map(row => row[column].size).max() else 0)
  for row in rows {
    line = List.filled_by(6, column => row[column].pad_start(widths[column])).join("  ")
    text += "{line.trim_end()}\n"
  }

  for at, punch in card.others {
    text += if at == 0 { "Other punches: {punch.control}" } else { ", {punch.control}" }
    if time_in_run(punch, card.runner) is some(seconds) { text += " ({clock(seconds)})" }
  }

  if card.others.is_empty() { text } else { text + "\n" }
}
