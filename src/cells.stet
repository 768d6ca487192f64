// Reads the names, times, controls and punches in a row's cells.
import ./event { Control, Punch, Runner, Seconds }
import ./names
import ./rows { Row }
import ./times

pub fn name_in(row: Row, column: Str) -> Str {
  if names.key(row.cell(column)).is_empty() { fail row.mistake("the {column} has no name") }
  row.cell(column)
}

pub fn time_in(row: Row, column: Str) -> Seconds {
  text = row.cell(column)
  times.parse(text) else fail row.mistake("the {column} \"{text}\" isn't H:MM:SS")
}

pub fn controls_in(row: Row) -> List<Control> {
  row.cell("controls").words().map(word => read_control(word, row))
}

pub fn runner_in(row: Row) -> Runner {
  var runner = Runner { name: name_in(row, "runner"), time: none, punches: [] }

  // A finish needs a start, so only a runner who didn't finish may leave the start empty.
  has_finish = not row.cell("finish").is_empty()
  if has_finish or not row.cell("start").is_empty() {
    start = time_in(row, "start")
    runner.start = start
    if has_finish { runner.time = running_time(start, row) }
  }

  runner.punches = row.cell("punches").words().map(word => read_punch(word, row))
  runner
}

fn running_time(start: Seconds, row: Row) -> Seconds {
  finish = time_in(row, "finish")
  if finish <= start {
    fail row.mistake("the finish isn't after the start; after midnight, write 0:10:00 as 24:10:00")
  }

  finish - start
}

fn read_control(word: Str, row: Row) -> Control {
  word.parse_digits(10) else fail row.mistake("\"{word}\" isn't a control's number")
}

// Reads 31 or 31@10:04:10.
fn read_punch(word: Str, row: Row) -> Punch {
  (code, some(clock)) = word.cut('@') else return Punch(read_control(word, row))
  (some(control), some(time_of_day)) = (code.parse_digits(10), times.parse(clock))
    else fail row.mistake("the punch \"{word}\" isn't NUMBER@H:MM:SS")
  Punch(control, time_of_day)
}
