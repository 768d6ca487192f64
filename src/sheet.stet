// Lays out one course's part of the results sheet.
import unicode
import ./event { Course }
import ./faults { Kind }
import ./names
import ./ranking { Placing, is_ranked }
import ./results { Results, Unplaced }
import ./times

pub fn format(course: Course, results: Results) -> Text {
  proved require is_ranked(results.placings)

  var text = "{heading(course)}\n"
  text += if results.placings.is_empty() {
    "Nobody completed this course.\n"
  } else {
    ranking_table(results.placings)
  }

  if not results.unplaced.is_empty() { text += "\nNot placed\n" }
  for entry in results.unplaced { text += explanation(entry) }
  text
}

pub fn heading(course: Course) -> Text {
  controls = course.controls.size.with_noun("control", "controls")
  "{names.printable(course.name)}: {controls}, time limit {times.format(course.time_limit)}\n"
}

fn ranking_table(placings: [Placing]) -> Text {
  proved require is_ranked(placings)

  var rows: List<List<Text>> = [["Place", "Runner", "Time", "Penalty", "Total"]]
  for at, Placing { finisher, .. } in placings {
    rows.push([
      place_at(placings, at),
      names.printable(finisher.runner.name),
      times.format(finisher.time),
      if finisher.penalty > 0 { "+{times.format(finisher.penalty)}" } else { "" },
      times.format(finisher.total()),
    ])
  }

  unicode.format_table(rows, [:right, :left, :right, :right, :right])
}

pub fn place_at(placings: [Placing], at: Size) -> Text {
  proved require is_ranked(placings)

  marked(placings[at].place, is_tied(placings, at))
}

pub fn marked(place: Int, is_shared: Bool) -> Text {
  if is_shared { "={place}" } else { "{place}" }
}

fn is_tied(placings: [Placing], at: Size) -> Bool {
  require at < placings.size
  proved require is_ranked(placings)
  claim result
    == any other in 0..placings.size { other != at and placings[other].place == placings[at].place }

  place = placings[at].place
  placings.get(at - 1)?.place == place or placings.get(at + 1)?.place == place
}

pub table label(kind: Kind) -> Str {
  :missing      => "missing"
  :out_of_order => "out of order"
}

fn explanation(entry: Unplaced) -> Text {
  outcome = if entry.runner.time is some(time) {
    "mispunched ({times.format(time)})"
  } else {
    "did not finish"
  }

  var text = "  {names.printable(entry.runner.name)} {outcome}\n"
  if entry.runner.punches.is_empty() { return text + "    missing: every control\n" }

  for kind in Kind.all {
    controls = entry.faults
      .filter(fault => fault.kind == kind)
      .map(fault => "{fault.control} ({ordinal(fault.index + 1)})")
    if not controls.is_empty() { text += "    {label(kind)}: {controls.join(", ")}\n" }
  }

  text
}

fn ordinal(number: Int) -> Text {
  suffix = match (number / 10 % 10, number % 10) {
    (1, _) => "th"
    (_, 1) => "st"
    (_, 2) => "nd"
    (_, 3) => "rd"
    else => "th"
  }

  "{number}{suffix}"
}
