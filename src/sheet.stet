// Lays out one course's part of the results sheet.
import unicode
import ./event { Course }
import ./faults { Kind }
import ./names
import ./ranking { Placing, is_ranked }
import ./results { Results, Unplaced }
import ./times
import ./wording

pub fn format(course: Course, results: Results) -> Text {
  proved require is_ranked(results.placings)

  var text = "{wording.heading(course)}\n"
  text += if results.placings.is_empty() {
    "Nobody completed this course.\n"
  } else {
    ranking_table(results.placings)
  }

  if not results.unplaced.is_empty() { text += "\nNot placed\n" }
  for entry in results.unplaced { text += explanation(entry) }
  text
}

fn ranking_table(placings: [Placing]) -> Text {
  proved require is_ranked(placings)

  var rows: List<List<Text>> = [["Place", "Runner", "Time", "Penalty", "Total"]]
  for at, Placing { finisher, .. } in placings {
    rows.push([
      wording.place_at(placings, at),
      names.printable(finisher.runner.name),
      times.format(finisher.time),
      if finisher.penalty > 0 { "+{times.format(finisher.penalty)}" } else { "" },
      times.format(finisher.total()),
    ])
  }

  unicode.format_table(rows, [:right, :left, :right, :right, :right])
}

fn explanation(entry: Unplaced) -> Text {
  var text = "  {names.printable(entry.runner.name)} {wording.why_unplaced(entry.runner)}"
  if entry.runner.time is some(time) { text += " ({times.format(time)})" }
  text += "\n"
  if entry.runner.punches.is_empty() { return text + "    missing: every control\n" }

  for kind in Kind.all {
    controls = entry.faults
      .filter(fault => fault.kind == kind)
      .map(fault => "{fault.control} ({ordinal(fault.index + 1)})")
    if not controls.is_empty() {
      text += "    {wording.fault_label(kind)}: {controls.join(", ")}\n"
    }
  }

  text
}

fn ordinal(number: Int) -> Text {
  suffix = match (number / 10 % 10, number % 10) {
    (1, _) => "th"
    (_, 1) => "st"
    (_, 2) => "nd"
    (_, 3) => "rd"
    else => "th"
  }

  "{number}{suffix}"
}
