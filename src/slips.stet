// Lays out one course's split slips.
import unicode
import ./event { Course, Runner }
import ./faults
import ./legs { Standing }
import ./names
import ./punches { visited_in_order }
import ./ranking { is_ranked }
import ./results { Results }
import ./splits { Elapsed, Other, Timing }
import ./times
import ./wording

type Slip { runner: Runner, outcome: Text, timing: Timing }

pub fn format(course: Course, results: Results) -> Text {
  proved require are_results_of(results, course)

  slips = in_sheet_order(course, results)
  by_leg = List.filled_by(
    course.controls.size + 1,
    leg => legs.compare(slips.map(slip => slip.timing.splits[leg])),
  )

  var text = wording.heading(course)
  for at, slip in slips {
    text += "\n{names.printable(slip.runner.name)}: {slip.outcome}\n"
    if slip.runner.punches.is_empty() { continue }
    text += legs_table(course, slip.timing.elapsed, by_leg.map(standings => standings[at]))
    text += other_punches(slip.timing.others)
  }

  text
}

// What the slips rely on, of all that `results.for_course` claims.
spec fn are_results_of(results: Results, course: Course) -> Bool {
  is_ranked(results.placings)
    and (every placing in results.placings {
      visited_in_order(course.controls, placing.finisher.runner.codes())
    })
    and (every entry in results.unplaced {
      faults.are_right(entry.faults, course.controls, entry.runner.codes())
    })
}

fn in_sheet_order(course: Course, results: Results) -> List<Slip> {
  proved require are_results_of(results, course)

  var slips = List<Slip>()
  for at, placing in results.placings {
    runner = placing.finisher.runner
    proof faults.clean_run_has_none(course.controls, runner.codes())
    slips.push(Slip {
      runner,
      outcome: "place {wording.place_at(results.placings, at)}",
      timing: splits.for_runner(runner, course.controls, []),
    })
  }

  for entry in results.unplaced {
    slips.push(Slip {
      runner: entry.runner,
      outcome: wording.why_unplaced(entry.runner),
      timing: splits.for_runner(entry.runner, course.controls, entry.faults),
    })
  }

  slips
}

fn legs_table(course: Course, elapsed: [Elapsed], standings: [Standing?]) -> Text {
  var rows: List<List<Text>> = [["Leg", "Control", "Elapsed", "Split", "Rank", "Behind"]]
  for leg, reading in elapsed {
    var row: List<Text> = [
      "{leg + 1}",
      if leg < course.controls.size { "{course.controls[leg]}" } else { "finish" },
      match reading {
        :time(seconds) => times.format(seconds)
        :unknown => "-"
        :blamed(kind) => wording.fault_label(kind)
      },
    ]

    if standings[leg] is some(standing) {
      row.push(times.format(standing.split))
      row.push(wording.with_tie_mark(standing.rank, standing.is_tied))
      if standing.behind > 0 { row.push("+{times.format(standing.behind)}") }
    }

    rows.push(row)
  }

  unicode.format_table(rows, [:right; 6])
}

fn other_punches(others: [Other]) -> Text {
  if others.is_empty() { return "" }

  listed = others.map(other => match other.elapsed {
    some(seconds) => "{other.control} ({times.format(seconds)})"
    none => "{other.control}"
  })

  "Other punches: {listed.join(", ")}\n"
}
