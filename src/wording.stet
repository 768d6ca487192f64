// The wording that the results sheet and the slips have in common.
import ./event { Course, Runner }
import ./faults { Kind }
import ./names
import ./ranking { Placing, is_ranked }
import ./times

pub fn heading(course: Course) -> Text {
  controls = course.controls.size.with_noun("control", "controls")
  "{names.printable(course.name)}: {controls}, time limit {times.format(course.time_limit)}\n"
}

pub fn place_at(placings: [Placing], at: Size) -> Text {
  proved require is_ranked(placings)

  with_tie_mark(placings[at].place, is_tied(placings, at))
}

pub fn with_tie_mark(place: Int, is_shared: Bool) -> Text {
  if is_shared { "={place}" } else { "{place}" }
}

fn is_tied(placings: [Placing], at: Size) -> Bool {
  require at < placings.size
  proved require is_ranked(placings)
  claim result
    == any other in 0..placings.size { other != at and placings[other].place == placings[at].place }

  place = placings[at].place
  placings.get(at - 1)?.place == place or placings.get(at + 1)?.place == place
}

pub table fault_label(kind: Kind) -> Str {
  :missing      => "missing"
  :out_of_order => "out of order"
}

// For a runner who has no place.
pub fn why_unplaced(runner: Runner) -> Str {
  if runner.time is none { "did not finish" } else { "mispunched" }
}
