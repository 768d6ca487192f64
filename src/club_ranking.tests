// Compares the ranking with that of the club's real Go module, on made-up events.
import random
import ./event { Course }
import ./made_up { few_codes, made_up_course }
import ./model { club_lines }
import ./results { Results }

// A short course with many runners has plenty of finishers to rank.
fn crowded_course(seed: Int) -> Course {
  var rng = random.new(seed)
  made_up_course(
    "Made up",
    most_controls: 12,
    code_count: few_codes,
    most_runners: 59,
    rng: edit rng,
  )
}

fn lines_of(outcome: Results) -> List<Line> {
  outcome.placings.map(placing => Line {
    place: placing.place,
    name: placing.finisher.runner.name,
    penalty: placing.finisher.penalty,
    total: placing.finisher.total(),
  })
}

test "the ranking agrees with the club's on a made-up event" {
  course = crowded_course(each(0..1000))
  expect lines_of(results.for_course(course)) == club_lines(course)
}

test "the ranking agrees with the club's on any course at all" (course: Course) {
  expect lines_of(results.for_course(course)) == club_lines(course)
}

test "the made-up events have plenty of ties, penalties, detours and mispunches" {
  var runners = 0, tied = 0, penalized = 0, detoured = 0, missed = 0, misordered = 0
  for seed in 0..100 {
    course = crowded_course(seed)
    Results { placings, unplaced } = results.for_course(course)
    runners += course.runners.size
    tied += placings.count(a => placings.count(b => a.place == b.place) > 1)
    penalized += placings.count(placing => placing.finisher.penalty > 0)
    detoured += placings.count(placing => placing.finisher.runner.codes() != course.controls)
    missed += unplaced.count(entry => entry.faults.any(fault => fault.kind is :missing))
    misordered += unplaced.count(entry => entry.faults.any(fault => fault.kind is :out_of_order))
  }

  for count in [tied, penalized, detoured, missed, misordered] { expect count > runners / 12 }
}
