// Compares the ranking with that of the club's real Go module, on made-up events.
import random
import ./event { Course }
import ./made_up { any_control, made_up_runner }
import ./model { club_lines }
import ./results { Results }

fn made_up_course(seed: Int) -> Course {
  var rng = random.new(seed)
  var course = Course {
    name: "Made up",
    time_limit: 1800 + rng.below(3600),
    controls: [],
    runners: [],
  }

  for _ in 0..=rng.below(12) { course.controls.push(any_control(edit rng)) }
  for number in 0..rng.below(60) {
    runner = made_up_runner("Runner {number}", course, edit rng)
    course.runners.push(runner)
  }

  course
}

fn lines_of(outcome: Results) -> List<Line> {
  outcome.placings.map(placing => Line {
    place: placing.place,
    name: placing.finisher.runner.name,
    penalty: placing.finisher.penalty,
    total: placing.finisher.total(),
  })
}

test "the ranking agrees with the club's on a made-up event" {
  course = made_up_course(each(0..1000))
  expect lines_of(results.for_course(course)) == club_lines(course)
}

test "the ranking agrees with the club's on any course at all" (course: Course) {
  expect lines_of(results.for_course(course)) == club_lines(course)
}

test "the made-up events have plenty of ties, penalties, detours and mispunches" {
  var runners = 0, tied = 0, penalized = 0, detoured = 0, missed = 0, misordered = 0
  for seed in 0..100 {
    course = made_up_course(seed)
    Results { placings, unplaced } = results.for_course(course)
    runners += course.runners.size
    tied += placings.count(a => placings.count(b => a.place == b.place) > 1)
    penalized += placings.count(placing => placing.finisher.penalty > 0)
    detoured += placings.count(placing => placing.finisher.runner.codes() != course.controls)
    missed += unplaced.count(entry => entry.faults.any(fault => fault.kind is :missing))
    misordered += unplaced.count(entry => entry.faults.any(fault => fault.kind is :out_of_order))
  }

  for count in [tied, penalized, detoured, missed, misordered] { expect count > runners / 12 }
}
