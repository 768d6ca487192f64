import ./club_penalties { ClubPenalties }
import ./made_up { untimed }

fn course_with(runners: [Runner]) -> Course {
  Course { name: "Long", time_limit: 600, controls: [31, 32], runners: copy runners }
}

test "only those who finished with every control get a place" {
  late = Runner { name: "Late", time: 601, punches: untimed([31, 32]) }
  lost = Runner { name: "Lost", time: 100, punches: untimed([31]) }
  retired = Runner { name: "Retired", time: none, punches: untimed([31, 32]) }
  wanderer = Runner { name: "Wanderer", time: 500, punches: untimed([32, 31, 99, 32]) }
  results = for_course(course_with([late, lost, retired, wanderer]))

  expect results.placings == [
    Placing { place: 1, finisher: Finisher { runner: wanderer, time: 500, penalty: 0 } },
    Placing { place: 2, finisher: Finisher { runner: late, time: 601, penalty: 120 } },
  ]
  expect results.unplaced == [
    Unplaced { runner: lost, faults: [Fault { index: 1, control: 32, kind: :missing }] },
    Unplaced { runner: retired, faults: [] },
  ]
}

test "a course that nobody ran has empty results" {
  expect for_course(course_with([])) == Results { placings: [], unplaced: [] }
}

test "a rejected penalty leaves no results" {
  ClubPenalties.calculate.answer_next(:ok([-60]))
  course = course_with([Runner { name: "Ann", time: 700, punches: untimed([31, 32]) }])
  expect for_course(course) fails :rejected(700, -60, :negative)
}

test "each runner gets Go's own penalty, on any plausible scale" {
  ClubPenalties.calculate.answer_next(:ok([599, 0, 7]))
  placings = for_course(course_with([
    Runner { name: "Ann", time: 700, punches: untimed([31, 32]) },
    Runner { name: "Lost", time: 900, punches: untimed([31]) },
    Runner { name: "Bo", time: 500, punches: untimed([31, 32]) },
    Runner { name: "Cy", time: 601, punches: untimed([31, 32]) },
  ])).placings

  expect ClubPenalties.calculate.calls[0].args.times == [700, 500, 601]
  expect placings
      .map(placing => "{placing.finisher.runner.name} {placing.finisher.total()}")
      .join(", ")
    == "Bo 500, Cy 608, Ann 1299"
}
