// Works out one course's results: who gets a place and which, and what the others did wrong.
import ./club_penalties { ClubPenalties }
import ./event { Control, Course, Runner, Seconds }
import ./faults { Fault }
import ./penalties { are_plausible }
import ./punches { completes, visited_in_order }
import ./ranking { Finisher, Placing, is_ranked }

pub data Unplaced { runner: Runner, faults: List<Fault> }
pub data Results { placings: List<Placing>, unplaced: List<Unplaced> }

// Those who get a place, in the file's order.
spec fn qualifiers(course: Course) -> [Runner] {
  course.runners.filter(runner => earns_place(runner, course.controls))
}

spec fn times_of(runners: [Runner]) -> [Seconds] { runners.map(runner => runner.time else 0) }

// True if these are the runners, in any order, each with the penalty at their position in `answer`.
spec fn are_charged(finishers: [Finisher], runners: [Runner], answer: [Int]) -> Bool {
  answer.size == runners.size
    and is_permutation(
      finishers.map(finisher => (finisher.runner, Int(finisher.penalty))),
      range_list(0, runners.size).map(i => (runners[i], answer[i])),
    )
}

pub fn for_course(course: Course) -> Results {
  // Go is asked once, about the times of those who get a place.
  claim ClubPenalties.calculate.calls.size == 1
  claim before ClubPenalties.calculate(times, time_limit) {
    times == times_of(qualifiers(course)) and time_limit == course.time_limit
  }

  // There are results whenever Go gives a plausible answer, and only then.
  claim succeeds
    == any ClubPenalties.calculate returned :ok(answer) {
      are_plausible(answer, times_of(qualifiers(course)), course.time_limit)
    }

  // Each runner's penalty is the one that Go gave for them.
  claim if succeeds {
    any ClubPenalties.calculate returned :ok(answer) {
      are_charged(result.placings.map(placing => placing.finisher), qualifiers(course), answer)
    }
  }

  // Everyone appears once, with a place if they earned one and without if they didn't.
  claim if succeeds {
    is_permutation(result.placings.map(placing => placing.finisher.runner), qualifiers(course))
  }

  claim if succeeds {
    result.unplaced.map(entry => entry.runner)
      == course.runners.filter(runner => not earns_place(runner, course.controls))
  }

  claim if succeeds { is_ranked(result.placings) }

  // Whatever Go answers, the faster of two runners is ahead, and equal times share a place.
  claim if succeeds {
    every a in result.placings {
      every b in result.placings { (a.place < b.place) == (a.finisher.time < b.finisher.time) }
    }
  }

  claim if succeeds {
    every placing in result.placings { is_charged_fairly(placing.finisher, course.time_limit) }
  }

  // Everyone who mispunched is told of a fault, and nobody else is.
  claim if succeeds {
    every entry in result.unplaced {
      entry.faults.is_empty() == visited_in_order(course.controls, entry.runner.codes())
    }
  }

  // Their faults are the right ones for their own punches.
  claim if succeeds {
    every entry in result.unplaced {
      faults.are_right(entry.faults, course.controls, entry.runner.codes())
    }
  }

  // Those who tie are in the file's order.
  claim if succeeds {
    every j in 0..result.placings.size {
      every i in 0..j {
        (a, b) = (result.placings[i], result.placings[j])
        if a.place == b.place {
          appears_before(qualifiers(course), a.finisher.runner, b.finisher.runner)
        }
      }
    }
  }

  qualified = course.runners.filter(runner => earns_place(runner, course.controls))
  others = course.runners.filter(runner => not earns_place(runner, course.controls))
  finishers = with_penalties(qualified, course.time_limit)
  placings = ranking.rank(finishers)
  prove qualified == qualifiers(course)
  proof ranking.same_finishers(placings, finishers)
  proof ranking.places_follow_totals(placings)

  unplaced =
    others.map(runner => Unplaced { runner, faults: faults.find(course.controls, runner.codes()) })

  Results { placings, unplaced }
}

fn earns_place(runner: Runner, controls: [Control]) -> Bool {
  claim result == (runner.time is not none and visited_in_order(controls, runner.codes()))

  runner.time is not none and completes(controls, runner.codes())
}

spec fn is_charged_fairly(finisher: Finisher, time_limit: Seconds) -> Bool {
  finisher.runner.time == finisher.time
    and penalties.is_plausible(finisher.penalty, finisher.time, time_limit)
}

fn with_penalties(runners: [Runner], time_limit: Seconds) -> List<Finisher> {
  claim if succeeds { result.map(finisher => finisher.runner) == runners }
  claim if succeeds {
    any ClubPenalties.calculate returned :ok(answer) { are_charged(result, runners, answer) }
  }

  claim if succeeds {
    every finisher in result { is_charged_fairly(finisher, time_limit) }
  }

  claim if succeeds {
    every a in result {
      every b in result {
        if a.time <= b.time { a.penalty <= b.penalty }
      }
    }
  }

  times = runners.map(runner => runner.time else panic("only those who finished are charged"))
  charges = penalties.calculate(times, time_limit)
  List.filled_by(runners.size, i => Finisher {
    runner: runners[i],
    time: times[i],
    penalty: charges[i],
  })
}
