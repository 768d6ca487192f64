import random
import ./made_up { left_over, made_up_event }
import ./punches { completes }

// The course is 31, 32, 33 and 34, and the start is at 1,000.
fn timing_of(card: [(Control, Seconds?)], time: Seconds? = 500, start: Seconds? = 1000) -> Timing {
  punches = card.map(((control, time_of_day)) => Punch(control, time_of_day))
  timing_on([31, 32, 33, 34], Runner { name: "Ann", start, time, punches })
}

test "times may equal the start, each other and the finish" {
  expect timing_of([(31, 1000), (32, 1200), (33, 1200), (34, 1500)]) == Timing {
    elapsed: [:time(0), :time(200), :time(200), :time(500), :time(500)],
    splits: [0, 200, 0, 300, 0],
    others: [],
  }
}

test "a time that's absent, outside the run or going back spoils the legs on both sides" {
  clock: Seconds? = each(none, 999, 1501, 1099)
  expect timing_of([(31, 1100), (32, clock), (33, 1300), (34, 1450)]) == Timing {
    elapsed: [:time(100), :unknown, :time(300), :time(450), :time(500)],
    splits: [100, none, none, 150, 50],
    others: [],
  }
}

test "a time is compared with the last one shown, however far above" {
  expect timing_of([(31, 1300), (33, 1100), (34, 1200)]).elapsed
    == [:time(300), :blamed(:missing), :unknown, :unknown, :time(500)]
}

test "a visit keeps its earliest punch, even if only a later one has a time" {
  timing = timing_of([(31, none), (31, 1100)])
  expect timing.elapsed[0] == :unknown
  expect timing.others == [Other { control: 31, elapsed: 100 }]
}

test "other punches needn't be in order of time, but have to be within the run" {
  others = timing_of([(31, 1300), (41, 1500), (42, 1000), (43, 999), (44, 1501), (45, none)]).others
  expect others.map(other => other.elapsed) == [500, 0, none, none, none]
}

test "without a finish no time is too late, and without a start none is known" {
  expect timing_of([(31, 9000)], time: none).splits == [8000, none, none, none, none]
  expect timing_of([(31, 9000)], time: none, start: none).elapsed[0] == :unknown
}

fn timing_on(controls: [Control], runner: Runner) -> Timing {
  for_runner(runner, controls, faults.find(controls, runner.codes()))
}

test "old punches at the front cost a runner who completed the course today none of their splits" {
  var tried = 0
  for seed in 0..200 {
    var rng = random.new(seed)
    for course in made_up_event(edit rng) {
      for runner in course.runners {
        start = runner.start else continue
        today = runner.punches.filter(punch => (punch.time_of_day() else start) >= start)
        if not completes(course.controls, today.map(punch => punch.control)) { continue }

        front = left_over(course, start, edit rng)
        cleared = timing_on(course.controls, runner)
        expect timing_on(course.controls, Runner { ..runner, punches: front + runner.punches })
          == Timing {
            ..cleared,
            others: front.map(punch => Other { control: punch.control, elapsed: none })
              + cleared.others,
          }

        tried += 1
      }
    }
  }

  expect tried >= 500
}
