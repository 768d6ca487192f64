// Makes up events with plenty of lost and confused runners.
import random { Rng }
import ./event { Control, Course, Punch, Runner, Seconds, max_seconds }

pub fn untimed(codes: [Control]) -> List<Punch> { codes.map(control => Punch(control)) }

// With so few codes, most courses repeat a control, and a wrong punch is often on the course.
pub const few_codes = 6

fn any_control(edit rng: Rng) -> Control { 31 + rng.below(few_codes) }

type Blunder = skips | strays | wrong_flag | swaps | punches_twice | runs_backward | gives_up

fn commit(blunder: Blunder, edit codes: List<Control>, edit rng: Rng) {
  if codes.is_empty() { return }
  at = rng.below(codes.size)
  match blunder {
    :skips => _ = codes.remove(at)
    :strays => codes.insert(rng.below(codes.size + 1), any_control(edit rng))
    :wrong_flag => codes[at] = any_control(edit rng)
    :swaps => codes.swap(at, rng.below(codes.size))
    :punches_twice => codes.insert(at, codes[at])
    :runs_backward => codes[at..].reverse()
    :gives_up => codes.truncate(at)
  }
}

// These make many ties, and fall on each side of the limit and of a started minute.
const overruns = [-600, -599, -1, 0, 1, 59, 60, 61, 120, 121, 900]

fn made_up_runner(name: Str, course: Course, edit rng: Rng) -> Runner {
  var codes = copy course.controls
  for _ in 0..rng.below(4) {
    commit(Blunder.all[rng.below(Blunder.all.size)], edit codes, edit rng)
  }

  // Some notice, and go round again from partway.
  if rng.chance(0.2) {
    codes.extend(course.controls[rng.below(course.controls.size)..])
  }

  time = course.time_limit + overruns[rng.below(overruns.size)]
  start = rng.between(0, max_seconds - time)
  has_finished = not rng.chance(0.1)
  Runner {
    name,
    start: if has_finished or rng.chance(0.5) { start } else { none },
    time: if has_finished { time } else { none },
    punches: timed(codes, start, time, edit rng),
  }
}

// Most times rise by whole minutes, so that legs often tie. Some are left out, and some are from a
// wrong clock, often just at or past an end of the run.
pub fn timed(codes: [Control], start: Seconds, time: Seconds, edit rng: Rng) -> List<Punch> {
  var punches = List<Punch>(), now: Int = start
  trouble = [0.0, 0.1, 0.4][rng.below(3)]
  for control in codes {
    now += 60 * rng.below(2 + time / 60 / codes.size)
    wrong = [start - 1, start, now - 61, now + 600, start + time, start + time + 1]
    shown = if rng.chance(trouble) { wrong[rng.below(wrong.size)] } else { now }
    time_of_day = if rng.chance(trouble) { none } else { Seconds.of(shown) }
    punches.push(Punch(control, time_of_day))
  }

  punches
}

// Returns what an earlier run left on the card. That run was often on much the same course.
pub fn left_over(course: Course, start: Seconds, edit rng: Rng) -> List<Punch> {
  if start == 0 { return [] }

  var punches = List<Punch>()
  for control in made_up_runner("", course, edit rng).codes() {
    time_of_day = if rng.chance(0.2) { start - 1 } else { rng.below(start) }
    punches.push(Punch(control, time_of_day))
  }

  punches
}

// These need quoting, aren't ASCII, or look like another part of the sheet.
const names: List<Text> = ["Ann Berg", "Lee, Bo", "Cy \"Fox\" Wu", "Åsa Novák", "=2", "Not placed"]

// The controls are drawn from `code_count` different codes.
pub fn made_up_course(
  name: Str,
  most_controls: Int,
  code_count: Int,
  most_runners: Int,
  edit rng: Rng,
) -> Course {
  var course = Course { name, time_limit: rng.between(601, 7200), controls: [], runners: [] }
  for _ in 0..rng.between(1, most_controls) { course.controls.push(31 + rng.below(code_count)) }
  for number in 0..rng.between(0, most_runners) {
    var runner = made_up_runner("{names[rng.below(names.size)]} {number}", course, edit rng)
    if rng.chance(0.05) { runner.punches.clear() }
    course.runners.push(runner)
  }

  course
}

// Has up to three courses. Runners on different courses often share a name.
pub fn made_up_event(edit rng: Rng) -> List<Course> {
  var courses = List<Course>()
  for name in ["Long", "Short, easy", "Öppen"].first_items(rng.between(1, 3)) {
    code_count = if rng.chance(0.5) { few_codes } else { 200 }
    courses.push(
      made_up_course(
        name,
        most_controls: 30,
        code_count: code_count,
        most_runners: 19,
        rng: edit rng,
      )
    )
  }

  courses
}
