// Makes an event of the organizer's two files, by entering each runner on their course. README.md
// has the files' layout.
import ./cells { controls_in, name_in, runner_in, time_in }
import ./event { Course, Runner }
import ./names
import ./rows { Row }

// Returns the courses in the file's order, with no runners yet.
pub fn read_courses(text: Str) -> List<Course> {
  // Each row is one course.
  claim if succeeds {
    rows.read(text, ["course", "limit", "controls"]) returns course_rows
      and result.size == course_rows.size
      and every at in 0..result.size { result[at].name == course_rows[at].cell("course") }
  }

  var courses = List<Course>(), taken = Set<Text>()
  for row in rows.read(text, ["course", "limit", "controls"]) {
    name = name_in(row, "course")
    if not taken.add(names.key(name)) { fail row.mistake("there are two courses named {name}") }

    controls = controls_in(row)
    if controls.is_empty() { fail row.mistake("{name} has no controls") }
    courses.push(Course { name, time_limit: time_in(row, "limit"), controls, runners: [] })
  }

  courses
}

// Returns the courses with each runner added to theirs.
pub fn read_runners(text: Str, take courses: List<Course>) -> List<Course> {
  add_runners(rows.read(text, ["runner", "course", "start", "finish", "punches"]), courses)
}

fn add_runners(runner_rows: [Row], take courses: List<Course>) -> List<Course> {
  // Each row's runner is on the course that it names, and nobody else is added.
  claim if succeeds {
    every row in runner_rows {
      runner_in(row) returns runner and is_entered(runner, row.cell("course"), result)
    }
  }

  claim if succeeds {
    runner_count(result) == runner_count(old courses) + runner_rows.size
  }

  // A name is on a course only once, so a card that's read twice can't take two places.
  claim if succeeds { has_no_repeats(runner_rows) }

  // The courses keep their names, limits and controls.
  claim if succeeds { are_same_courses(result, old courses) }

  var positions = Map<Text, Int>(), entered = Set<(Int, Text)>()
  for at, course in courses { positions[names.key(course.name)] = at }

  for done, row in runner_rows {
    invariant every key, position in positions {
      0 <= position < courses.size and key == names.key(courses[position].name)
    }

    invariant runner_count(courses) == runner_count(old courses) + done
    invariant every earlier in runner_rows[..done] {
      runner_in(earlier) returns runner and is_entered(runner, earlier.cell("course"), courses)
    }

    invariant every i in 0..done {
      positions.get(names.key(runner_rows[i].cell("course"))) is some(position)
        and entered.has((position, names.key(runner_rows[i].cell("runner"))))
    }

    invariant has_no_repeats(runner_rows[..done])

    // Only the lists of runners change. Without this line, the proof needs a long search.
    invariant are_same_courses(courses, old courses)

    name = name_in(row, "runner")
    course = name_in(row, "course")
    at = positions.get(names.key(course)) else fail row.mistake("there's no course named {course}")

    // A card that was read twice would take two places, and push everyone behind it down.
    if not entered.add((at, names.key(name))) {
      fail row.mistake("{name} is on {course} twice; if they're two people, tell their names apart")
    }

    spec before = courses
    courses[at].runners.push(runner_in(row))
    prove every i in 0..courses.size {
      courses[i].name == before[i].name
        and every runner in before[i].runners { courses[i].runners.has(runner) }
    }

    prove if runner_in(row) returns runner { courses[at].runners.has(runner) }
  }

  courses
}

spec fn is_entered(runner: Runner, course_name: Str, courses: [Course]) -> Bool {
  any course in courses {
    names.key(course.name) == names.key(course_name) and course.runners.has(runner)
  }
}

spec fn has_no_repeats(runner_rows: [Row]) -> Bool {
  every j in 0..runner_rows.size {
    every i in 0..j {
      names.key(runner_rows[i].cell("course")) != names.key(runner_rows[j].cell("course"))
        or names.key(runner_rows[i].cell("runner")) != names.key(runner_rows[j].cell("runner"))
    }
  }
}

spec fn are_same_courses(a: [Course], b: [Course]) -> Bool {
  a.size == b.size and every i in 0..a.size {
    a[i].name == b[i].name and a[i].time_limit == b[i].time_limit and a[i].controls == b[i].controls
  }
}

spec fn runner_count(courses: [Course]) -> Int { courses.sum(course => course.runners.size) }
