// Reads an event from rows that a test writes out, under the usual headers.
import ./event { Course }
import ./input

pub fn with_course_header(rows: Str) -> Text { "course,limit,controls\n{rows}" }

pub fn event_from(course_rows: Str, runner_rows: Str = "") -> List<Course> {
  courses = input.read_courses(with_course_header(course_rows))
  input.read_runners("runner,course,start,finish,punches\n{runner_rows}", courses)
}

pub const two_courses = "Long,1:00:00,31 32 31\nShort,0:30:00,33"

pub fn on_two_courses(runner_rows: Str) -> List<Course> { event_from(two_courses, runner_rows) }
