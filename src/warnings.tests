import ./tidy_files { event_from }

// Takes Ann's start, finish and punches. The course is 31 32 33.
fn is_warned(run: Str) -> Bool {
  not for_course(event_from("A,1:00:00,31 32 33", "Ann,A,{run}")[0]).is_empty()
}

test "only a punch that's timed before the runner's start is old, wherever it is on the card" {
  expect is_warned("10:00:00,10:30:00,31@9:59:59 32 33")
  expect is_warned("10:00:00,10:30:00,31@10:05:00 32 33@9:10:00")
  expect not is_warned("10:00:00,10:30:00,31@10:00:00 32 33@11:00:00")
  expect not is_warned(",,31@9:00:00 32@9:05:00 33@9:10:00")
}

test "old punches that change no fault get no warning" {
  expect not is_warned("10:00:00,10:30:00,31@9:00:00 32@9:05:00 31 32 33")
  expect not is_warned("10:00:00,10:30:00,31@9:00:00 31 33")
  expect not is_warned("10:00:00,10:30:00,99@9:00:00")
}

test "old punches that only turn a missing visit into one that's out of order get a warning" {
  expect is_warned("10:00:00,{each("10:30:00", "")},33@9:00:00 31 32")
}

test "old punches that only move the blame get a warning" {
  expect is_warned("10:00:00,10:30:00,31@9:00:00 33 32 31")
}

test "a clock that's an hour slow gets a warning, and one that's an hour fast doesn't" {
  expect is_warned("10:00:00,10:20:00,31@9:04:00 32@10:08:00 33@11:12:00")
  expect not is_warned("10:00:00,10:20:00,31@10:04:00 32@10:08:00 33@11:12:00")
}
