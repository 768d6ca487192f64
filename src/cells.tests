import ./rows { Mistake }
import ./tidy_files { event_from, on_two_courses }

test "a run may go past midnight" {
  expect on_two_courses("Ann,Long,23:50:00,24:10:00,")[0].runners[0].time == 1200
}

test "a name that can't be seen is no name" {
  expect on_two_courses("\u{200b},Long,,,") fails Mistake {
    line: 2,
    message: "the runner has no name",
  }
}

test "a finish has to be after the start" {
  expect on_two_courses("Ann,Long,10:00:00,{each("10:00:00", "9:59:59")},") fails Mistake {
    line: 2,
    ..,
  }
}

test "a punch has to be a number" {
  word = each("x", "-31", "31.0", "99999999999999999999")
  expect on_two_courses("Ann,Long,,,31 {word}") fails Mistake { line: 2, .. }
}

test "a card may mix timed and plain punches, and they stay in its order" {
  expect on_two_courses("Ann,Long,,,32@24:00:01 31 031@9:04:10")[0].runners[0].punches
    == [Punch(32, 86401), Punch(31), Punch(31, 32650)]
}

test "a timed punch needs both a number and a time" {
  word = each(
    "@",
    "31@",
    "@10:04:10",
    "x@10:04:10",
    "-31@10:04:10",
    "31@10:04",
    "31@10:61:00",
    "31@100:00:00",
    "31@@10:04:10",
    "31@10:04:10@10:04:11",
  )

  expect on_two_courses("Ann,Long,,,31 {word} 32") fails Mistake {
    line: 2,
    message: "the punch \"{word}\" isn't NUMBER@H:MM:SS",
  }
}

test "a course's control can't have a time" {
  expect event_from("A,1:00:00,31@10:00:00 32") fails Mistake {
    line: 2,
    message: `"31@10:00:00" isn't a control's number`,
  }
}
