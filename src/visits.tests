fn matched(controls: [Control], punches: [Control]) -> Matching {
  match_up(controls, punches, faults.find(controls, punches))
}

test "a visit takes the earliest punch after the one last taken" {
  expect matched([31, 32, 31], [32, 31, 31, 32, 31, 31, 99])
    == Matching { visits: [:punched(1), :punched(3), :punched(4)], others: [0, 2, 5, 6] }
}

test "a blamed visit takes no punch, even if its control has one" {
  expect matched([31, 32, 33, 34], [31, 33, 32]) == Matching {
    visits: [:punched(0), :punched(2), :blamed(:out_of_order), :blamed(:missing)],
    others: [1],
  }
}

test "the blame goes to the same visit of a repeated control as on the sheet" {
  expect matched([31, 32, 31, 33], [32, 31, 33])
    == Matching { visits: [:blamed(:missing), :punched(0), :punched(1), :punched(2)], others: [] }
}

type FewCodes = Int where 31 <= it <= 34

test "on any card, each punch is used once" (course: List<FewCodes>, card: List<FewCodes>) {
  Matching { visits, others } =
    matched(course.map(code => Control(code)), card.map(code => Control(code)))
  taken = visits.filter_map(visit => if visit is :punched(at) { at } else { none })
  expect (taken + others).sorted() == List.filled_by(card.size, at => Size(at))
}
