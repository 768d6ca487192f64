// `old_at` has the positions of the old punches.
fn matched(controls: [Control], codes: [Control], old_at: [Int] = []) -> Matching {
  old_flags = List.filled_by(codes.size, at => old_at.has(at))
  match_up(controls, codes, old_flags, faults.find(controls, codes))
}

test "a visit takes the earliest punch after the one last taken" {
  expect matched([31, 32, 31], [32, 31, 31, 32, 31, 31, 99])
    == Matching { visits: [:punched(1), :punched(3), :punched(4)], others: [0, 2, 5, 6] }
}

test "a blamed visit takes no punch, even if its control has one" {
  expect matched([31, 32, 33, 34], [31, 33, 32]) == Matching {
    visits: [:punched(0), :punched(2), :blamed(:out_of_order), :blamed(:missing)],
    others: [1],
  }
}

test "the blame goes to the same visit of a repeated control as on the sheet" {
  expect matched([31, 32, 31, 33], [32, 31, 33])
    == Matching { visits: [:blamed(:missing), :punched(0), :punched(1), :punched(2)], others: [] }
}

test "a visit looks past old punches to today's earliest" {
  expect matched([31, 32], [31, 32, 31, 31, 32, 32], old_at: [0, 1, 4])
    == Matching { visits: [:punched(2), :punched(5)], others: [0, 1, 3, 4] }
}

test "a visit with no punch from today takes the earliest old one" {
  expect matched([31, 32], [31, 40, 31, 32, 32], old_at: [0, 1, 2, 3])
    == Matching { visits: [:punched(0), :punched(4)], others: [1, 2, 3] }
}

test "a visit keeps an old punch if today's would leave none for a later visit" {
  expect matched([31, 32, 33], [31, 32, 33, 31, 33], old_at: [0, 1, 2])
    == Matching { visits: [:punched(0), :punched(1), :punched(4)], others: [2, 3] }
  expect matched([31, 32, 31], [31, 32, 31], old_at: [0])
    == Matching { visits: [:punched(0), :punched(1), :punched(2)], others: [] }
}

test "a visit takes today's punch if each later one is blamed or still has an old punch" {
  expect matched([31, 32, 33], [31, 31, 32], old_at: [0, 2])
    == Matching { visits: [:punched(1), :punched(2), :blamed(:missing)], others: [0] }
}

type FewCodes = Int where 31 <= it <= 34

test "on any card, each punch is used once" (course: List<FewCodes>, card: List<FewCodes>) {
  Matching { visits, others } =
    matched(course.map(code => Control(code)), card.map(code => Control(code)))
  taken = visits.filter_map(visit => if visit is :punched(at) { at } else { none })
  expect (taken + others).sorted() == List.filled_by(card.size, at => Size(at))
}
