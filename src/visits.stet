// Decides which of a runner's punches stands for each visit on the course.
must only panic explicitly

import ./event { Control }
import ./faults { Fault, Kind, credited_from }
import ./punches {
  completes, first_punch_decides, pick_in_order, visited_from_earlier, visited_in_order,
}

part proofs/visits

// `at` is a position on the card.
pub type Visit = punched(at: Size) | blamed(Kind)

// `others` has the positions of the punches that no visit took.
pub data Matching { visits: List<Visit>, others: List<Size> }

// The position just after the last punch that these visits took.
spec fn after_last(visits: [Visit]) -> Int {
  claim result >= 0

  last = visits.last() else return 0
  if last is :punched(at) { at + 1 } else { after_last(visits[..visits.size - 1]) }
}

// True if the punch `at` is of the first control in `left`, and those after it complete the rest.
spec fn can_take(at: Int, left: [Control], codes: [Control]) -> Bool {
  0 <= at < codes.size
    and left.size > 0
    and codes[at] == left[0]
    and visited_in_order(left[1..], codes[at + 1..])
}

// Of the punches from `from` on that the visit can take, `at` is today's earliest. If they're all
// old, it's the earliest of those.
spec fn is_preferred(
  at: Int,
  from: Int,
  left: [Control],
  codes: [Control],
  old_flags: [Bool],
) -> Bool {
  old_flags.size == codes.size
    and 0 <= from <= at
    and can_take(at, left, codes)
    and (every earlier in from..at {
      if codes[earlier] == codes[at] { old_flags[earlier] and not old_flags[at] }
    })
    and (every later in at..codes.size {
      if old_flags[at] and not old_flags[later] { not can_take(later, left, codes) }
    })
}

// Each visit that has a punch has the preferred one of its control after the punch last taken.
pub spec fn take_preferred(
  visits: [Visit],
  controls: [Control],
  codes: [Control],
  old_flags: [Bool],
  found: [Fault],
) -> Bool {
  every index, visit in visits {
    if visit is :punched(at) {
      is_preferred(
        at,
        after_last(visits[..index]),
        credited_from(found, controls, index),
        codes,
        old_flags,
      ) and controls.get(index) == codes[at]
    }
  }
}

// The visits that are blamed are just those with a fault, and for that fault's reason.
pub spec fn blame_only(visits: [Visit], faults: [Fault]) -> Bool {
  (every fault in faults { visits.get(fault.index) == Visit.blamed(fault.kind) })
    and (every index, visit in visits {
      if visit is :blamed(_) {
        any fault in faults { fault.index == index }
      }
    })
}

// Each of a card's `size` punches is used once, for a visit or among the others.
pub spec fn use_each_once(visits: [Visit], others: [Size], size: Int) -> Bool {
  (every at: Size {
    visits.count_of(:punched(at)) + others.count_of(at) == if at < size { 1 } else { 0 }
  }) and others.is_sorted()
}

// `old_flags` says which of the punches were made before the runner's start.
pub fn match_up(
  controls: [Control],
  codes: [Control],
  old_flags: [Bool],
  found: [Fault],
) -> Matching {
  proved require old_flags.size == codes.size, faults.are_right(found, controls, codes)
  claim result.visits.size == controls.size
  claim blame_only(result.visits, found)
  claim take_preferred(result.visits, controls, codes, old_flags, found)
  claim use_each_once(result.visits, result.others, codes.size)

  credited = faults.credited(found, controls)
  var visits = List<Visit>(), others = List<Size>(), at = 0, done = 0
  for index in 0..controls.size {
    invariant visits.size == index and at == after_last(visits) and at <= codes.size
    invariant every fault in found {
      if fault.index < index { visits[fault.index] == :blamed(fault.kind) }
    }

    invariant every i in 0..index {
      if visits[i] is :blamed(_) {
        any fault in found { fault.index == i }
      }
    }

    invariant 0 <= done <= credited.size
      and credited[done..] == credited_from(found, controls, index)

    // Each choice leaves enough punches for the visits that remain.
    invariant visited_in_order(credited[done..], codes[at..])
    invariant take_preferred(visits, controls, codes, old_flags, found)

    // Each punch before `at` has been used once.
    invariant use_each_once(visits, others, at)

    if found.first_where(fault => fault.index == index) is some(fault) {
      visits.push(:blamed(fault.kind))
      continue
    }

    chosen = choose(credited[done..], codes, old_flags, at)
    for passed in at..chosen {
      invariant use_each_once(visits, others, passed)

      others.push(passed)
    }

    visits.push(:punched(chosen))
    at = chosen + 1
    done += 1
  }

  for rest in at..codes.size {
    invariant every other in others { other < rest }

    others.push(rest)
  }

  Matching { visits, others }
}

// Returns the punch, from `from` on, for the first of the visits that are `left`.
fn choose(left: [Control], codes: [Control], old_flags: [Bool], from: Size) -> Size {
  proved require old_flags.size == codes.size, left.size > 0, from <= codes.size
  proved require visited_in_order(left, codes[from..])
  claim is_preferred(result, from, left, codes, old_flags)

  var earliest = from
  while codes[earliest] != left[0] {
    proof first_punch_decides(left, codes[earliest..])
    earliest += 1
  }

  proof first_punch_decides(left, codes[earliest..])
  if not old_flags[earliest] { return earliest }

  for at in earliest..codes.size {
    if codes[at] == left[0] and not old_flags[at] {
      // If this one is too late, so is any after it.
      prove every later in at..codes.size {
        if can_take(later, left, codes) { can_take(at, left, codes) }
      } by {
        visited_from_earlier(left[1..], codes, at + 1, later + 1)
      }

      // The sheet counts old punches too, and the slip can't blame a visit that the sheet doesn't.
      // So today's punch is only taken if it leaves one for each later visit.
      return if completes(left[1..], codes[at + 1..]) { at } else { earliest }
    }
  }

  earliest
}
