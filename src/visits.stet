// Decides which of a runner's punches stands for each visit on the course.
must only panic explicitly

import ./event { Control }
import ./faults { Fault, Kind, can_finish, can_still_finish }

// `at` is a position on the card.
pub type Visit = punched(at: Size) | blamed(Kind)

// `others` has the positions of the punches that no visit took.
pub data Matching { visits: List<Visit>, others: List<Size> }

// The position just after the last punch that these visits took.
spec fn after_last(visits: [Visit]) -> Int {
  claim result >= 0

  last = visits.last() else return 0
  if last is :punched(at) { at + 1 } else { after_last(visits[..visits.size - 1]) }
}

// Each visit that has a punch has the earliest of its control after the punch last taken.
pub spec fn take_earliest(visits: [Visit], controls: [Control], punches: [Control]) -> Bool {
  every index, visit in visits {
    if visit is :punched(at) {
      after_last(visits[..index]) <= at < punches.size
        and controls.get(index) == punches[at]
        and every earlier in after_last(visits[..index])..at { punches[earlier] != punches[at] }
    }
  }
}

// The visits that are blamed are just those with a fault, and for that fault's reason.
pub spec fn blame_only(visits: [Visit], faults: [Fault]) -> Bool {
  (every fault in faults { visits.get(fault.index) == Visit.blamed(fault.kind) })
    and (every index, visit in visits {
      if visit is :blamed(_) {
        any fault in faults { fault.index == index }
      }
    })
}

// Each of a card's `size` punches is used once, for a visit or among the others.
pub spec fn use_each_once(visits: [Visit], others: [Size], size: Int) -> Bool {
  (every at: Size {
    visits.count_of(:punched(at)) + others.count_of(at) == if at < size { 1 } else { 0 }
  }) and others.is_sorted()
}

pub fn match_up(controls: [Control], punches: [Control], found: [Fault]) -> Matching {
  proved require faults.are_right(found, controls, punches)
  claim result.visits.size == controls.size
  claim blame_only(result.visits, found)
  claim take_earliest(result.visits, controls, punches)
  claim use_each_once(result.visits, result.others, punches.size)

  var visits = List<Visit>(), others = List<Size>(), at = 0
  for index, control in controls {
    invariant visits.size == index and at == after_last(visits) and at <= punches.size
    invariant every fault in found {
      if fault.index < index { visits[fault.index] == :blamed(fault.kind) }
    }

    invariant every i in 0..index {
      if visits[i] is :blamed(_) {
        any fault in found { fault.index == i }
      }
    }

    // Taking the earliest punch each time leaves enough for the visits that remain.
    invariant take_earliest(visits, controls, punches)
    invariant can_finish(found, controls, punches, index, at)
    invariant use_each_once(visits, others, at)

    if found.first_where(fault => fault.index == index) is some(fault) {
      visits.push(:blamed(fault.kind))
      continue
    }

    // The faults explain the punches, so there is one for this visit.
    while punches[at] != control {
      invariant can_finish(found, controls, punches, index, at)
      invariant every passed in after_last(visits)..at { punches.get(passed) != control }
      invariant use_each_once(visits, others, at)
      invariant every other in others { other < at }

      others.push(at)
      at += 1
      proof can_still_finish(found, controls, punches, index, at)
    }

    visits.push(:punched(at))
    at += 1
  }

  for rest in at..punches.size {
    invariant every other in others { other < rest }

    others.push(rest)
  }

  Matching { visits, others }
}
