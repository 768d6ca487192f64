// Decides whether a runner completed a course: its controls have to be a subsequence of the
// punches.
import ./event { Control }

// True if `visits` picks a punch for each control, and each comes after the one before it.
pub spec fn are_visits(visits: [Int], controls: [Control], punches: [Control]) -> Bool {
  visits.size == controls.size
    and (every i in 0..visits.size {
      0 <= visits[i] < punches.size and punches[visits[i]] == controls[i]
    })
    and (every i in 1..visits.size { visits[i - 1] < visits[i] })
}

pub spec fn visited_in_order(controls: [Control], punches: [Control]) -> Bool {
  any visits: [Int] { are_visits(visits, controls, punches) }
}

pub fn completes(controls: [Control], punches: [Control]) -> Bool {
  claim result == visited_in_order(controls, punches)

  var found = 0
  spec var taken: [Int] = []
  for at, punch in punches {
    invariant are_visits(taken, controls[..found], punches[..at])

    // Taking the first punch that fits is safe, since no other choice gets further.
    invariant every visits: [Int] {
      if are_visits(visits, controls, punches) and found < controls.size { visits[found] >= at }
    }

    if found < controls.size and punch == controls[found] {
      spec taken = taken + [at]
      found += 1
    }
  }

  found == controls.size
}

// An extra punch, of any control and at any point, never disqualifies a runner.
pub proof fn extra_punch_is_harmless(
  controls: [Control],
  before: [Control],
  extra: Control,
  after: [Control],
) {
  require visited_in_order(controls, before + after)
  claim visited_in_order(controls, before + [extra] + after)

  prove every visits: [Int] {
    if are_visits(visits, controls, before + after) {
      are_visits(
        visits.map(at => if at < before.size { at } else { at + 1 }),
        controls,
        before + [extra] + after,
      )
    }
  }
}

// One punch never counts for two visits to a control.
pub proof fn every_visit_needs_a_punch(controls: [Control], punches: [Control], control: Control) {
  require visited_in_order(controls, punches)
  claim punches.count_of(control) >= controls.count_of(control)

  prove every visits: [Int] {
    if are_visits(visits, controls, punches) {
      punches.count_of(control) >= controls.count_of(control)
    }
  } by {
    count_visits(visits, controls, punches, control)
  }
}

proof fn count_visits(visits: [Int], controls: [Control], punches: [Control], control: Control) {
  claim if are_visits(visits, controls, punches) {
    punches.count_of(control) >= controls.count_of(control)
  }

  if visits.size > 0 and are_visits(visits, controls, punches) {
    last = visits.size - 1
    count_visits(visits[..last], controls[..last], punches[..visits[last]], control)
  }
}

// The first punch can always be passed over.
pub proof fn earlier_punch_is_harmless(controls: [Control], punches: [Control]) {
  require punches.size > 0
  claim if visited_in_order(controls, punches[1..]) { visited_in_order(controls, punches) }

  prove every visits: [Int] {
    if are_visits(visits, controls, punches[1..]) {
      are_visits(visits.map(at => at + 1), controls, punches)
    }
  }
}

// So can any number of them.
pub proof fn earlier_punches_are_harmless(
  controls: [Control],
  punches: [Control],
  from: Int,
  later: Int,
) {
  require 0 <= from <= later <= punches.size
  decreases later - from
  claim if visited_in_order(controls, punches[later..]) {
    visited_in_order(controls, punches[from..])
  }

  if from < later {
    earlier_punches_are_harmless(controls, punches, from + 1, later)
    earlier_punch_is_harmless(controls, punches[from..])
  }
}

// Lets a proof follow a run one punch at a time.
pub proof fn first_punch_decides(controls: [Control], punches: [Control]) {
  claim visited_in_order(controls, punches)
    == if controls.size == 0 {
      true
    } else if punches.size == 0 {
      false
    } else {
      visited_in_order(controls[if punches[0] == controls[0] { 1 } else { 0 }..], punches[1..])
    }

  if controls.size > 0 and punches.size > 0 {
    done = if punches[0] == controls[0] { 1 } else { 0 }
    prove every visits: [Int] {
      if are_visits(visits, controls, punches) {
        are_visits(visits[done..].map(at => at - 1), controls[done..], punches[1..])
      }
    }

    prove every visits: [Int] {
      if are_visits(visits, controls[done..], punches[1..]) {
        are_visits(range_list(0, done) + visits.map(at => at + 1), controls, punches)
      }
    }
  }
}
