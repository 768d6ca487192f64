// Decides whether a runner completed a course: its controls have to be a subsequence of the
// punches. Only their `codes` matter, which are the controls that were punched, in card order.
import ./event { Control }

// True if these positions on the card pick a punch for each control, each after the one before.
pub spec fn pick_in_order(positions: [Int], controls: [Control], codes: [Control]) -> Bool {
  positions.size == controls.size
    and (every i in 0..positions.size {
      0 <= positions[i] < codes.size and codes[positions[i]] == controls[i]
    })
    and (every i in 1..positions.size { positions[i - 1] < positions[i] })
}

pub spec fn visited_in_order(controls: [Control], codes: [Control]) -> Bool {
  any positions: [Int] { pick_in_order(positions, controls, codes) }
}

pub fn completes(controls: [Control], codes: [Control]) -> Bool {
  claim result == visited_in_order(controls, codes)

  var found = 0
  spec var taken: [Int] = []
  for at, code in codes {
    invariant pick_in_order(taken, controls[..found], codes[..at])

    // Taking the first punch that fits is safe, since no other choice gets further.
    invariant every positions: [Int] {
      if pick_in_order(positions, controls, codes) and found < controls.size {
        positions[found] >= at
      }
    }

    if found < controls.size and code == controls[found] {
      spec taken = taken + [at]
      found += 1
    }
  }

  found == controls.size
}

// An extra punch, of any control and at any point, never disqualifies a runner.
pub proof fn extra_punch_is_harmless(
  controls: [Control],
  before: [Control],
  extra: Control,
  after: [Control],
) {
  require visited_in_order(controls, before + after)
  claim visited_in_order(controls, before + [extra] + after)

  prove every positions: [Int] {
    if pick_in_order(positions, controls, before + after) {
      pick_in_order(
        positions.map(at => if at < before.size { at } else { at + 1 }),
        controls,
        before + [extra] + after,
      )
    }
  }
}

// One punch never counts for two visits to a control.
pub proof fn every_visit_needs_a_punch(controls: [Control], codes: [Control], control: Control) {
  require visited_in_order(controls, codes)
  claim codes.count_of(control) >= controls.count_of(control)

  prove every positions: [Int] {
    if pick_in_order(positions, controls, codes) {
      codes.count_of(control) >= controls.count_of(control)
    }
  } by {
    count_picked(positions, controls, codes, control)
  }
}

proof fn count_picked(positions: [Int], controls: [Control], codes: [Control], control: Control) {
  claim if pick_in_order(positions, controls, codes) {
    codes.count_of(control) >= controls.count_of(control)
  }

  if positions.size > 0 and pick_in_order(positions, controls, codes) {
    last = positions.size - 1
    count_picked(positions[..last], controls[..last], codes[..positions[last]], control)
  }
}

// The first punch can always be passed over.
pub proof fn earlier_punch_is_harmless(controls: [Control], codes: [Control]) {
  require codes.size > 0
  claim if visited_in_order(controls, codes[1..]) { visited_in_order(controls, codes) }

  prove every positions: [Int] {
    if pick_in_order(positions, controls, codes[1..]) {
      pick_in_order(positions.map(at => at + 1), controls, codes)
    }
  }
}

// So can any number of them.
pub proof fn earlier_punches_are_harmless(
  controls: [Control],
  codes: [Control],
  from: Int,
  later: Int,
) {
  require 0 <= from <= later <= codes.size
  decreases later - from
  claim if visited_in_order(controls, codes[later..]) { visited_in_order(controls, codes[from..]) }

  if from < later {
    earlier_punches_are_harmless(controls, codes, from + 1, later)
    earlier_punch_is_harmless(controls, codes[from..])
  }
}

// Lets a proof follow a run one punch at a time.
pub proof fn first_punch_decides(controls: [Control], codes: [Control]) {
  claim visited_in_order(controls, codes)
    == if controls.size == 0 {
      true
    } else if codes.size == 0 {
      false
    } else {
      visited_in_order(controls[if codes[0] == controls[0] { 1 } else { 0 }..], codes[1..])
    }

  if controls.size > 0 and codes.size > 0 {
    done = if codes[0] == controls[0] { 1 } else { 0 }
    prove every positions: [Int] {
      if pick_in_order(positions, controls, codes) {
        pick_in_order(positions[done..].map(at => at - 1), controls[done..], codes[1..])
      }
    }

    prove every positions: [Int] {
      if pick_in_order(positions, controls[done..], codes[1..]) {
        pick_in_order(range_list(0, done) + positions.map(at => at + 1), controls, codes)
      }
    }
  }
}
