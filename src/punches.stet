// Decides whether a runner completed a course: its controls have to be a subsequence of the
// punches. Only their `codes` matter, which are the controls that were punched, in card order.
import ./event { Control }

part proofs/punches

// True if these positions on the card pick a punch for each control, each after the one before.
pub spec fn pick_in_order(positions: [Int], controls: [Control], codes: [Control]) -> Bool {
  positions.size == controls.size
    and (every i in 0..positions.size {
      0 <= positions[i] < codes.size and codes[positions[i]] == controls[i]
    })
    and (every i in 1..positions.size { positions[i - 1] < positions[i] })
}

pub spec fn visited_in_order(controls: [Control], codes: [Control]) -> Bool {
  any positions: [Int] { pick_in_order(positions, controls, codes) }
}

pub fn completes(controls: [Control], codes: [Control]) -> Bool {
  claim result == visited_in_order(controls, codes)

  var found = 0
  spec var taken: [Int] = []
  for at, code in codes {
    invariant pick_in_order(taken, controls[..found], codes[..at])

    // Taking the first punch that fits is safe, since no other choice gets further.
    invariant every positions: [Int] {
      if pick_in_order(positions, controls, codes) and found < controls.size {
        positions[found] >= at
      }
    }

    if found < controls.size and code == controls[found] {
      spec taken = taken + [at]
      found += 1
    }
  }

  found == controls.size
}

// Promise: an extra punch, of any control and at any point, never disqualifies a runner.
pub proof fn extra_punch_is_harmless(
  controls: [Control],
  before: [Control],
  extra: Control,
  after: [Control],
) {
  require visited_in_order(controls, before + after)
  claim visited_in_order(controls, before + [extra] + after)

  picks_move_past(controls, before, extra, after)
}

// Promise: one punch never counts for two visits to a control.
pub proof fn every_visit_needs_a_punch(controls: [Control], codes: [Control], control: Control) {
  require visited_in_order(controls, codes)
  claim codes.count_of(control) >= controls.count_of(control)

  prove every positions: [Int] {
    if pick_in_order(positions, controls, codes) {
      codes.count_of(control) >= controls.count_of(control)
    }
  } by {
    count_picked(positions, controls, codes, control)
  }
}
