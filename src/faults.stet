// Explains a mispunch. The runner is credited with as many controls as they took in order, and each
// of the others is a fault.
import ./event { Control }
import ./punches {
  completes, every_visit_needs_a_punch, first_punch_decides, visited_from_earlier, visited_in_order,
}

part proofs/faults

pub type Kind = missing | out_of_order

// `index` is the position on the course, which tells two visits to one control apart.
pub data Fault { index: Size, control: Control, kind: Kind }

// The course from position `from` on, with the `blamed` positions struck off it.
spec fn struck_off(controls: [Control], blamed: [Int], from: Int) -> [Control] {
  decreases controls.size - from
  claim result.size <= max(controls.size - from, 0) and every control in result { control >= 0 }

  control = controls.get(from) else return []
  rest = struck_off(controls, blamed, from + 1)
  if blamed.has(from) { rest } else { [control] + rest }
}

// True if `blamed` lists positions on the course, in order, and the runner completed the rest of
// it.
spec fn explains(blamed: [Int], controls: [Control], codes: [Control]) -> Bool {
  are_rising(blamed, 0, controls.size) and visited_in_order(struck_off(controls, blamed, 0), codes)
}

spec fn are_rising(positions: [Int], from: Int, to: Int) -> Bool {
  (every position in positions { from <= position < to })
    and (every i in 0..positions.size {
      every j in i + 1..positions.size { positions[i] < positions[j] }
    })
}

// No explanation is shorter. Among those that are as short, this one blames the latest controls on
// the course, which are the ones that were taken too soon. Only one list can be all that.
spec fn is_best_explanation(blamed: [Int], controls: [Control], codes: [Control]) -> Bool {
  explains(blamed, controls, codes)
    and (every other: [Int] {
      if explains(other, controls, codes) {
        blamed.size < other.size
          or (blamed.size == other.size and every i in 0..other.size { other[i] <= blamed[i] })
      }
    })
}

// A control is called missing once for each punch that it's short of, so never if it has enough.
// Those are the last of its faults.
spec fn have_right_kinds(faults: [Fault], controls: [Control], codes: [Control]) -> Bool {
  (every control: Control {
    times_missing(faults, control) == max(controls.count_of(control) - codes.count_of(control), 0)
  }) and are_missing_last(faults)
}

spec fn times_missing(faults: [Fault], control: Control) -> Int {
  faults.count(fault => fault.control == control and fault.kind is :missing)
}

spec fn are_missing_last(faults: [Fault]) -> Bool {
  every i in 0..faults.size {
    every j in i..faults.size {
      if faults[i].control == faults[j].control and faults[i].kind is :missing {
        faults[j].kind is :missing
      }
    }
  }
}

pub spec fn are_right(faults: [Fault], controls: [Control], codes: [Control]) -> Bool {
  (every fault in faults { controls.get(fault.index) == fault.control })
    and is_best_explanation(faults.map(fault => Int(fault.index)), controls, codes)
    and have_right_kinds(faults, controls, codes)
}

// Returns the faults in course order.
pub fn find(controls: [Control], codes: [Control]) -> List<Fault> {
  claim result.is_empty() == visited_in_order(controls, codes)
  claim are_right(result, controls, codes)

  proof nothing_struck_off(controls, 0)
  if completes(controls, codes) {
    proof clean_run_has_none(controls, codes)
    return []
  }

  skipped = uncredited(controls, codes)
  prove every control: Control {
    controls.count_of(control) - times_blamed(skipped, controls, control) <= codes.count_of(control)
  } by {
    the_rest_are_punched(skipped, controls, codes, control)
  }

  // A control is out of order if it has a punch that no other visit accounts for.
  var spare = spare_punches(controls, codes, skipped), faults = List<Fault>()
  for done, index in skipped {
    invariant faults.map(fault => Int(fault.index)) == skipped[..done]
    invariant every code: Control {
      (spare.get(code) else 0)
        == codes.count_of(code)
          - controls.count_of(code)
          + times_blamed(skipped, controls, code)
          - times_blamed(skipped[..done], controls, code)
    }

    invariant every code: Control {
      times_missing(faults, code) == max(-(spare.get(code) else 0), 0)
    }

    invariant every fault in faults {
      fault.kind is :out_of_order or (spare.get(fault.control) else 0) < 0
    }

    invariant are_missing_last(faults)

    control = controls[index]
    edit left = spare.get_or_insert(control, 0)
    faults.push(Fault { index, control, kind: if left > 0 { :out_of_order } else { :missing } })
    left -= 1
  }

  prove faults.map(fault => Int(fault.index)) == skipped
  faults
}

// The course from position `from` on, without the visits that have a fault.
pub spec fn credited_from(faults: [Fault], controls: [Control], from: Int) -> [Control] {
  struck_off(controls, faults.map(fault => Int(fault.index)), from)
}

// Returns the controls of the visits that have no fault, in course order.
pub fn credited(faults: [Fault], controls: [Control]) -> List<Control> {
  claim result == credited_from(faults, controls, 0)

  var kept = List<Control>()
  for index, control in controls {
    invariant kept + credited_from(faults, controls, index) == credited_from(faults, controls, 0)

    if not faults.any(fault => fault.index == index) { kept.push(control) }
  }

  kept
}

// Counts each control's punches that aren't credited to a visit.
fn spare_punches(controls: [Control], codes: [Control], skipped: [Size]) -> Map<Control, Int> {
  claim every code: Control {
    (result.get(code) else 0)
      == codes.count_of(code) - controls.count_of(code) + times_blamed(skipped, controls, code)
  }

  var spare = Map<Control, Int>()
  for at, punched in codes {
    invariant every code: Control { (spare.get(code) else 0) == codes[..at].count_of(code) }

    spare.increment(punched)
  }

  for at, control in controls {
    invariant every code: Control {
      (spare.get(code) else 0) == codes.count_of(code) - controls[..at].count_of(code)
    }

    spare.get_or_insert(control, 0) -= 1
  }

  for at, index in skipped {
    invariant every code: Control {
      (spare.get(code) else 0)
        == codes.count_of(code)
          - controls.count_of(code)
          + times_blamed(skipped[..at], controls, code)
    }

    spare.increment(controls[index])
  }

  spare
}

// Returns the positions on the course that are outside a longest common subsequence. Given a choice
// it credits the earlier control, so the blame falls on one that was taken too soon.
fn uncredited(controls: [Control], codes: [Control]) -> List<Size> {
  claim if result.is_empty() { visited_in_order(controls, codes) }
  claim every index in result { index < controls.size }
  claim is_best_explanation(result, controls, codes)

  best = most_in_order(controls, codes)
  var skipped = List<Size>(), index = 0, at = 0
  while index < controls.size {
    invariant 0 <= index <= controls.size and 0 <= at <= codes.size
    invariant skipped + walk(controls, codes, index, at) == walk(controls, codes, 0, 0)

    if at < codes.size and codes[at] == controls[index] {
      index += 1
      at += 1
    } else if at < codes.size and best[index][at + 1] == best[index][at] {
      at += 1
    } else {
      skipped.push(index)
      index += 1
    }
  }

  // The loop is `walk`, about which the lemmas are proved.
  prove skipped == walk(controls, codes, 0, 0)
  proof walk_is_best(controls, codes)
  proof nothing_struck_off(controls, 0)
  skipped
}

// In the result, `[index][at]` is how many of `controls[index..]` are in order in `codes[at..]`.
fn most_in_order(controls: [Control], codes: [Control]) -> List<List<u32>> {
  claim is_table(result, controls, codes, 0)

  var best = List.filled(controls.size + 1, List.filled(codes.size + 1, u32(0)))
  for index, control in reverse controls {
    invariant is_table(best, controls, codes, index)

    for at, code in reverse codes {
      invariant every done in at..=codes.size {
        best[index][done] == most(controls, codes, index, done)
      }

      best[index][at] = if code == control {
        best[index + 1][at + 1] + 1
      } else {
        max(best[index + 1][at], best[index][at + 1])
      }
    }
  }

  best
}
