// Why the faults are the best explanation. Everything here starts partway through a run, from the
// position `index` on the course and the position `at` among the punches.
part of faults

// The length of a longest common subsequence.
spec fn most(controls: [Control], codes: [Control], index: Int, at: Int) -> Int {
  decreases controls.size - index + codes.size - at
  claim result >= 0

  if not (0 <= index < controls.size and 0 <= at < codes.size) { return 0 }
  if codes[at] == controls[index] { return 1 + most(controls, codes, index + 1, at + 1) }
  max(most(controls, codes, index + 1, at), most(controls, codes, index, at + 1))
}

// The rows from `from` on are filled in, and every row ends in 0.
spec fn is_table(best: [List<u32>], controls: [Control], codes: [Control], from: Int) -> Bool {
  best.size == controls.size + 1
    and from >= 0
    and (every row in best { row.size == codes.size + 1 and row[codes.size] == 0 })
    and (every index in from..=controls.size {
      every at in 0..=codes.size { best[index][at] == most(controls, codes, index, at) }
    })
}

// What `uncredited` has yet to add.
spec fn walk(controls: [Control], codes: [Control], index: Int, at: Int) -> [Int] {
  decreases controls.size - index + codes.size - at

  if not (0 <= index < controls.size and 0 <= at <= codes.size) { return [] }
  if at < codes.size and codes[at] == controls[index] {
    walk(controls, codes, index + 1, at + 1)
  } else if at < codes.size
      and most(controls, codes, index, at + 1) == most(controls, codes, index, at) {
    walk(controls, codes, index, at + 1)
  } else {
    [index] + walk(controls, codes, index + 1, at)
  }
}

// `explains`, a step at a time.
spec fn fits(blamed: [Int], controls: [Control], codes: [Control], index: Int, at: Int) -> Bool {
  decreases controls.size - index + codes.size - at

  if not (0 <= index < controls.size and 0 <= at <= codes.size) { return blamed.size == 0 }
  if blamed.size > 0 and blamed[0] == index {
    return fits(blamed[1..], controls, codes, index + 1, at)
  }

  if at == codes.size { return false }
  fits(
    blamed,
    controls,
    codes,
    if codes[at] == controls[index] { index + 1 } else { index },
    at + 1,
  )
}

// Losing a control or a punch costs one credit at most, and never gains any.
proof fn most_steps_down(controls: [Control], codes: [Control], index: Int, at: Int) {
  require 0 <= index <= controls.size, 0 <= at <= codes.size
  decreases controls.size - index + codes.size - at
  claim 0 <= most(controls, codes, index, at) - most(controls, codes, index + 1, at) <= 1
  claim 0 <= most(controls, codes, index, at) - most(controls, codes, index, at + 1) <= 1

  if index < controls.size and at < codes.size {
    most_steps_down(controls, codes, index + 1, at)
    most_steps_down(controls, codes, index, at + 1)
  }
}

proof fn most_never_rises(controls: [Control], codes: [Control], index: Int, at: Int, later: Int) {
  require 0 <= index <= controls.size, 0 <= at <= later <= codes.size
  decreases later - at
  claim most(controls, codes, index, later) <= most(controls, codes, index, at)

  if at < later {
    most_steps_down(controls, codes, index, at)
    most_never_rises(controls, codes, index, at + 1, later)
  }
}

proof fn walk_is_short(controls: [Control], codes: [Control], index: Int, at: Int) {
  require 0 <= index <= controls.size, 0 <= at <= codes.size
  decreases controls.size - index + codes.size - at
  claim walk(controls, codes, index, at).size
    == controls.size - index - most(controls, codes, index, at)
  claim are_rising(walk(controls, codes, index, at), index, controls.size)

  if index < controls.size {
    walk_is_short(controls, codes, index + 1, at)
    if at < codes.size {
      walk_is_short(controls, codes, index, at + 1)
      walk_is_short(controls, codes, index + 1, at + 1)
    }
  }
}

// Having more punches to choose from does no harm.
proof fn fits_sooner(blamed: [Int], controls: [Control], codes: [Control], index: Int, at: Int) {
  require 0 <= index <= controls.size, 0 <= at < codes.size
  require are_rising(blamed, index, controls.size)
  claim if fits(blamed, controls, codes, index, at + 1) { fits(blamed, controls, codes, index, at) }

  fits_is_visited(blamed, controls, codes, index, at)
  visited_from_earlier(struck_off(controls, blamed, index), codes, at, at + 1)
}

proof fn walk_fits(controls: [Control], codes: [Control], index: Int, at: Int) {
  require 0 <= index <= controls.size, 0 <= at <= codes.size
  decreases controls.size - index + codes.size - at
  claim fits(walk(controls, codes, index, at), controls, codes, index, at)

  if index < controls.size {
    if at < codes.size and codes[at] == controls[index] {
      walk_fits(controls, codes, index + 1, at + 1)
      walk_is_short(controls, codes, index + 1, at + 1)
    } else if at < codes.size
        and most(controls, codes, index, at + 1) == most(controls, codes, index, at) {
      walk_fits(controls, codes, index, at + 1)
      walk_is_short(controls, codes, index, at + 1)
      fits_sooner(walk(controls, codes, index, at + 1), controls, codes, index, at)
    } else {
      walk_fits(controls, codes, index + 1, at)
    }
  }
}

proof fn none_is_shorter(
  blamed: [Int],
  controls: [Control],
  codes: [Control],
  index: Int,
  at: Int,
) {
  require 0 <= index <= controls.size, 0 <= at <= codes.size
  require fits(blamed, controls, codes, index, at)
  decreases controls.size - index + codes.size - at
  claim blamed.size >= controls.size - index - most(controls, codes, index, at)

  if index < controls.size {
    most_steps_down(controls, codes, index, at)
    if blamed.size > 0 and blamed[0] == index {
      none_is_shorter(blamed[1..], controls, codes, index + 1, at)
    } else if codes[at] == controls[index] {
      none_is_shorter(blamed, controls, codes, index + 1, at + 1)
    } else {
      none_is_shorter(blamed, controls, codes, index, at + 1)
    }
  }
}

// True if `a` is no later than the end of `b`, item by item.
spec fn is_no_later(a: [Int], b: [Int]) -> Bool {
  a.size <= b.size and every i in 0..a.size { a[i] <= b[i + b.size - a.size] }
}

// Follows the walk, which is at the punch `at`, beside another shortest explanation, which is at
// the punch `other_at`. The other never gets ahead in credits, since the walk only blames a control
// that no shortest explanation can credit.
proof fn none_is_later(
  other: [Int],
  controls: [Control],
  codes: [Control],
  index: Int,
  at: Int,
  other_at: Int,
) {
  require 0 <= index <= controls.size, 0 <= at <= codes.size, 0 <= other_at <= codes.size
  require fits(other, controls, codes, index, other_at)
  require other.size == controls.size - index - most(controls, codes, index, other_at)
  require most(controls, codes, index, other_at) >= most(controls, codes, index, at)
  decreases controls.size - index + 2 * codes.size - at - other_at
  claim is_no_later(other, walk(controls, codes, index, at))

  walk_is_short(controls, codes, index, at)
  if index < controls.size {
    most_steps_down(controls, codes, index, other_at)
    is_credited = at < codes.size and codes[at] == controls[index]
    next = if is_credited { at + 1 } else { at }
    if not is_credited
        and at < codes.size
        and most(controls, codes, index, at + 1) == most(controls, codes, index, at) {
      none_is_later(other, controls, codes, index, at + 1, other_at)
    } else if other.size > 0 and other[0] == index {
      none_is_shorter(other[1..], controls, codes, index + 1, other_at)
      none_is_later(other[1..], controls, codes, index + 1, next, other_at)
    } else if codes[other_at] != controls[index] {
      none_is_later(other, controls, codes, index, at, other_at + 1)
    } else {
      if other_at < at {
        most_never_rises(controls, codes, index + 1, other_at + 1, at)
      }

      if other_at > at { most_never_rises(controls, codes, index, at + 1, other_at) }
      none_is_later(other, controls, codes, index + 1, next, other_at + 1)
    }
  }
}

proof fn nothing_struck_off(controls: [Control], from: Int) {
  require 0 <= from <= controls.size
  decreases controls.size - from
  claim struck_off(controls, [], from) == controls[from..]

  if from < controls.size { nothing_struck_off(controls, from + 1) }
}

proof fn passed_blame_is_ignored(controls: [Control], blamed: [Int], from: Int) {
  require blamed.size > 0, blamed[0] < from
  decreases controls.size - from
  claim struck_off(controls, blamed, from) == struck_off(controls, blamed[1..], from)

  if from < controls.size { passed_blame_is_ignored(controls, blamed, from + 1) }
}

proof fn fits_is_visited(
  blamed: [Int],
  controls: [Control],
  codes: [Control],
  index: Int,
  at: Int,
) {
  require 0 <= index <= controls.size, 0 <= at <= codes.size
  require are_rising(blamed, index, controls.size)
  decreases controls.size - index + codes.size - at
  claim fits(blamed, controls, codes, index, at)
    == visited_in_order(struck_off(controls, blamed, index), codes[at..])

  left = struck_off(controls, blamed, index)
  first_punch_decides(left, codes[at..])
  if index < controls.size {
    if blamed.size > 0 and blamed[0] == index {
      // A blamed control drops out of both the course and the list.
      passed_blame_is_ignored(controls, blamed, index + 1)
      fits_is_visited(blamed[1..], controls, codes, index + 1, at)
    } else if at < codes.size {
      // Any other control is the first one left, so the next punch decides.
      prove not blamed.has(index)
        and left[1..] == struck_off(controls, blamed, index + 1)
        and codes[at..][1..] == codes[at + 1..]
      fits_is_visited(blamed, controls, codes, index + 1, at + 1)
      fits_is_visited(blamed, controls, codes, index, at + 1)
    }
  }
}

proof fn walk_is_best(controls: [Control], codes: [Control]) {
  claim is_best_explanation(walk(controls, codes, 0, 0), controls, codes)

  blamed = walk(controls, codes, 0, 0)
  walk_is_short(controls, codes, 0, 0)
  walk_fits(controls, codes, 0, 0)
  fits_is_visited(blamed, controls, codes, 0, 0)
  prove every other: [Int] {
    if explains(other, controls, codes) {
      blamed.size <= other.size and (blamed.size < other.size or is_no_later(other, blamed))
    }
  } by {
    // This carries `other` over to the form that the two inductions use.
    fits_is_visited(other, controls, codes, 0, 0)
    none_is_shorter(other, controls, codes, 0, 0)
    if other.size == blamed.size { none_is_later(other, controls, codes, 0, 0, 0) }
  }
}

spec fn times_blamed(blamed: [Int], controls: [Control], control: Control) -> Int {
  blamed.count(index => controls.get(index) == control)
}

proof fn count_struck_off(blamed: [Int], controls: [Control], control: Control, from: Int) {
  require 0 <= from <= controls.size, are_rising(blamed, from, controls.size)
  decreases controls.size - from
  claim struck_off(controls, blamed, from).count_of(control)
    == controls[from..].count_of(control) - times_blamed(blamed, controls, control)

  if from < controls.size {
    if blamed.size > 0 and blamed[0] == from {
      // The first blamed position is now behind us, so the rest of the list decides what's left.
      passed_blame_is_ignored(controls, blamed, from + 1)
      count_struck_off(blamed[1..], controls, control, from + 1)
    } else {
      count_struck_off(blamed, controls, control, from + 1)
    }
  }
}

// Each visit that isn't blamed has a punch of its own.
proof fn the_rest_are_punched(
  blamed: [Int],
  controls: [Control],
  codes: [Control],
  control: Control,
) {
  require explains(blamed, controls, codes)
  claim controls.count_of(control) - times_blamed(blamed, controls, control)
    <= codes.count_of(control)

  count_struck_off(blamed, controls, control, 0)
  every_visit_needs_a_punch(struck_off(controls, blamed, 0), codes, control)
}

pub proof fn all_are_credited(controls: [Control], from: Int) {
  require 0 <= from <= controls.size
  claim credited_from([], controls, from) == controls[from..]

  nothing_struck_off(controls, from)
}

pub proof fn clean_run_has_none(controls: [Control], codes: [Control]) {
  require visited_in_order(controls, codes)
  claim are_right([], controls, codes)

  nothing_struck_off(controls, 0)
  prove every control: Control { controls.count_of(control) <= codes.count_of(control) } by {
    every_visit_needs_a_punch(controls, codes, control)
  }
}
