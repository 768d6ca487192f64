// Why the faults are the best explanation. Everything here starts partway through a run, from the
// position `index` on the course and the position `at` among the punches.
part of faults

// The length of a longest common subsequence.
spec fn most(controls: [Control], punches: [Control], index: Int, at: Int) -> Int {
  decreases controls.size - index + punches.size - at
  claim result >= 0

  if not (0 <= index < controls.size and 0 <= at < punches.size) { return 0 }
  if punches[at] == controls[index] { return 1 + most(controls, punches, index + 1, at + 1) }
  max(most(controls, punches, index + 1, at), most(controls, punches, index, at + 1))
}

// The rows from `from` on are filled in, and every row ends in 0.
spec fn is_table(best: [List<u32>], controls: [Control], punches: [Control], from: Int) -> Bool {
  best.size == controls.size + 1
    and from >= 0
    and (every row in best { row.size == punches.size + 1 and row[punches.size] == 0 })
    and (every index in from..=controls.size {
      every at in 0..=punches.size { best[index][at] == most(controls, punches, index, at) }
    })
}

// What `uncredited` has yet to add.
spec fn walk(controls: [Control], punches: [Control], index: Int, at: Int) -> [Int] {
  decreases controls.size - index + punches.size - at

  if not (0 <= index < controls.size and 0 <= at <= punches.size) { return [] }
  if at < punches.size and punches[at] == controls[index] {
    walk(controls, punches, index + 1, at + 1)
  } else if at < punches.size
      and most(controls, punches, index, at + 1) == most(controls, punches, index, at) {
    walk(controls, punches, index, at + 1)
  } else {
    [index] + walk(controls, punches, index + 1, at)
  }
}

// `explains`, a step at a time.
spec fn fits(blamed: [Int], controls: [Control], punches: [Control], index: Int, at: Int) -> Bool {
  decreases controls.size - index + punches.size - at

  if not (0 <= index < controls.size and 0 <= at <= punches.size) { return blamed.size == 0 }
  if blamed.size > 0 and blamed[0] == index {
    return fits(blamed[1..], controls, punches, index + 1, at)
  }

  if at == punches.size { return false }
  fits(
    blamed,
    controls,
    punches,
    if punches[at] == controls[index] { index + 1 } else { index },
    at + 1,
  )
}

// Losing a control or a punch costs one credit at most, and never gains any.
proof fn most_steps_down(controls: [Control], punches: [Control], index: Int, at: Int) {
  require 0 <= index <= controls.size, 0 <= at <= punches.size
  decreases controls.size - index + punches.size - at
  claim 0 <= most(controls, punches, index, at) - most(controls, punches, index + 1, at) <= 1
  claim 0 <= most(controls, punches, index, at) - most(controls, punches, index, at + 1) <= 1

  if index < controls.size and at < punches.size {
    most_steps_down(controls, punches, index + 1, at)
    most_steps_down(controls, punches, index, at + 1)
  }
}

proof fn most_never_rises(
  controls: [Control],
  punches: [Control],
  index: Int,
  at: Int,
  later: Int,
) {
  require 0 <= index <= controls.size, 0 <= at <= later <= punches.size
  decreases later - at
  claim most(controls, punches, index, later) <= most(controls, punches, index, at)

  if at < later {
    most_steps_down(controls, punches, index, at)
    most_never_rises(controls, punches, index, at + 1, later)
  }
}

proof fn walk_is_short(controls: [Control], punches: [Control], index: Int, at: Int) {
  require 0 <= index <= controls.size, 0 <= at <= punches.size
  decreases controls.size - index + punches.size - at
  claim walk(controls, punches, index, at).size
    == controls.size - index - most(controls, punches, index, at)
  claim are_rising(walk(controls, punches, index, at), index, controls.size)

  if index < controls.size {
    walk_is_short(controls, punches, index + 1, at)
    if at < punches.size {
      walk_is_short(controls, punches, index, at + 1)
      walk_is_short(controls, punches, index + 1, at + 1)
    }
  }
}

// Having more punches to choose from does no harm.
proof fn fits_sooner(blamed: [Int], controls: [Control], punches: [Control], index: Int, at: Int) {
  require 0 <= index <= controls.size, 0 <= at < punches.size
  require are_rising(blamed, index, controls.size)
  claim if fits(blamed, controls, punches, index, at + 1) {
    fits(blamed, controls, punches, index, at)
  }

  fits_is_visited(blamed, controls, punches, index, at)
  earlier_punch_is_harmless(struck_off(controls, blamed, index), punches[at..])
}

proof fn walk_fits(controls: [Control], punches: [Control], index: Int, at: Int) {
  require 0 <= index <= controls.size, 0 <= at <= punches.size
  decreases controls.size - index + punches.size - at
  claim fits(walk(controls, punches, index, at), controls, punches, index, at)

  if index < controls.size {
    if at < punches.size and punches[at] == controls[index] {
      walk_fits(controls, punches, index + 1, at + 1)
      walk_is_short(controls, punches, index + 1, at + 1)
    } else if at < punches.size
        and most(controls, punches, index, at + 1) == most(controls, punches, index, at) {
      walk_fits(controls, punches, index, at + 1)
      walk_is_short(controls, punches, index, at + 1)
      fits_sooner(walk(controls, punches, index, at + 1), controls, punches, index, at)
    } else {
      walk_fits(controls, punches, index + 1, at)
    }
  }
}

proof fn none_is_shorter(
  blamed: [Int],
  controls: [Control],
  punches: [Control],
  index: Int,
  at: Int,
) {
  require 0 <= index <= controls.size, 0 <= at <= punches.size
  require fits(blamed, controls, punches, index, at)
  decreases controls.size - index + punches.size - at
  claim blamed.size >= controls.size - index - most(controls, punches, index, at)

  if index < controls.size {
    most_steps_down(controls, punches, index, at)
    if blamed.size > 0 and blamed[0] == index {
      none_is_shorter(blamed[1..], controls, punches, index + 1, at)
    } else if punches[at] == controls[index] {
      none_is_shorter(blamed, controls, punches, index + 1, at + 1)
    } else {
      none_is_shorter(blamed, controls, punches, index, at + 1)
    }
  }
}

// True if `a` is no later than the end of `b`, item by item.
spec fn is_no_later(a: [Int], b: [Int]) -> Bool {
  a.size <= b.size and every i in 0..a.size { a[i] <= b[i + b.size - a.size] }
}

// Follows the walk, which is at the punch `at`, beside another shortest explanation, which is at
// the punch `other_at`. The other never gets ahead in credits, since the walk only blames a control
// that no shortest explanation can credit.
proof fn none_is_later(
  other: [Int],
  controls: [Control],
  punches: [Control],
  index: Int,
  at: Int,
  other_at: Int,
) {
  require 0 <= index <= controls.size, 0 <= at <= punches.size, 0 <= other_at <= punches.size
  require fits(other, controls, punches, index, other_at)
  require other.size == controls.size - index - most(controls, punches, index, other_at)
  require most(controls, punches, index, other_at) >= most(controls, punches, index, at)
  decreases controls.size - index + 2 * punches.size - at - other_at
  claim is_no_later(other, walk(controls, punches, index, at))

  walk_is_short(controls, punches, index, at)
  if index < controls.size {
    most_steps_down(controls, punches, index, other_at)
    is_credited = at < punches.size and punches[at] == controls[index]
    next = if is_credited { at + 1 } else { at }
    if not is_credited
        and at < punches.size
        and most(controls, punches, index, at + 1) == most(controls, punches, index, at) {
      none_is_later(other, controls, punches, index, at + 1, other_at)
    } else if other.size > 0 and other[0] == index {
      none_is_shorter(other[1..], controls, punches, index + 1, other_at)
      none_is_later(other[1..], controls, punches, index + 1, next, other_at)
    } else if punches[other_at] != controls[index] {
      none_is_later(other, controls, punches, index, at, other_at + 1)
    } else {
      if other_at < at {
        most_never_rises(controls, punches, index + 1, other_at + 1, at)
      }

      if other_at > at { most_never_rises(controls, punches, index, at + 1, other_at) }
      none_is_later(other, controls, punches, index + 1, next, other_at + 1)
    }
  }
}

proof fn nothing_struck_off(controls: [Control], from: Int) {
  require 0 <= from <= controls.size
  decreases controls.size - from
  claim struck_off(controls, [], from) == controls[from..]

  if from < controls.size { nothing_struck_off(controls, from + 1) }
}

proof fn passed_blame_is_ignored(controls: [Control], blamed: [Int], from: Int) {
  require blamed.size > 0, blamed[0] < from
  decreases controls.size - from
  claim struck_off(controls, blamed, from) == struck_off(controls, blamed[1..], from)

  if from < controls.size { passed_blame_is_ignored(controls, blamed, from + 1) }
}

proof fn fits_is_visited(
  blamed: [Int],
  controls: [Control],
  punches: [Control],
  index: Int,
  at: Int,
) {
  require 0 <= index <= controls.size, 0 <= at <= punches.size
  require are_rising(blamed, index, controls.size)
  decreases controls.size - index + punches.size - at
  claim fits(blamed, controls, punches, index, at)
    == visited_in_order(struck_off(controls, blamed, index), punches[at..])

  left = struck_off(controls, blamed, index)
  first_punch_decides(left, punches[at..])
  if index < controls.size {
    if blamed.size > 0 and blamed[0] == index {
      // A blamed control drops out of both the course and the list.
      passed_blame_is_ignored(controls, blamed, index + 1)
      fits_is_visited(blamed[1..], controls, punches, index + 1, at)
    } else if at < punches.size {
      // Any other control is the first one left, so the next punch decides.
      prove not blamed.has(index)
        and left[1..] == struck_off(controls, blamed, index + 1)
        and punches[at..][1..] == punches[at + 1..]
      fits_is_visited(blamed, controls, punches, index + 1, at + 1)
      fits_is_visited(blamed, controls, punches, index, at + 1)
    }
  }
}

proof fn walk_is_best(controls: [Control], punches: [Control]) {
  claim is_best_explanation(walk(controls, punches, 0, 0), controls, punches)

  blamed = walk(controls, punches, 0, 0)
  walk_is_short(controls, punches, 0, 0)
  walk_fits(controls, punches, 0, 0)
  fits_is_visited(blamed, controls, punches, 0, 0)
  prove every other: [Int] {
    if explains(other, controls, punches) {
      blamed.size <= other.size and (blamed.size < other.size or is_no_later(other, blamed))
    }
  } by {
    // This carries `other` over to the form that the two inductions use.
    fits_is_visited(other, controls, punches, 0, 0)
    none_is_shorter(other, controls, punches, 0, 0)
    if other.size == blamed.size { none_is_later(other, controls, punches, 0, 0, 0) }
  }
}

spec fn times_blamed(blamed: [Int], controls: [Control], control: Control) -> Int {
  blamed.count(index => controls.get(index) == control)
}

proof fn count_struck_off(blamed: [Int], controls: [Control], control: Control, from: Int) {
  require 0 <= from <= controls.size, are_rising(blamed, from, controls.size)
  decreases controls.size - from
  claim struck_off(controls, blamed, from).count_of(control)
    == controls[from..].count_of(control) - times_blamed(blamed, controls, control)

  if from < controls.size {
    if blamed.size > 0 and blamed[0] == from {
      // The first blamed position is now behind us, so the rest of the list decides what's left.
      passed_blame_is_ignored(controls, blamed, from + 1)
      count_struck_off(blamed[1..], controls, control, from + 1)
    } else {
      count_struck_off(blamed, controls, control, from + 1)
    }
  }
}

// Each visit that isn't blamed has a punch of its own.
proof fn the_rest_are_punched(
  blamed: [Int],
  controls: [Control],
  punches: [Control],
  control: Control,
) {
  require explains(blamed, controls, punches)
  claim controls.count_of(control) - times_blamed(blamed, controls, control)
    <= punches.count_of(control)

  count_struck_off(blamed, controls, control, 0)
  every_visit_needs_a_punch(struck_off(controls, blamed, 0), punches, control)
}

pub proof fn all_are_credited(controls: [Control], from: Int) {
  require 0 <= from <= controls.size
  claim credited_from([], controls, from) == controls[from..]

  nothing_struck_off(controls, from)
}
