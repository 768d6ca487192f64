// Explains a mispunch. The runner is credited with as many controls as they took in order, and each
// of the others is a fault.
import ./event { Control }
import ./punches { are_visits, completes, visited_in_order }

pub type Kind = missing | out_of_order

// `index` is the position on the course, which tells two visits to one control apart.
pub data Fault { index: Size, control: Control, kind: Kind }

// Returns the faults in course order.
pub fn find(controls: [Control], punches: [Control]) -> List<Fault> {
  claim result.is_empty() == visited_in_order(controls, punches)
  claim every fault in result { controls.get(fault.index) == fault.control }

  if completes(controls, punches) { return [] }
  skipped = uncredited(controls, punches)

  // A control is out of order if it has a punch that no other visit accounts for.
  var spare = Map<Control, Int>()
  for punch in punches { spare.increment(punch) }
  for control in controls { spare.get_or_insert(control, 0) -= 1 }
  for index in skipped { spare.increment(controls[index]) }

  var faults = List<Fault>()
  for index in skipped {
    control = controls[index]
    edit left = spare.get_or_insert(control, 0)
    faults.push(Fault { index, control, kind: if left > 0 { :out_of_order } else { :missing } })
    left -= 1
  }

  faults
}

// Returns the positions on the course that are outside a longest common subsequence. Given a choice
// it credits the earlier control, so the blame falls on one that was taken too soon.
fn uncredited(controls: [Control], punches: [Control]) -> List<Size> {
  claim if result.is_empty() { visited_in_order(controls, punches) }
  claim every index in result { index < controls.size }

  best = most_in_order(controls, punches)
  var skipped = List<Size>(), index = 0, at = 0
  spec var taken: [Int] = []
  while index < controls.size {
    invariant if skipped.is_empty() { are_visits(taken, controls[..index], punches[..at]) }

    if at < punches.size and punches[at] == controls[index] {
      spec taken = taken + [at]
      index += 1
      at += 1
    } else if at < punches.size and best[index][at + 1] == best[index][at] {
      at += 1
    } else {
      skipped.push(index)
      index += 1
    }
  }

  skipped
}

// In the result, `[index][at]` is how many of `controls[index..]` are in order in `punches[at..]`.
fn most_in_order(controls: [Control], punches: [Control]) -> List<List<u32>> {
  var best = List.filled(controls.size + 1, List.filled(punches.size + 1, u32(0)))
  for index, control in reverse controls {
    for at, punch in reverse punches {
      best[index][at] = if punch == control {
        best[index + 1][at + 1] + 1
      } else {
        max(best[index + 1][at], best[index][at + 1])
      }
    }
  }

  best
}
