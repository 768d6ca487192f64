// Steps for reasoning about `visited_in_order`, here and in other modules' proofs.
part of punches

// The punches that were picked still do, once those after the extra one are moved along.
proof fn picks_move_past(controls: [Control], before: [Control], extra: Control, after: [Control]) {
  claim every positions: [Int] {
    if pick_in_order(positions, controls, before + after) {
      pick_in_order(
        positions.map(at => if at < before.size { at } else { at + 1 }),
        controls,
        before + [extra] + after,
      )
    }
  }
}

proof fn count_picked(positions: [Int], controls: [Control], codes: [Control], control: Control) {
  claim if pick_in_order(positions, controls, codes) {
    codes.count_of(control) >= controls.count_of(control)
  }

  if positions.size > 0 and pick_in_order(positions, controls, codes) {
    last = positions.size - 1
    count_picked(positions[..last], controls[..last], codes[..positions[last]], control)
  }
}

// What the card completes from `later` on, it completes from any point before that.
pub proof fn visited_from_earlier(controls: [Control], codes: [Control], from: Int, later: Int) {
  require 0 <= from <= later <= codes.size
  claim if visited_in_order(controls, codes[later..]) { visited_in_order(controls, codes[from..]) }

  prove every positions: [Int] {
    if pick_in_order(positions, controls, codes[later..]) {
      pick_in_order(positions.map(at => at + later - from), controls, codes[from..])
    }
  }
}

// Lets a proof follow a run one punch at a time.
pub proof fn first_punch_decides(controls: [Control], codes: [Control]) {
  claim visited_in_order(controls, codes)
    == if controls.size == 0 {
      true
    } else if codes.size == 0 {
      false
    } else {
      visited_in_order(controls[if codes[0] == controls[0] { 1 } else { 0 }..], codes[1..])
    }

  if controls.size > 0 and codes.size > 0 {
    done = if codes[0] == controls[0] { 1 } else { 0 }
    prove every positions: [Int] {
      if pick_in_order(positions, controls, codes) {
        pick_in_order(positions[done..].map(at => at - 1), controls[done..], codes[1..])
      }
    }

    prove every positions: [Int] {
      if pick_in_order(positions, controls[done..], codes[1..]) {
        pick_in_order(range_list(0, done) + positions.map(at => at + 1), controls, codes)
      }
    }
  }
}
