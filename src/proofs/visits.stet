// Why old punches at the front of a card make no difference to a run that was completed today.
part of visits

// True if the first `count` visits have the same punches, once `front` more are put before them.
pub spec fn are_shifted(cleared: [Visit], uncleared: [Visit], front: Int, count: Int) -> Bool {
  0 <= count <= cleared.size and count <= uncleared.size and every i in 0..count {
    cleared[i] is :punched(at) and uncleared[i] is :punched(moved) and moved == at + front
  }
}

// Each of a course's visits in order can be taken, since the later ones complete the rest.
proof fn can_take_visit(today: [Int], controls: [Control], codes: [Control], index: Int) {
  require pick_in_order(today, controls, codes), 0 <= index < controls.size
  claim can_take(today[index], controls[index..], codes)

  prove pick_in_order(
    today[index + 1..].map(at => at - today[index] - 1),
    controls[index..][1..],
    codes[today[index] + 1..],
  )
}

// `today` is one way to complete the course without an old punch, on the card less its `front`.
pub proof fn old_front_is_passed_over(
  cleared: [Visit],
  uncleared: [Visit],
  controls: [Control],
  codes: [Control],
  old_flags: [Bool],
  front: Int,
  today: [Int],
  count: Int,
) {
  require 0 <= front <= codes.size, old_flags.size == codes.size
  require every i in 0..front { old_flags[i] }
  require pick_in_order(today, controls, codes[front..])
  require every at in today { not old_flags[front..][at] }
  require cleared.size == controls.size, blame_only(cleared, [])
  require uncleared.size == controls.size, blame_only(uncleared, [])
  require take_preferred(cleared, controls, codes[front..], old_flags[front..], [])
  require take_preferred(uncleared, controls, codes, old_flags, [])
  require 0 <= count <= controls.size
  decreases count
  claim are_shifted(cleared, uncleared, front, count)
  claim if count > 0 { after_last(cleared[..count]) <= today[count - 1] + 1 }

  if count > 0 {
    index = count - 1
    old_front_is_passed_over(cleared, uncleared, controls, codes, old_flags, front, today, index)
    faults.all_are_credited(controls, index)
    can_take_visit(today, controls, codes[front..], index)
  }
}
