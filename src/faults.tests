fn missing(index: Size, control: Control) -> Fault { Fault { index, control, kind: :missing } }

fn misplaced(index: Size, control: Control) -> Fault {
  Fault { index, control, kind: :out_of_order }
}

test "a clean run has no faults" { expect find([31, 32], [32, 31, 99, 32]).is_empty() }

test "one missing control doesn't spoil those after it" {
  expect find([31, 32, 33, 34], [31, 99, 33, 34]) == [missing(1, 32)]
  expect find([31, 32], []) == [missing(0, 31), missing(1, 32)]
}

test "of two swapped controls, the one taken too soon is out of order" {
  expect find([31, 32, 33, 34], [31, 33, 32, 34]) == [misplaced(2, 33)]
}

test "a control that was left till last is the only fault" {
  expect find([31, 32, 33, 34], [32, 33, 34, 31]) == [misplaced(0, 31)]
}

test "a repeated control's fault names the visit" {
  expect find([31, 32, 31, 33], [31, 32, 33]) == [missing(2, 31)]
  expect find([31, 32, 31, 33], [32, 31, 33]) == [missing(0, 31)]
  expect find([31, 32, 31, 33], [31, 31, 32, 33]) == [misplaced(2, 31)]
}

test "one stray punch explains only one visit" {
  expect find([32, 33, 31, 34, 31], [31, 32, 33, 34]) == [misplaced(2, 31), missing(4, 31)]
}

// The next three don't rely on how the claims define the best explanation.
const long_course: List<Control> = List.filled_by(30, index => 31 + index)

test "on a long course, skipping a stretch is blamed on just those controls" {
  from = each(0..30)
  to = each(from + 1..=30)
  var codes = copy long_course
  codes.remove_range(from, to)
  expect find(long_course, codes)
    == List.filled_by(to - from, i => missing(from + i, 31 + from + i))
}

test "on a long course, a control that was taken too soon is the only fault" {
  index = each(1..30)
  var codes = copy long_course
  control = codes.remove(index)
  codes.insert(each(0..index), control)
  expect find(long_course, codes) == [misplaced(index, control)]
}

test "on a long course, a control that was put off past two others or more is the only fault" {
  index = each(0..28)
  var codes = copy long_course
  control = codes.remove(index)
  codes.insert(each(index + 2..30), control)
  expect find(long_course, codes) == [misplaced(index, control)]
}

// Every list of up to `size` codes from 1 to `highest`.
fn all_lists(size: Int, highest: Int) -> List<List<Control>> {
  var lists: List<List<Control>> = [[]]
  if size == 0 { return lists }
  for rest in all_lists(size - 1, highest) {
    for code in 1..=highest {
      var list = copy rest
      list.push(code)
      lists.push(list)
    }
  }

  lists
}

// Tries leaving out every combination of controls.
fn fewest_to_excuse(controls: [Control], codes: [Control]) -> Int {
  var fewest = controls.size
  for subset in 0..(1 << controls.size) {
    var kept = List<Control>()
    for index, control in controls {
      if ((subset >> index) & 1) == 1 { kept.push(control) }
    }

    if completes(kept, codes) { fewest = min(fewest, controls.size - kept.size) }
  }

  fewest
}

test "on every small course, the faults explain the punches and are as few as can be" {
  cards = all_lists(5, 4)  // No course has control 4.
  for controls in all_lists(4, 3) {
    for codes in cards {
      faults = find(controls, codes)
      var credited = copy controls
      for fault in reverse faults { _ = credited.remove(fault.index) }
      expect completes(credited, codes)
      expect faults.size == fewest_to_excuse(controls, codes)

      for code in 1..=3 {
        shortfall = controls.count(each => each == code) - codes.count(each => each == code)
        expect faults.count(fault => fault.control == code and fault.kind is :missing)
          == max(shortfall, 0)
      }
    }
  }
}
