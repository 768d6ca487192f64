// Why the splits add up, and why visits that take the same punches show the same times.
part of splits

// With a split for every leg, those up to any row add up to that row's time.
proof fn splits_add_up(splits: [Seconds?], rows: [Elapsed], leg: Int) {
  require are_splits(splits, rows), 0 <= leg < rows.size
  decreases leg
  claim if splits.all(split => split is not none) {
    rows[leg] is :time(end) and splits[..leg + 1].sum(split => split else 0) == end
  }

  if leg > 0 { splits_add_up(splits, rows, leg - 1) }
}

proof fn same_rows(
  before: [Elapsed],
  after: [Elapsed],
  first: [Visit],
  second: [Visit],
  cleared: Runner,
  uncleared: Runner,
  front: Size,
  count: Int,
) {
  require has_old_front(uncleared, cleared, front)
  require are_elapsed(before, first, cleared), are_elapsed(after, second, uncleared)
  require are_shifted(first, second, front, count)
  decreases count
  claim after[..count] == before[..count]

  if count > 0 {
    same_rows(before, after, first, second, cleared, uncleared, front, count - 1)
  }
}

// What `for_runner` claims of a run with no faults.
spec fn follow_from(
  rows: [Elapsed],
  matched: [Visit],
  runner: Runner,
  controls: [Control],
) -> Bool {
  matched.size == controls.size
    and blame_only(matched, [])
    and take_preferred(matched, controls, runner.codes(), old_flags_of(runner), [])
    and are_elapsed(rows, matched, runner)
}

proof fn same_elapsed(
  before: [Elapsed],
  after: [Elapsed],
  cleared: Runner,
  uncleared: Runner,
  controls: [Control],
  front: Size,
) {
  require has_old_front(uncleared, cleared, front), completed_today(cleared, controls)
  require any first: [Visit] { follow_from(before, first, cleared, controls) }
  require any second: [Visit] { follow_from(after, second, uncleared, controls) }
  claim after == before

  prove every today: [Int] {
    every first: [Visit] {
      every second: [Visit] {
        if pick_in_order(today, controls, cleared.codes())
            and (every at in today { not is_before_start(cleared.punches[at], cleared) })
            and follow_from(before, first, cleared, controls)
            and follow_from(after, second, uncleared, controls) {
          after == before
        }
      }
    }
  } by {
    visits.old_front_is_passed_over(
      first,
      second,
      controls,
      uncleared.codes(),
      old_flags_of(uncleared),
      front,
      today,
      controls.size,
    )
    same_rows(before, after, first, second, cleared, uncleared, front, controls.size)
  }
}
