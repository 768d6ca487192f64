// Works out when a runner reached each control, and how long each leg took.
must only panic explicitly

import ./event { Control, Punch, Runner, Seconds, is_before_start }
import ./faults { Fault, Kind }
import ./punches { pick_in_order }
import ./visits { Visit, are_shifted, blame_only, take_preferred, use_each_once }

part proofs/splits

pub type Elapsed = time(Seconds) | unknown | blamed(Kind)

// A punch that no visit took.
pub data Other { control: Control, elapsed: Seconds? }

// `elapsed` and `splits` have an item for each visit on the course, and then one for the finish.
pub data Timing { elapsed: List<Elapsed>, splits: List<Seconds?>, others: List<Other> }

pub fn for_runner(runner: Runner, controls: [Control], found: [Fault]) -> Timing {
  proved require faults.are_right(found, controls, runner.codes())
  claim result.elapsed.size == controls.size + 1

  // It all follows from one matching of the visits with the punches, which blames just these
  // faults.
  claim any matched: [Visit] {
    any rest: [Size] {
      blame_only(matched, found)
        and take_preferred(matched, controls, runner.codes(), old_flags_of(runner), found)
        and use_each_once(matched, rest, runner.punches.size)
        and are_elapsed(result.elapsed, matched, runner)
        and are_others(result.others, rest, runner)
    }
  }

  claim are_splits(result.splits, result.elapsed)

  // Times never go back, so no split is negative, and a full set adds up to the running time.
  claim never_go_back(result.elapsed)
  claim if result.splits.all(split => split is not none) {
    runner.time is some(time) and result.splits.sum(split => split else 0) == time
  }

  matching = visits.match_up(controls, runner.codes(), old_flags_of(runner), found)
  elapsed = elapsed_times(matching.visits, runner)
  others = matching.others.map(at => Other {
    control: runner.punches[at].control,
    elapsed: since_start(runner.punches[at], runner),
  })

  splits = differences(elapsed)
  proof splits_add_up(splits, elapsed, controls.size)
  Timing { elapsed, splits, others }
}

// Has a flag for each punch on the card.
fn old_flags_of(runner: Runner) -> List<Bool> {
  claim result == runner.punches.map(punch => is_before_start(punch, runner))

  runner.punches.map(punch => runner.is_old(punch))
}

// Returns none unless the punch's time is known to be within the run.
fn since_start(punch: Punch, runner: Runner) -> Seconds? {
  claim (result is not none)
    == (punch.time_of_day() is some(clock)
      and runner.start is some(start)
      and start <= clock
      and (if runner.time is some(time) { clock <= start + time }))
  claim if result is some(seconds) {
    runner.start is some(start) and punch.time_of_day() is some(clock) and start + seconds == clock
  }

  seconds = (try punch.time_of_day()) - (try runner.start)
  if seconds < 0 or (runner.time is some(time) and seconds > time) { none } else { seconds }
}

fn elapsed_times(matched: [Visit], runner: Runner) -> List<Elapsed> {
  proved require every visit in matched {
    if visit is :punched(at) { at < runner.punches.size }
  }

  claim are_elapsed(result, matched, runner)
  claim never_go_back(result)

  var rows = List<Elapsed>(), latest = 0
  for done, visit in matched {
    invariant rows.size == done and latest == last_shown(rows) and latest >= 0

    // This is why the finish is never earlier than a row above it.
    invariant if runner.time is some(time) { latest <= time }

    match visit {
      :blamed(kind) => rows.push(:blamed(kind))
      :punched(at) => {
        if since_start(runner.punches[at], runner) is some(seconds) and seconds >= latest {
          rows.push(:time(seconds))
          latest = seconds
        } else {
          rows.push(:unknown)
        }
      }
    }
  }

  rows.push(if runner.time is some(time) { :time(time) } else { :unknown })
  rows
}

fn differences(rows: [Elapsed]) -> List<Seconds?> {
  proved require never_go_back(rows)
  claim are_splits(result, rows)

  List.filled_by(rows.size, leg => {
    above: Elapsed = if leg == 0 { :time(0) } else { rows[leg - 1] }
    if (above, rows[leg]) is (:time(begin), :time(end)) { Seconds(end - begin) } else { none }
  })
}

spec fn are_others(others: [Other], positions: [Size], runner: Runner) -> Bool {
  others.size == positions.size and every i in 0..others.size {
    runner.punches.get(positions[i]) is some(punch)
      and others[i].control == punch.control
      and others[i].elapsed == since_start(punch, runner)
  }
}

// The last time in these rows, or zero if they have none.
spec fn last_shown(rows: [Elapsed]) -> Int {
  last = rows.last() else return 0
  if last is :time(seconds) { seconds } else { last_shown(rows[..rows.size - 1]) }
}

spec fn is_elapsed(row: Elapsed, above: [Elapsed], visit: Visit, runner: Runner) -> Bool {
  match visit {
    :blamed(kind) => row == :blamed(kind)
    :punched(at) => if runner.punches.get(at) is some(punch)
        and since_start(punch, runner) is some(seconds)
        and seconds >= last_shown(above) {
      row == :time(seconds)
    } else {
      row == :unknown
    }
  }
}

spec fn are_elapsed(rows: [Elapsed], matched: [Visit], runner: Runner) -> Bool {
  rows.size == matched.size + 1
    and (every i in 0..matched.size { is_elapsed(rows[i], rows[..i], matched[i], runner) })
    and rows[matched.size] == if runner.time is some(time) { :time(time) } else { :unknown }
}

// True if no time is earlier than one above it.
spec fn never_go_back(rows: [Elapsed]) -> Bool {
  every j in 0..rows.size {
    every i in 0..j {
      if rows[i] is :time(earlier) and rows[j] is :time(later) { earlier <= later }
    }
  }
}

// A leg has a split just when both its ends have times, so a split never spans two legs.
spec fn are_splits(splits: [Seconds?], rows: [Elapsed]) -> Bool {
  splits.size == rows.size and every leg in 0..rows.size {
    if rows[leg] is :time(end)
        and (if leg == 0 { Elapsed.time(0) } else { rows[leg - 1] }) is :time(begin) {
      splits[leg] is some(split) and begin + split == end
    } else {
      splits[leg] is none
    }
  }
}

// True if the runner visited every control in order, without the help of an old punch.
spec fn completed_today(runner: Runner, controls: [Control]) -> Bool {
  any today: [Int] {
    pick_in_order(today, controls, runner.codes())
      and every at in today { not is_before_start(runner.punches[at], runner) }
  }
}

// True if `uncleared` is the run `cleared`, with `front` old punches put at the front of its card.
spec fn has_old_front(uncleared: Runner, cleared: Runner, front: Size) -> Bool {
  uncleared.start == cleared.start
    and uncleared.time == cleared.time
    and front <= uncleared.punches.size
    and uncleared.punches[front..] == cleared.punches
    and every at in 0..front { is_before_start(uncleared.punches[at], uncleared) }
}

// Promise: a run that was completed today has no faults and the same times, whether or not the card
// was cleared.
pub proof fn old_punches_cost_no_splits(
  cleared: Runner,
  uncleared: Runner,
  controls: [Control],
  front: Size,
) {
  require has_old_front(uncleared, cleared, front), completed_today(cleared, controls)
  claim faults.are_right([], controls, cleared.codes())
    and faults.are_right([], controls, uncleared.codes())
  claim if for_runner(cleared, controls, []) returns before
      and for_runner(uncleared, controls, []) returns after {
    after.elapsed == before.elapsed and after.splits == before.splits
  }

  punches.visited_from_earlier(controls, uncleared.codes(), 0, front)
  faults.clean_run_has_none(controls, cleared.codes())
  if for_runner(cleared, controls, []) returns before
      and for_runner(uncleared, controls, []) returns after {
    same_elapsed(before.elapsed, after.elapsed, cleared, uncleared, controls, front)
  }
}
